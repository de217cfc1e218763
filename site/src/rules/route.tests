import ./job { Job }

const cycle = 180

fn every_stop() -> List<Stop> {
  Order.all.flat_map(order => List.filled_by(cycle, number => stop(number, order))) + [warm_up]
}

test "the route repeats after 180 roads" (number: u32, order: Order) {
  expect Stop { ..stop(Int(number) + cycle, order), number } == stop(number, order)
}

test "every road on the route is fair, with room to go three times too far" {
  for place in every_stop() {
    job = Job.plan(place.layout.survey(), place.start) else panic("road {place.number} isn't fair")
    expect job.reach(job.sight.spots.size - 1) > 7200
  }
}

// The claims allow the spots to end where a road dips by a hair, leaves the windshield or jumps a
// row. This checks that none of ours does that before its real crest or 160 m.
test "on every road, the rows that take a mark run from the crew's paint to the top of the road" {
  for place in every_stop() {
    stations = place.layout.survey()
    job = Job.plan(stations, place.start) else panic("road {place.number} isn't fair")

    // These are the first 160 m. The crew's paint is 9 m long.
    rows = stations[..3201].map(station => (1000 * station.up).floor_div(station.ahead))
    expect job.sight.first_row == rows[(place.start + 900) / 5] + 1
    expect job.sight.first_row + job.sight.spots.size - 1 == rows.max()
  }
}

test "the lampposts come second, first, second, and the other way on the next night" {
  expect List.filled_by(6, is_lit) == [false, true, true, false, false, true]
  expect List.filled_by(6, i => is_lit(6 + i)) == [true, false, false, true, true, false]
}

test "the warm-up is an unlit straight, parked unlike the first road and that night's straights" {
  expect warm_up.layout.shape == :straight and not warm_up.is_lit
  expect warm_up.start != stop(each(0, 1, 4), :out_and_back).start
}
