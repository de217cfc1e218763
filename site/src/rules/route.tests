import ./job { Job }

const cycle = 180

test "the route repeats after 180 roads" (number: u32) {
  expect Stop { ..stop(Int(number) + cycle), number } == stop(number)
}

test "every road on the route is fair, with room to go three times too far" {
  for number in 0..cycle {
    place = stop(number)
    job = Job.plan(place.layout.survey(), place.start) else panic("road {number} isn't fair")
    expect job.reach(job.sight.spots.size - 1) > 7200
  }
}

test "the lampposts come second, first, second, and the other way on the next night" {
  expect List.filled_by(6, is_lit) == [false, true, true, false, false, true]
  expect List.filled_by(6, i => is_lit(6 + i)) == [true, false, false, true, true, false]
}
