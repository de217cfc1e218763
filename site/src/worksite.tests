import ./rules/score

// The road that has this number in the new order, and in the old.
pub fn new_site(number: Size) -> Worksite { Worksite(route.stop(number, :out_and_back)) }
pub fn old_site(number: Size) -> Worksite { Worksite(route.stop(number, :straights_first)) }

pub fn site_or_warm_up(number: Size?) -> Worksite {
  if number is some(road) { new_site(road) } else { Worksite(route.warm_up) }
}

// The road that has this number in the new order, after some presses of "Steeper".
pub fn steeper_site(number: Size, presses: Size) -> Worksite {
  var site = new_site(number)
  for _ in 0..presses {
    site = site.steeper() else panic("road {number} gets no steeper")
  }

  site
}

// The first 15 nights have each height of hill with each way of parking.
fn every_hill() -> List<Size> { List.filled_by(15, night => 6 * night + 2) }

test "only a hill gets steeper" {
  expect site_or_warm_up(each(none, 0, 1, 4, 5)).steeper() is none
  expect old_site(each(4, 5)).steeper() is not none
}

test "every hill gets steeper down to 65 m, and takes marks all the way to its real crest" {
  for number in every_hill() {
    original = new_site(number)
    var site = original, summits = List<Int>()
    while site.steeper() is some(steeper) {
      site = steeper
      summits.push(site.stop.layout.summit)
      expect Stop { ..site.stop, layout: Layout { ..site.stop.layout, summit: 105 } }
        == original.stop
      expect site.job.crew_end == original.job.crew_end

      sight = site.job.sight
      rows = sight.stations.map(station => (1000 * station.up).floor_div(station.ahead))
      expect sight.first_row == rows[(site.stop.start + 900) / 5] + 1
      expect sight.first_row + sight.spots.size - 1 == rows.max()
    }

    expect summits == [95, 85, 75, 65]
  }
}

// How many centimeters beyond the crew's paint each row of a hill begins, in a windshield of any
// height.
fn rows_up(number: Size, summit: road.Summit) -> List<Int> {
  stop = route.stop(number, :out_and_back)
  var found = List<Int>(), highest = Int.min_value()
  for i, station in Layout { ..stop.layout, summit }.survey() {
    row = (1000 * station.up).floor_div(station.ahead)
    if row > highest { found.push(5 * i - stop.start - 900) }
    highest = max(highest, row)
  }

  found
}

test "with the top at 55 m, the last pixel would be worth over a point on every hill" {
  for number in every_hill() {
    [.., near, far] = rows_up(number, 55) else panic("a hill has rows")
    expect score.credit(7, near) - score.credit(7, far) > 80
  }
}

test "with the top at 45 m, the highest hill would hide the end of the last dash" {
  expect rows_up(14, 45).all(reach => reach < 2400)
}
