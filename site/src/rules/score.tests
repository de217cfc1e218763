// Every mark is this many centimeters too far, so the road scores 100 less a tenth of that.
pub fn late_by(miss: Int) -> Landings { List.filled_by(8, i => 300 * (i + 1) + miss) }

test "evenly spaced dashes earn full marks" {
  landings: Landings = [300, 600, 900, 1200, 1500, 1800, 2100, 2400]
  expect score(landings) == 100 and stretch(landings) == 1.0
}

test "a mark loses ten points for each meter that it's off, and no more than all of them" {
  // These earn 96, 85, 67, 40, 0, 0, 0 and 0.
  landings: Landings = [340, 750, 1230, 1800, 2500, 3300, 4200, 6000]
  expect score(landings) == 36 and stretch(landings) == 2.5
}

test "falling short costs as much as going long, and half a point rounds up" {
  // These earn 85, 70, 55, 40, 25, 10, 0 and 0, whose mean is 35.6.
  landings: Landings = [150, 300, 450, 600, 750, 900, 1050, 1200]
  expect score(landings) == 36 and stretch(landings) == 0.5
  expect score([300, 600, 900, 1200, 1500, 1800, 2100, 2440]) == 100
  expect score([300, 600, 900, 1200, 1500, 1800, 2100, 2441]) == 99
}

expect dashes([1, 2, 5, 9, 12]) == [Dash { from: 1, to: 2 }, Dash { from: 5, to: 9 }]
expect worst_dash([300, 350, 900, 1400, 1500, 1800, 2100, 2400]) == 0
expect worst_dash([300, 600, 900, 1400, 1500, 1600, 2100, 2400]) == 2
