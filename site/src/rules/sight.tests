import ./road { Layout }

test "on level road, a row that's n pixels below the horizon is 3600 / n meters away" {
  sight = Sight(Layout { shape: :straight }.survey(), 1800)
  expect sight.first_row == -199
  expect sight.spot_on(-100).map(spot => sight.distance(spot)) == 3600
  expect sight.spot_on(-50).map(spot => sight.distance(spot)) == 7200
  expect sight.spot_on(-23).map(spot => sight.distance(spot)) == 15_655
}

test "painted road, the far distance and the sky have no spots" {
  sight = Sight(Layout { shape: :straight }.survey(), 1800)
  expect sight.spot_on(each(-300, -200, -22, 0, 50)) is none
}

test "the spots end at a hill's crest, which is short of its summit" {
  sight = Sight(Layout { shape: :hill, variation: 0.0 }.survey(), 1800)
  expect 9000 < sight.distance(sight.spots.size - 1) < 10_500
}

test "a second hill that shows above the first has no spots" {
  ups: List<Int> = [-3000, -2990, -2980, -3500, -2970, -2960]
  sight = Sight(ups.map(up => Station { right: 0, up, ahead: 10_000 }), 0)
  expect sight.spots == [1, 2]
}

test "the spots end where a bend leaves the windshield" {
  stations = List.filled_by(4, i => Station { right: 700 * i, up: -3000 + 10 * i, ahead: 10_000 })
  expect Sight(stations, 0).spots == [1, 2]
}

expect Sight([], 0).spots.is_empty()
