import ./logbook { Logbook, logged_roads }

// An unlit bend, a lit straight and a lit hill. Their lengths are those in the first test.
pub const three_roads: List<Landings> = [
  [260, 580, 940, 1390, 1890, 2490, 3190, 4090],
  [340, 720, 1160, 1580, 2280, 3180, 4680, 10680],
  [280, 580, 890, 1220, 1560, 1910, 2270, 2630],
]

fn charted(kind: Kind) -> List<Int> {
  logbook = Logbook { roads: three_roads, old_nights: 0 }
  medians(roads_of_kind(logged_roads(logbook, 0, 3), kind))
}

test "the medians of one road are its lengths" {
  expect charted(:bends) == [260, 320, 360, 450, 500, 600, 700, 900]
  expect charted(:straights) == [340, 380, 440, 420, 700, 900, 1500, 6000]
  expect charted(:hills) == [280, 300, 310, 330, 340, 350, 360, 360]
  expect charted(:unlit) == charted(:bends)
}

test "each length has its own median, which is the lower of two middle values" {
  expect charted(:any_road) == [280, 320, 360, 420, 500, 600, 700, 900]
  expect charted(:lit) == charted(:hills)
  expect median([900, 100, 400, 300]) == 300
}

test "her spacing slips at the first length that's over 60 cm off, either way" {
  expect [Kind.any_road, :lit, :straights].map(kind => first_slip(charted(kind))) == [3, none, 1]
  expect first_slip([240, 360, 239, 900]) == 2
}
