import ./score { late_by }

// In the old order, the second night's roads score 90, 60, 20, 40, 81 and 70. Its first, fourth and
// fifth are lit.
fn second_night() -> WholeNight {
  roads_of(Logbook { roads: [0, 0, 0, 0, 0, 0, 100, 400, 800, 600, 190, 300, 0].map(late_by) }, 1)
}

test "a night's average covers just its own roads" {
  expect average(second_night()).score == 60
  expect average(second_night()).stretch.is_near(1.166, 0.001)
}

test "each cue is compared with the roads that lack it" {
  found = Cue.all.map(cue => compare(second_night(), cue))
  expect found.map(pair => (pair.present.score, pair.absent.score))
    == [(70, 50), (30, 75), (76, 75)]
  expect found.map(pair => pair.effect()) == [:helped, :hurt, :unclear]
}

test "five points is a clear difference, and four isn't" {
  absent = Average { score: 50, stretch: 1.0 }
  effects = [45, 46, 54, 55].map(
    points => Comparison { present: Average { score: points, stretch: 1.0 }, absent }.effect()
  )
  expect effects == [:hurt, :unclear, :unclear, :helped]
}

// A new player's first night, on which she gets these scores after a warm-up that scores 30.
fn first_night(scores: [Int]) -> WholeNight {
  var logbook = Logbook {}
  for points in [30] + scores {
    _ = logbook.record(logbook.next_stop(), late_by(1000 - 10 * points))
  }

  roads_of(logbook, 0)
}

test "a player who ignores every cue and gains 3 points a road is told that none helped" {
  night = first_night([40, 43, 46, 49, 52, 55])
  found = Cue.all.map(cue => compare(night, cue))
  expect found.map(pair => pair.effect()) == [:unclear, :unclear, :unclear]
  expect found.map(pair => (pair.present.score, pair.absent.score))
    == [(48, 47), (48, 48), (48, 48)]
}

test "in the new order, each cue is compared with the roads that lack it" {
  found = Cue.all.map(cue => compare(first_night([50, 60, 80, 70, 50, 60]), cue))
  expect found.map(pair => (pair.present.score, pair.absent.score))
    == [(67, 57), (55, 55), (75, 55)]
  expect found.map(pair => pair.effect()) == [:helped, :unclear, :helped]
}

test "a poor warm-up is in no figure of the night" {
  night = first_night([60, 60, 60, 60, 60, 60])
  expect average(night).score == 60
  expect Cue.all.map(cue => compare(night, cue).gain()) == [0, 0, 0]
}
