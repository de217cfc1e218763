import ./road { Shape }
import ./score { late_by }

type Points = Int where 0 <= it <= 100

fn logbook_of(scores: [Int], old_nights: Size = 0) -> Logbook {
  Logbook { roads: scores.map(points => late_by(1000 - 10 * points)), old_nights }
}

// The wins, losses and ties, and the average scores with the cue and without it.
type Figures = (Int, Int, Int, Int, Int)

fn figures(found: Evidence) -> Figures {
  (found.wins, found.losses, found.ties, found.averages.present.score, found.averages.absent.score)
}

fn weigh_all(scores: [Int], old_nights: Size = 0) -> List<(Conclusion, Figures)> {
  nights = pooled_nights(logbook_of(scores, old_nights: old_nights))
  Cue.all.map(cue => (weigh(nights, cue).conclusion(), figures(weigh(nights, cue))))
}

pub const three_nights: List<Int> = [
  50, 60, 40, 35, 55, 62, 58, 52, 38, 45, 64, 58, 48, 66, 50, 41, 57, 70,
]

test "two nights can show that lampposts help, and a third counts once it's finished" {
  expect weigh_all(three_nights[..each(12..18)]) == [
    (:helps, (5, 0, 1, 55, 48)),
    (:too_early, (2, 2, 0, 57, 58)),
    (:too_early, (0, 4, 0, 40, 58)),
  ]
  expect weigh_all(three_nights) == [
    (:helps, (8, 0, 1, 57, 48)),
    (:too_early, (3, 3, 0, 58, 59)),
    (:throws_off, (0, 6, 0, 42, 59)),
  ]
}

test "a night in the old order is left out" {
  logbook = logbook_of(three_nights, old_nights: 1)
  expect (pooled_nights(logbook).size, nights_left_out(logbook)) == (2, 1)
  found = weigh_all(three_nights, old_nights: 1)
  expect found[0] == (:helps, (5, 0, 1, 59, 49)) and found[2] == (:too_early, (0, 4, 0, 44, 60))
}

test "an old page's logbook has nothing to pool, and its unfinished night is left out too" {
  logbook = Logbook { roads: logbook_of(three_nights[..8]).roads }
  expect (pooled_nights(logbook).size, nights_left_out(logbook)) == (0, 2)
}

const lit_roads = [false, true, true, false, false, true, true, false, false, true, true, false]

// Every lit road has this score, and every unlit one 50.
fn lit_scoring(points: Int, nights: Size) -> List<Int> {
  List.filled_by(6 * nights, road => if lit_roads[road % 12] { points } else { 50 })
}

test "it takes two nights and five points to help, and four nights to make little difference" {
  expect weigh_all(lit_scoring(55, 1)).all(found => found.0 == :too_early)
  expect weigh_all(lit_scoring(55, 2))[0] == (:helps, (6, 0, 0, 55, 50))
  expect weigh_all(lit_scoring(54, 2))[0] == (:too_early, (6, 0, 0, 54, 50))
  expect weigh_all(lit_scoring(45, 2))[0] == (:throws_off, (0, 6, 0, 45, 50))
  expect weigh_all(lit_scoring(46, 2))[0] == (:too_early, (0, 6, 0, 46, 50))
  expect weigh_all(lit_scoring(55, 3))[each(1, 2)] == (:too_early, (0, 0, 6, 53, 53))
  expect weigh_all(lit_scoring(55, 4))[each(1, 2)] == (:little_difference, (0, 0, 8, 53, 53))
}

test "four nights of steady practice show that no cue makes much difference" {
  expect weigh_all(List.filled_by(24, road => 20 + 3 * road)) == [
    (:little_difference, (6, 6, 0, 55, 55)),
    (:little_difference, (4, 4, 0, 55, 55)),
    (:little_difference, (4, 4, 0, 55, 55)),
  ]
}

// The rule for matchups in README.md, tried on every two roads.
fn model(logbook: Logbook, cue: Cue) -> Figures {
  var present = List<Int>(), absent = List<Int>(), margins = List<Int>()
  shape: Shape = if cue == :bends { :bend } else { :hill }
  for i in 0..logbook.roads.size / 6 * 6 {
    (mine, points) = (logbook.stop(i), score.score(logbook.roads[i]))
    if mine.order == :straights_first { continue }
    has_cue = if cue == :lampposts { mine.is_lit } else { mine.layout.shape == shape }
    if not has_cue {
      if cue == :lampposts or mine.layout.shape == :straight { absent.push(points) }
      continue
    }

    present.push(points)
    for j in i / 6 * 6..i / 6 * 6 + 6 {
      other = logbook.stop(j)
      is_match = if cue == :lampposts {
        not other.is_lit and other.layout.shape == mine.layout.shape
      } else {
        other.is_lit == mine.is_lit and other.layout.shape == :straight
      }

      if is_match { margins.push(points - score.score(logbook.roads[j])) }
    }
  }

  (wins, losses) = (margins.count(it => it > 0), margins.count(it => it < 0))
  (wins, losses, margins.size - wins - losses, mean(present), mean(absent))
}

fn mean(scores: [Int]) -> Int {
  (F64(scores.sum()) / F64(scores.size)).round().to_int_clamped()
}

test "the figures agree with a plain model" (first: [Points; 18], more: List<Points>, cue: Cue) {
  scores = (first[..] + more).map(points => Int(points))
  logbook = logbook_of(scores, old_nights: each(0, 1, 2))
  expect figures(weigh(pooled_nights(logbook), cue)) == model(logbook, cue)
}
