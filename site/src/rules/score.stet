// How a finished road is judged. Lengths are in centimeters, from the end of the crew's paint.
import ./marks { mark_count }

// Every dash should be this long, and so should every gap.
pub const dash_length = 300

// The whole job is four gaps and four dashes, which is 24 m.
pub const job_length = mark_count * dash_length

// A mark that misses by this much or more earns nothing.
pub const widest_miss = 1000

// Whether a dash or a gap is near enough to right.
pub fn is_close(length: Int) -> Bool { (length - dash_length).abs() <= 60 }

// Where the mark with this index belongs.
pub fn target(index: Size) -> Int { (index + 1) * dash_length }

// How far a mark is from where it belongs. The claims go by this and the two below, which take
// their figures from the README, so that they share nothing with the code that they check.
spec fn miss(index: Int, reach: Int) -> Int { (reach - 300 * (index + 1)).abs() }

// How far a dash's length is from 3 m.
pub spec fn length_error(landings: Landings, dash: Int) -> Int {
  require 0 <= dash < 4

  (landings[2 * dash + 1] - landings[2 * dash] - 300).abs()
}

// How far the gap before a dash is from 3 m.
pub spec fn gap_error(landings: Landings, dash: Int) -> Int {
  require 0 <= dash < 4

  (landings[2 * dash] - (if dash == 0 { 0 } else { landings[2 * dash - 1] }) - 300).abs()
}

pub type Reach = Int where 0 < it <= 100_000

// Where each mark really landed. No dash or gap is empty or backward.
pub type Landings = List<Reach>
  where it.size == mark_count and every i in 1..mark_count { it[i - 1] < it[i] }

// A mark earns 1,000 on its target, and one less for each centimeter that it's off.
pub fn credit(index: Size, reach: Reach) -> Int {
  claim result == 1000 - min(miss(index, reach), 1000)

  max(0, widest_miss - (reach - target(index)).abs())
}

// The credit for the first `count` marks.
spec fn earned(landings: Landings, count: Int) -> Int {
  require 0 <= count <= mark_count
  claim 0 <= result <= count * widest_miss

  if count == 0 {
    0
  } else {
    earned(landings, count - 1) + credit(count - 1, landings[count - 1])
  }
}

// The marks' mean credit, out of 100.
pub fn score(landings: Landings) -> Int {
  claim 0 <= result <= 100
  claim if every i, reach in landings { reach == target(i) } { result == 100 }
  claim result == (earned(landings, mark_count) + 40) / 80

  var total = 0
  for i in 0..mark_count {
    invariant total == earned(landings, i)

    total += credit(i, landings[i])
  }

  full_credit = mark_count * widest_miss
  (total * 100 + full_credit / 2) / full_credit
}

// One harm to rule out is a better road that gets a worse score.
pub proof fn nearer_marks_never_score_less(worse: Landings, better: Landings) {
  require every i in 0..mark_count { miss(i, better[i]) <= miss(i, worse[i]) }
  claim score(better) >= score(worse)
}

// Another is full marks for a road that's plainly uneven.
pub proof fn full_marks_are_earned(landings: Landings) {
  require score(landings) == 100
  claim every i in 0..mark_count { miss(i, landings[i]) <= 40 }
}

pub proof fn a_small_change_is_worth_a_point(before: Landings, after: Landings, moved: Size) {
  require moved < mark_count and every i in 0..mark_count { i == moved or after[i] == before[i] }
  require (credit(moved, after[moved]) - credit(moved, before[moved])).abs() <= 80
  claim (score(after) - score(before)).abs() <= 1

  spec change = credit(moved, after[moved]) - credit(moved, before[moved])
  prove every count in 0..=mark_count {
    earned(after, count) - earned(before, count) == if moved < count { change } else { 0 }
  }
}

// How many times as much road she used as the job called for.
pub fn stretch(landings: Landings) -> F64 {
  spec used = landings[7]
  claim (result * 2400.0 - F64(used)).abs() <= 1e-9

  // Going too far is never called falling short, or the other way around.
  claim if used > 2400 { result > 1.0 }
  claim if used < 2400 { 0.0 < result < 1.0 }

  F64(landings[mark_count - 1]) / F64(job_length)
}

pub data Dash { from: Int, to: Int }

pub fn Dash.length(self) -> Int { @to - @from }

// Pairs marks into dashes. An odd one at the end is left out.
pub fn dashes(reaches: [Int]) -> List<Dash> {
  claim result.size == reaches.size / 2
  claim every i, dash in result {
    dash.from == reaches[2 * i] and dash.to == reaches[2 * i + 1]
  }

  List.filled_by(reaches.size / 2, i => Dash { from: reaches[2 * i], to: reaches[2 * i + 1] })
}

pub fn true_dashes() -> List<Dash> {
  claim result.size == 4
  claim every i, dash in result { dash.from == 300 + 600 * i and dash.to == dash.from + 300 }

  dashes(List.filled_by(mark_count, target))
}

// The index of the dash whose length is furthest from right. A tie goes to the farther dash.
pub fn worst_dash(landings: Landings) -> Size {
  claim result < mark_count / 2
  claim every nearer in 0..result {
    length_error(landings, nearer) <= length_error(landings, result)
  }

  claim every farther in result + 1..4 {
    length_error(landings, farther) < length_error(landings, result)
  }

  errors = dashes(landings).map(dash => (dash.length() - dash_length).abs())
  errors.find_last_where(error => error == errors.max()) else panic("there are four dashes")
}

// The bare road between a dash and the one before it, which for her first is the crew's.
pub fn gap_before(landings: Landings, dash: Size) -> Int {
  require dash < mark_count / 2

  if dash == 0 { landings[0] } else { landings[2 * dash] - landings[2 * dash - 1] }
}

// The index of the dash that follows the gap whose length is furthest from right.
pub fn worst_gap(landings: Landings) -> Size {
  claim result < mark_count / 2
  claim every dash in 0..4 { gap_error(landings, dash) <= gap_error(landings, result) }

  errors = List.filled_by(mark_count / 2, dash => (gap_before(landings, dash) - dash_length).abs())
  errors.find_last_where(error => error == errors.max()) else panic("there are four gaps")
}
