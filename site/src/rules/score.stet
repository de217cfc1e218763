// How a finished road is judged. Lengths are in centimeters, from the end of the crew's paint.
import ./marks { mark_count }

// Every dash should be this long, and so should every gap.
pub const dash_length = 300

// A mark that misses by this much or more earns nothing.
pub const widest_miss = 1000

// Where the mark with this index belongs.
pub fn target(index: Size) -> Int { (index + 1) * dash_length }

pub type Reach = Int where 0 < it <= 100_000

// Where each mark really landed. No dash or gap is empty or backward.
pub type Landings = List<Reach>
  where it.size == mark_count and every i in 1..mark_count { it[i - 1] < it[i] }

// A mark earns 1,000 on its target, and one less for each centimeter that it's off.
pub fn credit(index: Size, reach: Reach) -> Int {
  max(0, widest_miss - (reach - target(index)).abs())
}

// The credit for the first `count` marks.
spec fn earned(landings: Landings, count: Int) -> Int {
  require 0 <= count <= mark_count
  claim 0 <= result <= count * widest_miss

  if count == 0 {
    0
  } else {
    earned(landings, count - 1) + credit(count - 1, landings[count - 1])
  }
}

// The marks' mean credit, out of 100.
pub fn score(landings: Landings) -> Int {
  claim 0 <= result <= 100
  claim if every i, reach in landings { reach == target(i) } { result == 100 }
  claim result == (earned(landings, mark_count) + 40) / 80

  var total = 0
  for i in 0..mark_count {
    invariant total == earned(landings, i)

    total += credit(i, landings[i])
  }

  full_credit = mark_count * widest_miss
  (total * 100 + full_credit / 2) / full_credit
}

pub proof fn a_small_change_is_worth_a_point(before: Landings, after: Landings, moved: Size) {
  require moved < mark_count and every i in 0..mark_count { i == moved or after[i] == before[i] }
  require (credit(moved, after[moved]) - credit(moved, before[moved])).abs() <= 80
  claim (score(after) - score(before)).abs() <= 1

  spec change = credit(moved, after[moved]) - credit(moved, before[moved])
  prove every count in 0..=mark_count {
    earned(after, count) - earned(before, count) == if moved < count { change } else { 0 }
  }
}

// How many times as much road she used as the job called for.
pub fn stretch(landings: Landings) -> F64 {
  F64(landings[mark_count - 1]) / F64(target(mark_count - 1))
}

pub data Dash { from: Int, to: Int }

pub fn Dash.length(self) -> Int { @to - @from }

// Pairs marks into dashes. An odd one at the end is left out.
pub fn dashes(reaches: [Int]) -> List<Dash> {
  claim result.size == reaches.size / 2
  claim every i, dash in result {
    dash.from == reaches[2 * i] and dash.to == reaches[2 * i + 1]
  }

  List.filled_by(reaches.size / 2, i => Dash { from: reaches[2 * i], to: reaches[2 * i + 1] })
}

pub fn true_dashes() -> List<Dash> { dashes(List.filled_by(mark_count, target)) }

// The index of the dash whose length is furthest from right. A tie goes to the farther dash.
pub fn worst_dash(landings: Landings) -> Size {
  claim result < mark_count / 2

  errors = dashes(landings).map(dash => (dash.length() - dash_length).abs())
  errors.find_last_where(error => error == errors.max()) else panic("there are four dashes")
}
