// What the overlay says from overhead, and where. Nothing here draws, so tests can read all of it.
import ../rules/marks { mark_count }
import ../rules/score { Dash }
import ../wording
import ../worksite { Worksite }
import ./camera { Camera, Pixel }
import ./crane
import ./land
import ./paint { crew_dashes }
import ./space { mix }

// Her lengths go to the left of the road, and everything else to the right.
pub table Side | sign: F64 {
  left         | -1.0
  right        | 1.0
}

// The text stands off from `at`, away from the road. It's turned clockwise by `angle`, in radians.
pub data Label { text: Text, at: Pixel, side: Side, angle: F64 }

// The bracket spans a stretch of road, and the leader ties the bracket to its label.
pub data Measure { bracket: List<Pixel>, leader: List<Pixel>, label: Label? }

pub data Overlay { camera: Camera, site: read Worksite }

pub data Length { dash: Dash, text: Text }

// The crew's two dashes and then hers, each with the words that go beside it.
pub fn lengths_of(reaches: [Int]) -> List<Length> {
  claim result.size == 2 + reaches.size / 2
  claim every length in result {
    length.text == wording.meters(length.dash.to - length.dash.from)
  }

  claim result[0].dash == Dash { from: -900, to: -600 }
    and result[1].dash == Dash { from: -300, to: 0 }
  claim every i in 0..reaches.size / 2 {
    result[2 + i].dash.from == reaches[2 * i] and result[2 + i].dash.to == reaches[2 * i + 1]
  }

  (crew_dashes + score.dashes(reaches)).map(dash => Length {
    dash,
    text: wording.meters(dash.length()),
  })
}

// A measure for each of `lengths_of`.
pub fn Overlay.lengths(self, reaches: [Int]) -> List<Measure> {
  lengths = lengths_of(reaches)
  spacing = @meters_in(if crane.is_sideways(@camera.frame) { 62.0 } else { 19.0 })
  last_shown = @site.along(max(score.target(mark_count - 1), reaches.last() else 0))
  places = spread_out(lengths.map(length => @middle_of(length.dash)), spacing, last_shown)
  List.filled_by(lengths.size, i => @measure(lengths[i].dash, :left, lengths[i].text, places[i]))
}

// Spans the true dashes.
pub fn Overlay.truth(self) -> Measure {
  asked = Dash { from: score.target(0), to: score.target(mark_count - 1) }
  caption = if crane.is_sideways(@camera.frame) { "Where they belong" } else { "Correct" }
  @measure(asked, :right, caption, @middle_of(asked))
}

// Its leader crosses the road at the top of a hill.
pub fn Overlay.crest(self) -> Measure? {
  along = try @site.crest()
  Measure {
    bracket: [],
    leader: Side.all.filter_map(side => @beside(along, side, 8.0 + 14.0 * side.sign)),
    label: @label("Crest", along, :right),
  }
}

// How many meters a number of pixels covers.
pub fn Overlay.meters_in(self, pixels: F64) -> F64 {
  pixels / @camera.scale_at(@site.point(@site.along(0)))
}

fn Overlay.middle_of(self, dash: Dash) -> F64 { @site.along(dash.from + dash.length() / 2) }

// Moves labels apart where they're crowded, without pushing any past `limit`.
fn spread_out(take places: List<F64>, spacing: F64, limit: F64) -> List<F64> {
  var spread = places
  for i in 1..spread.size { spread[i] = max(spread[i], spread[i - 1] + spacing) }
  for i in 0..spread.size {
    spread[i] = min(spread[i], limit - F64(spread.size - 1 - i) * spacing)
  }

  spread
}

expect spread_out([0.0, 1.0, 20.0, 29.0, 30.0], 4.0, 30.0) == [0.0, 4.0, 20.0, 26.0, 30.0]

// A place that's some pixels off one side of the road.
fn Overlay.beside(self, along: F64, side: Side, pixels: F64) -> Pixel? {
  edge = max(land.half_width + 0.7, @meters_in(18.0))
  @camera.project(@site.point(along, across: side.sign * (edge + @meters_in(pixels))))
}

fn Overlay.measure(self, dash: Dash, side: Side, text: Str, label_along: F64) -> Measure {
  (from, to) = (@site.along(dash.from), @site.along(dash.to))
  spine = List.filled_by(13, i => (mix(from, to, F64(i) / 12.0), 12.0))
  bracket = [(from, 5.0)] + spine + [(to, 5.0)]
  leader = [((from + to) / 2.0, 12.0), (label_along, 22.0)]
  Measure {
    bracket: bracket.filter_map(((along, out)) => @beside(along, side, out)),
    leader: leader.filter_map(((along, out)) => @beside(along, side, out)),
    label: @label(text, label_along, side),
  }
}

// Text runs along a sideways road, and away from an upright one. It's none if it's behind the
// camera.
fn Overlay.label(self, text: Str, along: F64, side: Side) -> Label? {
  at = try @beside(along, side, 26.0)
  heading = (try @beside(along + 1.0, side, 26.0)) - at
  angle = if crane.is_sideways(@camera.frame) { heading.y.atan2(heading.x) } else { 0.0 }
  Label { text, at, side, angle }
}
