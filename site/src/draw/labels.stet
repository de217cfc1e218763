// What the overlay says from overhead, and where. Nothing here draws, so tests can read all of it.
import ../rules/road { station_gap }
import ../rules/score { Dash }
import ../wording
import ../worksite { Worksite }
import ./camera { Camera, Pixel }
import ./crane
import ./land
import ./paint { crew_dashes }
import ./space { Point, mix }

// Her lengths go to the left of the road, and everything else to the right.
pub table Side | sign: F64 {
  left         | -1.0
  right        | 1.0
}

// The text stands off from `at`, away from the road. It's turned clockwise by `angle`, in radians.
pub data Label { text: Text, at: Pixel, side: Side, angle: F64 }

// The bracket spans a stretch of road, and the leader ties the bracket to its label.
pub data Measure { bracket: List<Pixel>, leader: List<Pixel>, label: Label? }

pub data Overlay { camera: Camera, site: read Worksite }

pub data Length { dash: Dash, text: Text }

// The crew's two dashes and then hers, each with the words that go beside it.
pub fn lengths_of(reaches: [Int]) -> List<Length> {
  claim result.size == 2 + reaches.size / 2
  claim every length in result {
    length.text == wording.length_text(length.dash.to - length.dash.from)
  }

  claim result[0].dash == Dash { from: -900, to: -600 }
    and result[1].dash == Dash { from: -300, to: 0 }
  claim every i in 0..reaches.size / 2 {
    result[2 + i].dash.from == reaches[2 * i] and result[2 + i].dash.to == reaches[2 * i + 1]
  }

  (crew_dashes + score.dashes(reaches)).map(dash => Length {
    dash,
    text: wording.length_text(dash.length()),
  })
}

// A measure for each of `lengths_of`. The labels are spread out by how far ahead they are, and not
// by how far along the road, which would crowd them on the inside of a bend.
pub fn Overlay.lengths(self, reaches: [Int]) -> List<Measure> {
  lengths = lengths_of(reaches)
  places = spread_out(
    lengths.map(length => @middle_of(length.dash, :left).ahead),
    lengths.map(length => @room_for(length.text)),
    @site.point(crane.last_shown_for(@site, reaches)).ahead,
  )

  List.filled_by(lengths.size, i => @measure(lengths[i].dash, :left, lengths[i].text, places[i]))
}

// Spans the true dashes.
pub fn Overlay.truth(self) -> Measure {
  asked = Dash { from: score.target(0), to: score.job_length }
  caption = if crane.is_sideways(@camera.frame) { "Where they belong" } else { "Target" }
  @measure(asked, :right, caption, @middle_of(asked, :right).ahead)
}

// Its leader crosses the road at the top of a hill.
pub fn Overlay.crest(self) -> Measure? {
  along = try @site.crest()
  Measure {
    bracket: [],
    leader: @draft(Side.all.map(side => @beside(along, side, 8.0 + 14.0 * side.sign))),
    label: @label("Crest", @site.point(along).ahead, :right),
  }
}

// How many meters a number of pixels covers.
pub fn Overlay.meters_in(self, pixels: F64) -> F64 {
  pixels / @camera.scale_at(@site.point(@site.along(0)))
}

// How many meters a label takes up, in the direction of the road.
fn Overlay.room_for(self, text: Str) -> F64 {
  @meters_in(if crane.is_sideways(@camera.frame) { 11.0 * F64(text.size) + 12.0 } else { 19.0 })
}

// Moves labels apart until each has its room, without pushing any past `limit`.
fn spread_out(take places: List<F64>, rooms: [F64], limit: F64) -> List<F64> {
  var spread = places, farthest = limit
  for i in 1..spread.size {
    spread[i] = max(spread[i], spread[i - 1] + (rooms[i - 1] + rooms[i]) / 2.0)
  }

  for i in reverse 0..spread.size {
    spread[i] = min(spread[i], farthest)
    if i > 0 { farthest = spread[i] - (rooms[i - 1] + rooms[i]) / 2.0 }
  }

  spread
}

expect spread_out([0.0, 1.0, 20.0, 29.0, 30.0], [4.0; 5], 30.0) == [0.0, 4.0, 20.0, 26.0, 30.0]
expect spread_out([0.0, 1.0, 2.0], [2.0, 4.0, 8.0], 8.0) == [-1.0, 2.0, 8.0]

// How many meters it is from the center line to some pixels off the road's edge.
fn Overlay.clearance(self, pixels: F64) -> F64 {
  max(land.verge_edge, @meters_in(18.0)) + @meters_in(pixels)
}

fn Overlay.beside(self, along: F64, side: Side, pixels: F64) -> Point {
  @site.point(along, across: side.sign * @clearance(pixels))
}

// The middle of a dash's bracket.
fn Overlay.middle_of(self, dash: Dash, side: Side) -> Point {
  @beside((@site.along(dash.from) + @site.along(dash.to)) / 2.0, side, 12.0)
}

// The place that's a given distance ahead and some pixels off the road, and the road's heading
// there.
fn Overlay.abreast(self, ahead: F64, side: Side, pixels: F64) -> (Point, Point) {
  passed = @site.job.sight.stations.partition_point(station => F64(station.ahead) < 1000.0 * ahead)
  along = space.meters(passed * station_gap)
  center = @site.point(along)
  heading = @site.point(along + 1.0) - center
  right = center.right + side.sign * @clearance(pixels) / heading.ahead
  (Point { right, up: center.up, ahead }, heading)
}

fn Overlay.draft(self, points: [Point]) -> List<Pixel> {
  points.filter_map(point => @camera.project(point))
}

fn Overlay.measure(self, dash: Dash, side: Side, text: Str, label_ahead: F64) -> Measure {
  (from, to) = (@site.along(dash.from), @site.along(dash.to))
  spine = List.filled_by(13, i => @beside(mix(from, to, F64(i) / 12.0), side, 12.0))
  Measure {
    bracket: @draft([@beside(from, side, 5.0)] + spine + [@beside(to, side, 5.0)]),
    leader: @draft(@leader(@middle_of(dash, side), label_ahead, side)),
    label: @label(text, label_ahead, side),
  }
}

// A leader follows the road as it draws away from it. A straight one could cut across another.
fn Overlay.leader(self, from: Point, label_ahead: F64, side: Side) -> List<Point> {
  correction = from - @abreast(from.ahead, side, 12.0).0
  List.filled_by(9, i => {
    share = F64(i) / 8.0
    @abreast(mix(from.ahead, label_ahead, share), side, mix(12.0, 22.0, share)).0
      + correction * (1.0 - share)
  })
}

// Text runs along a sideways road, and away from an upright one. There's none behind the camera.
fn Overlay.label(self, text: Str, ahead: F64, side: Side) -> Label? {
  (place, heading) = @abreast(ahead, side, 26.0)
  at = try @camera.project(place)
  step = (try @camera.project(place + heading)) - at
  angle = if crane.is_sideways(@camera.frame) { step.y.atan2(step.x) } else { 0.0 }
  Label { text, at, side, angle }
}
