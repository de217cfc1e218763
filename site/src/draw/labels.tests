import random
import ../rules/frame { Frame, visor_height }
import ../worksite { old_site, steeper_site }

fn overhead(site: Worksite, frame: Frame, reaches: [Int]) -> Overlay {
  last_shown = site.along(max(2400, reaches[7]))
  Overlay { camera: crane.camera_at(1.0, frame, site, last_shown), site }
}

fn label_of(measure: Measure) -> Label { measure.label else panic("it's in front of the camera") }

fn distance(from: Pixel, to: Pixel) -> F64 { (to.x - from.x).hypot(to.y - from.y) }

// How far a pixel is ahead of a place on the road, in the direction that the road runs there.
fn lead(overlay: Overlay, reach: Int, pixel: Pixel) -> F64 {
  along = F64(overlay.site.job.crew_end + reach) / 100.0
  [here, next] = [along, along + 1.0].filter_map(
    it => overlay.camera.project(overlay.site.point(it))
  ) else panic("the road is below the camera")
  ((pixel.x - here.x) * (next.x - here.x) + (pixel.y - here.y) * (next.y - here.y))
    / distance(here, next)
}

test "each dash has its own length beside it" {
  site = old_site(each(0, 2, 15, 16))
  reaches: List<Int> = [200, 600, 1200, 1245, 2700, 3255, 4200, 5400]
  overlay = overhead(site, each(Frame(320, 620), Frame(1000, 700)), reaches)
  measures = overlay.lengths(reaches)
  expect measures.map(it => label_of(it).text) == ["3 m", "3 m", "4 m", "0.5 m", "5.6 m", "12 m"]

  // A bracket's ends are level with its dash's, and the leader runs from its middle to its label.
  ends = [-900, -600, -300, 0] + reaches + [300, 2400]
  for i, measure in measures + [overlay.truth()] {
    expect lead(overlay, ends[2 * i], measure.bracket[0]).abs() < 0.5
    expect lead(overlay, ends[2 * i + 1], measure.bracket[14]).abs() < 0.5
    expect distance(measure.leader[0], measure.bracket[7]) < 0.5
    expect distance(measure.leader[8], label_of(measure).at) < 6.0
  }
}

test "the true dashes are called the target on a phone, which isn't praise" {
  reaches: List<Int> = [200, 600, 1200, 1800, 2700, 3200, 4200, 7000]
  expect [Frame(390, 664), Frame(1000, 700)].map(
    frame => label_of(overhead(old_site(0), frame, reaches).truth()).text
  ) == ["Target", "Where they belong"]
}

test "a hill's crest is labeled at the last spot, and no other road has one" {
  reaches: List<Int> = [200, 600, 1200, 1800, 2700, 3200, 4200, 7000]
  (level, hill) = (old_site(each(0, 2)), old_site(4))
  expect overhead(level, Frame(1000, 700), reaches).crest() is none
  overlay = overhead(hill, Frame(1000, 700), reaches)
  crest = overlay.crest() else panic("a hill has a crest")
  expect label_of(crest).text == "Crest"
  for pixel in crest.leader + [label_of(crest).at] {
    expect lead(overlay, hill.job.reach(hill.job.sight.spots.size - 1), pixel).abs() < 0.5
  }
}

// The box around a label's letters. Their widths are those of DejaVu Sans Bold, which is about the
// widest font that a system would choose.
data Lettering { middle: Pixel, width: F64, height: F64, angle: F64 }

table ems(character: Char) -> F64 {
  '.' or ' ' => 0.37
  'm'        => 1.05
  '0'..='9'  => 0.7
  else       => 0.63
}

fn turned(offset: Pixel, angle: F64) -> Pixel {
  Pixel {
    x: offset.x * angle.cos() - offset.y * angle.sin(),
    y: offset.x * angle.sin() + offset.y * angle.cos(),
  }
}

fn lettering(label: Label, frame: Frame) -> Lettering {
  size = if frame.width >= 720 { 16.0 } else { 13.0 }
  var width = 0.0
  for character in label.text.chars { width += size * ems(character) }
  offset = if frame.width >= 720 { Pixel { y: 0.55 * size } } else { Pixel { x: width / 2.0 } }
  middle = label.at + turned(offset * label.side.sign, label.angle)
  Lettering { middle, width, height: 0.8 * size, angle: label.angle }
}

fn Lettering.outline(self) -> List<Pixel> {
  List
    .filled_by(9, i => F64(i) / 8.0 - 0.5)
    .flat_map(
      share => [-0.5, 0.0, 0.5].map(
        down => @middle + turned(Pixel { x: share * @width, y: down * @height }, @angle)
      )
    )
}

fn Lettering.covers(self, pixel: Pixel) -> Bool {
  offset = turned(pixel - @middle, -@angle)
  offset.x.abs() < @width / 2.0 and offset.y.abs() < @height / 2.0
}

fn turn(from: Pixel, to: Pixel, pixel: Pixel) -> F64 {
  (to.x - from.x) * (pixel.y - from.y) - (to.y - from.y) * (pixel.x - from.x)
}

fn cross(a: [Pixel], b: [Pixel]) -> Bool {
  any i in 1..a.size {
    any j in 1..b.size {
      turn(a[i - 1], a[i], b[j - 1]) * turn(a[i - 1], a[i], b[j]) < 0.0
        and turn(b[j - 1], b[j], a[i - 1]) * turn(b[j - 1], b[j], a[i]) < 0.0
    }
  }
}

// Whatever would keep her from reading the lengths, or from telling whose each is.
fn flaws(site: Worksite, frame: Frame, reaches: [Int]) -> List<Text> {
  overlay = overhead(site, frame, reaches)
  measures = overlay.lengths(reaches) + [overlay.truth()]
  letterings = measures.map(measure => lettering(label_of(measure), frame))
  paint = List
    .filled_by(200, i => site.point(site.along((reaches[7] + 900) * i / 199 - 900)))
    .filter_map(point => overlay.camera.project(point))
  floor = F64(frame.height) - crane.panel_height(frame)
  var found = List<Text>()
  for i, mine in letterings {
    outline = mine.outline()
    if not outline.all(it => 0.0 < it.x < F64(frame.width) and F64(visor_height) < it.y < floor) {
      found.push("label {i} is out of view")
    }

    if mine.angle.abs() > 1.0 { found.push("label {i} is too steep to read") }
    if paint.any(pixel => mine.covers(pixel)) { found.push("label {i} is on the paint") }
    for j, other in letterings {
      if i != j and outline.any(it => other.covers(it)) { found.push("label {i} is on label {j}") }
      if i < j and cross(measures[i].leader, measures[j].leader) {
        found.push("leader {i} crosses leader {j}")
      }
    }
  }

  found
}

// The first three nights have every layout of road.
type RoadNumber = Size where it < 18
type WindowSide = Int where 320 <= it <= 4000

test "the labels can be read and told apart, wherever she marks" (
  number: RoadNumber,
  width: WindowSide,
  height: WindowSide,
  seed: u32,
) {
  set_time_limit(120s)
  expect_no_flaws(old_site(number), Frame(width, height), seed)
}

test "they can on a steeper hill too" {
  site = steeper_site(each(2, 8, 14), each(1..=4))
  for seed in 0..5 { expect_no_flaws(site, Frame(1000, 700), u32(seed)) }
}

fn expect_no_flaws(site: Worksite, window: Frame, seed: u32) {
  room = site.job.sight.spots.size
  var rng = random.new(seed)

  // Labels are most crowded when marks are close together and far away, in a small window.
  for frame in [window, Frame(320, 620), Frame(720, 620)] {
    widest_step = 1 + rng.below(1 + rng.below(60))
    var spots: List<Int> = [room - 1 - rng.below(1 + rng.below(room - 7))]
    for i in 1..8 {
      spots.push(max(7 - i, spots[i - 1] - 1 - rng.below(widest_step)))
    }

    expect flaws(site, frame, spots.reversed().map(spot => Int(site.job.reach(spot)))) == []
  }
}

test "labels that once overlapped, crossed or left the picture no longer do" {
  cases: List<(Size, Frame, List<Int>)> = [
    (0, Frame(720, 620), [4105, 5260, 5400, 6575, 8790, 9450, 11_535, 12_600]),
    (0, Frame(427, 2088), [10, 20, 30, 40, 50, 60, 70, 80]),
    (2, Frame(390, 844), [1850, 1890, 1925, 1965, 2005, 2050, 2090, 2135]),
    (2, Frame(720, 620), [10, 20, 25, 230, 510, 1415, 3175, 12_510]),
    (2, Frame(720, 620), [3700, 3875, 4150, 4915, 6475, 6890, 8790, 9480]),
    (3, Frame(320, 620), [9525, 9895, 10_285, 10_690, 11_115, 11_560, 12_040, 12_555]),
    (3, Frame(1366, 650), [6325, 6520, 6720, 6935, 7165, 7405, 7660, 7930]),
  ]
  for (number, frame, reaches) in cases { expect flaws(old_site(number), frame, reaches) == [] }
}
