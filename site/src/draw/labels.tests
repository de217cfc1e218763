import ../rules/frame { Frame, visor_height }

fn overhead(site: Worksite, frame: Frame, reaches: [Int]) -> Overlay {
  last_shown = site.along(max(2400, reaches[7]))
  Overlay { camera: crane.camera_at(1.0, frame, site, last_shown), site }
}

fn label_of(measure: Measure) -> Label { measure.label else panic("it's in front of the camera") }

fn distance(from: Pixel, to: Pixel) -> F64 { (to.x - from.x).hypot(to.y - from.y) }

// How far a pixel is ahead of a place on the road, in the direction that the road runs there.
fn lead(overlay: Overlay, reach: Int, pixel: Pixel) -> F64 {
  along = F64(overlay.site.job.crew_end + reach) / 100.0
  [here, next] = [along, along + 1.0].filter_map(
    it => overlay.camera.project(overlay.site.point(it))
  ) else panic("the road is below the camera")
  ((pixel.x - here.x) * (next.x - here.x) + (pixel.y - here.y) * (next.y - here.y))
    / distance(here, next)
}

test "each dash has its own length beside it" {
  site = Worksite(each(0, 2, 15, 16))
  reaches: List<Int> = [200, 600, 1200, 1245, 2700, 3255, 4200, 5400]
  overlay = overhead(site, each(Frame(320, 620), Frame(1000, 700)), reaches)
  measures = overlay.lengths(reaches)
  expect measures.map(it => label_of(it).text) == ["3 m", "3 m", "4 m", "0.5 m", "5.6 m", "12 m"]

  // A bracket's ends are level with its dash's, and the leader runs from its middle to its label.
  ends = [-900, -600, -300, 0] + reaches + [300, 2400]
  for i, measure in measures + [overlay.truth()] {
    expect lead(overlay, ends[2 * i], measure.bracket[0]).abs() < 0.5
    expect lead(overlay, ends[2 * i + 1], measure.bracket[14]).abs() < 0.5
    expect distance(measure.leader[0], measure.bracket[7]) < 0.5
    expect distance(measure.leader[1], label_of(measure).at) < 6.0
  }
}

test "a hill's crest is labeled at the last spot, and no other road has one" {
  reaches: List<Int> = [200, 600, 1200, 1800, 2700, 3200, 4200, 7000]
  (level, hill) = (Worksite(each(0, 2)), Worksite(4))
  expect overhead(level, Frame(1000, 700), reaches).crest() is none
  overlay = overhead(hill, Frame(1000, 700), reaches)
  crest = overlay.crest() else panic("a hill has a crest")
  expect label_of(crest).text == "Crest"
  for pixel in crest.leader + [label_of(crest).at] {
    expect lead(overlay, hill.job.reach(hill.job.sight.spots.size - 1), pixel).abs() < 0.5
  }
}
