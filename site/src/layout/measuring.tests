// Helpers for this folder's tests. The rules know the sizes of the stage and its bars only as
// numbers, so these tests measure the page.
import test_tabs { BoundingBox, BrowserTab, css }

import ../draw/crane
import ../rules/frame { Band, Frame }

// Phones both ways up, each side of the style sheets' breakpoints, laptops and monitors.
pub const windows = [
  (280, 500), (320, 480), (320, 620), (360, 640), (390, 664), (480, 320), (559, 620), (560, 499),
  (719, 619), (720, 620), (740, 360), (1000, 700), (1366, 650), (1920, 1050), (3440, 700),
]

// The bars, and whatever else has words or can be pressed, including anything that's added later.
const furniture = ".visor, .dashboard, .briefing, .stage :is(button, a, input, h1, h2, p, svg)"

pub fn bottom(box: BoundingBox) -> F64 { box.y + box.height }

// The part of the window that shows the rows that take a mark. Don't give a helper like this a
// Worksite. The gate would check its claims at each call, by surveying the road again, and after
// about 30 calls it gives that up and lists the test as partly tested.
pub fn marking_rows(tab: BrowserTab, band: Band) -> BoundingBox {
  stage = tab.bounding_box(css("canvas"))
  BoundingBox { ..stage, y: stage.y + F64(band.top), height: F64(band.bottom - band.top) }
}

// Whatever lies over those rows.
pub fn covering(tab: BrowserTab, band: Band) -> List<BoundingBox> {
  rows = marking_rows(tab, band)
  tab.bounding_boxes(css(furniture)).filter(box => box.overlaps(rows))
}

// The parts of the dashboard that lie over a briefing that's shown.
pub fn over_briefing(tab: BrowserTab) -> List<BoundingBox> {
  if not tab.is_visible(css(".briefing")) { return [] }
  briefing = tab.bounding_box(css(".briefing"))
  tab.bounding_boxes(css(".dashboard, .dashboard *")).filter(box => box.overlaps(briefing))
}

// Whatever spills out of the visor, or lies over something else in it.
pub fn visor_flaws(tab: BrowserTab) -> List<BoundingBox> {
  visor = tab.bounding_box(css(".visor"))
  parts = tab.bounding_boxes(css(".visor > :not(h1)"))
  parts.filter(
    part => part.y < visor.y
      or bottom(part) > bottom(visor)
      or part.x + part.width > visor.width
      or parts.count(other => other.overlaps(part)) > 1
  )
}

pub fn expect_to_fit(tab: BrowserTab) {
  for (width, height) in windows[..]
      + [(320, 340), (419, 620), (420, 620), (420, 340), (930, 620)] {
    tab.resize(width, height)
    expect (width, height, visor_flaws(tab)) == (width, height, [])
    if not tab.is_visible(css(".review")) { continue }
    tab.scroll_by(css("canvas"), 0.0, 1000.0)
    covered = bottom(tab.bounding_box(css("canvas"))) - tab.bounding_box(css(".review")).y
    expect (width, height, covered <= crane.panel_height(Frame(width, height)))
      == (width, height, true)
    expect width < 320 or not tab.overflows_horizontally(css(".review"))
  }
}
