// Reads the canvas back on bends and hills. Where the road should be drawn is worked out here from
// its survey, without the page's camera or its spots.
import test_tabs { BrowserTab, TestColor, css }

import ./driver { status }
import ./rules/road { Layout, Station, Summit }
import ./rules/route

with test_tabs

// The focal length and the horizon are in pixels, and were worked out by hand.
data Screen { width: Int, height: Int, focal: F64, horizon: F64 }

const phone = Screen { width: 320, height: 620, focal: 1000.0, horizon: 111.0 }

// This enlarges the picture by half, and is just wide enough to show the cab's pillars and wheel.
const tablet = Screen { width: 768, height: 1050, focal: 1500.0, horizon: 328.0 }

fn Screen.x_of(self, station: Station) -> F64 {
  F64(@width) / 2.0 + @focal * F64(station.right) / F64(station.ahead)
}

fn Screen.y_of(self, station: Station) -> F64 {
  @horizon - @focal * F64(station.up) / F64(station.ahead)
}

// A hill whose top is nearer than 105 m is reached by practicing it.
fn open_on_screen(
  number: Size,
  summit: Summit,
  screen: Screen,
  pixel_ratio: F64 = 1.0,
) -> BrowserTab {
  presses = (105 - summit) / 10
  tab = if presses == 0 { driver.open_road(number) } else { driver.open_steeper(number, presses) }
  tab.resize(screen.width, screen.height, pixel_ratio: pixel_ratio)
  tab
}

// She clicks well to the side of the center line, which mustn't matter.
fn click_row(tab: BrowserTab, y: Int) {
  tab.point_at(css("canvas"), 20.0, F64(y))
  tab.pointer_down()
  tab.pointer_up()
}

fn color_of(tab: BrowserTab, screen: Screen, station: Station) -> TestColor {
  tab.color_at(css("canvas"), screen.x_of(station), screen.y_of(station))
}

// Lamplight is warm too, and a far dash is thinner than a pixel, so paint is told by what it adds.
fn yellow_gained(before: TestColor, after: TestColor) -> Int {
  (after.r - after.b) - (before.r - before.b)
}

// The first station that's drawn at or above a height on the screen.
fn Screen.crossing(self, stations: [Station], y: F64) -> Station {
  stations.first_where(station => @y_of(station) <= y) else panic("the road reaches {y}")
}

test "on a bend or a hill, each click leaves paint on its own row, and a dash joins each pair" {
  set_time_limit(120s)

  // These are the gentlest bend and the tightest, one each way, and the lowest and highest hills.
  // Then come the least that a hill can be steepened, and the steepest of all.
  (number, summit) = each((0, 105), (17, 105), (2, 105), (15, 105), (2, 95), (15, 65))
  (screen, pixel_ratio) = each((phone, 2.0), (tablet, 1.0))
  tab = open_on_screen(number, summit, screen, pixel_ratio: pixel_ratio)

  // Her clicks run from 19 m away to the top of the road, or to 160 m.
  stations = Layout { ..route.stop(number, :out_and_back).layout, summit }.survey()[380..3200]
  row_height = screen.focal / 1000.0
  top = stations.map(station => screen.y_of(station)).min() else panic("a road has stations")
  nearest = screen.y_of(stations[0]).floor().to_int_clamped()
  farthest = (top + row_height).ceil().to_int_clamped()
  clicks =
    [0, 15, 30, 45, 60, 75, 85, 100].map(share => nearest - (nearest - farthest) * share / 100)

  // A mark belongs where the center line enters the row that's nearest to the click.
  marks = clicks.map(y => {
    row = ((screen.horizon - F64(y)) / row_height).round()
    screen.crossing(stations, screen.horizon - row * row_height)
  })

  between = List
    .filled_by(nearest - farthest, i => farthest + i)
    .filter(y => clicks.all(click => (click - y).abs() > 2))
  crossings = between.map(y => screen.crossing(stations, F64(y) + 0.25))
  bare_marks = marks.map(station => color_of(tab, screen, station))
  bare_crossings = crossings.map(station => color_of(tab, screen, station))

  for y in clicks { click_row(tab, y) }
  expect status(tab) == "All 4 are down. Drag a mark to adjust it."

  // This takes the pointer's own guides off the picture.
  tab.hover("How to play")
  for i, mark in marks {
    expect yellow_gained(bare_marks[i], color_of(tab, screen, mark)) > 60
  }

  for i, y in between {
    is_painted = yellow_gained(bare_crossings[i], color_of(tab, screen, crossings[i])) > 5
    expect (y, is_painted) == (y, clicks.count(click => click > y) % 2 == 1)
  }
}

fn is_asphalt(color: TestColor) -> Bool {
  (color.r - 33).abs() <= 3 and (color.g - 38).abs() <= 3 and (color.b - 52).abs() <= 3
}

test "a hill's drawn crest is the last row that takes a mark" {
  set_time_limit(120s)

  // These are the three heights of hill, without lamps to tint the asphalt, and two steeper ones.
  (number, summit, crest_row) =
    each((3, 105, 13), (8, 105, 26), (15, 105, 38), (8, 85, 32), (15, 65, 62))
  screen = each(phone, tablet)
  tab = open_on_screen(number, summit, screen)
  middle = F64(screen.width) / 2.0
  expected = (screen.horizon - F64(crest_row) * screen.focal / 1000.0).round().to_int_clamped()
  drawn = List
    .filled_by(21, i => expected - 10 + i)
    .filter(y => is_asphalt(tab.color_at(css("canvas"), middle, F64(y))))
  crest = drawn.first() else panic("the road is drawn near row {crest_row}")
  expect (crest - expected).abs() <= 1 and drawn.size == expected + 11 - crest

  // Right above the road is the blue of the far hills, and not this hill's own green.
  expect tab.color_at(css("canvas"), middle, F64(crest - 2)).b > 55

  // Only her last mark may go on the last row.
  for i in 0..7 { click_row(tab, crest + 150 - 15 * i) }
  click_row(tab, crest - 2)
  expect status(tab) == "You can't paint that far. Aim lower, on the road."
  click_row(tab, crest)
  expect status(tab) == "All 4 are down. Drag a mark to adjust it."
}
