// The rules know the sizes of the stage and its bars only as numbers. These tests measure the page.
import random
import test_tabs { BoundingBox, BrowserTab, css }

import ./draw/camera { Camera }
import ./draw/crane
import ./draw/labels { Overlay }
import ./driver { is_in_window, mark_by_keys, open_road, open_road_or_warm_up, status }
import ./rules/frame { Frame, dashboard_height, visor_height }
import ./rules/score { Landings }
import ./worksite { Worksite, new_site, site_or_warm_up, steeper_site }

with test_tabs

// Phones both ways up, each side of the style sheets' breakpoints, laptops and monitors.
const windows = [
  (280, 500), (320, 480), (320, 620), (360, 640), (390, 664), (480, 320), (559, 620), (560, 499),
  (719, 619), (720, 620), (740, 360), (1000, 700), (1366, 650), (1920, 1050), (3440, 700),
]

// The bars, and whatever else has words or can be pressed, including anything that's added later.
const furniture = ".visor, .dashboard, .briefing, .stage :is(button, a, input, h1, h2, p, svg)"

fn bottom(box: BoundingBox) -> F64 { box.y + box.height }

// The part of the window that shows the rows that take a mark.
fn marking_rows(tab: BrowserTab, site: Worksite, frame: Frame) -> BoundingBox {
  band = frame.marking_band(site.job.sight)
  stage = tab.bounding_box(css("canvas"))
  BoundingBox { ..stage, y: stage.y + F64(band.top), height: F64(band.bottom - band.top) }
}

fn covering(tab: BrowserTab, site: Worksite, frame: Frame) -> List<BoundingBox> {
  rows = marking_rows(tab, site, frame)
  tab.bounding_boxes(css(furniture)).filter(box => box.overlaps(rows))
}

test "the stage and its bars have the sizes that the proofs rely on" {
  tab = driver.open_straight()
  for (width, height) in windows {
    tab.resize(width, height)
    tab.scroll_by(css("canvas"), 0.0, 1000.0)
    frame = Frame(width, height)
    stage = tab.bounding_box(css("canvas"))
    expect (stage.width, stage.height) == (F64(frame.width), F64(frame.height))
    expect tab.bounding_box(css(".visor")) == BoundingBox { ..stage, height: F64(visor_height) }
    dashboard = tab.bounding_box(css(".dashboard"))
    expect dashboard.height == F64(dashboard_height)
    expect bottom(dashboard) == bottom(stage)
  }
}

test "nothing covers a row that takes a mark, before her first mark or after her last" {
  set_time_limit(120s)

  // These are the longest briefing, the nearest marks, a bend, the lowest hill and the highest.
  number: Size? = each(none, 1, 0, 2, 15)
  site = site_or_warm_up(number)
  tab = open_road_or_warm_up(number)
  for is_finished in [false, true] {
    if is_finished {
      // A ninth mark is refused, which gives the dashboard its most to show.
      mark_by_keys(tab, rows: 1)
      tab.press("space")
      expect status(tab) == "That's all of the marks. You can still drag one."
    }

    for (width, height) in windows {
      tab.resize(width, height)
      expect (width, height, covering(tab, site, Frame(width, height))) == (width, height, [])
    }
  }
}

test "while she paints, no button moves or gives its place to another" {
  set_time_limit(120s)
  tab = driver.open_straight()
  (width, height) = each((320, 620), (740, 360), (1000, 700))
  tab.resize(width, height)
  for _ in 0..8 {
    before = tab.bounding_boxes(css(".stage button"))
    undo = tab.bounding_box("Undo")
    mark_by_keys(tab, count: 1, rows: 1)
    after = tab.bounding_boxes(css(".stage button"))
    expect before.all(box => after.has(box)) and tab.bounding_box("Undo") == undo
  }

  expect tab.is_visible("Rise overhead")
}

test "the briefing can be read in full, and leaves the crew's dashes in view" {
  set_time_limit(120s)
  number: Size? = each(none, 0, 1, 15)
  site = site_or_warm_up(number)
  tab = open_road_or_warm_up(number)
  for (width, height) in windows[..] + [(320, 540), (720, 540)] {
    tab.resize(width, height)

    // Only a hill's is ever left out, and only in a short window.
    is_shown = site.stop.layout.shape != :hill or height >= 540
    expect (width, height, tab.is_visible(css(".briefing"))) == (width, height, is_shown)
    if not is_shown { continue }
    camera = Camera.in_cab(Frame(width, height))
    briefing = tab.bounding_box(css(".briefing"))
    expect tab.bounding_boxes(css(".briefing *")).all(line => bottom(line) <= bottom(briefing))
    expect bottom(briefing) <= camera.height() - F64(dashboard_height)
    for corner in camera.outline(site.strip(site.along(-900), site.along(0), -0.11, 0.11)) {
      expect not briefing.overlaps(BoundingBox {
        x: corner.x,
        y: corner.y,
        width: 1.0,
        height: 1.0,
      })
    }
  }
}

// The parts of the dashboard that lie over a briefing that's shown.
fn over_briefing(tab: BrowserTab) -> List<BoundingBox> {
  if not tab.is_visible(css(".briefing")) { return [] }
  briefing = tab.bounding_box(css(".briefing"))
  tab.bounding_boxes(css(".dashboard, .dashboard *")).filter(box => box.overlaps(briefing))
}

test "on a sideways phone, the dashboard doesn't lie over a hill's briefing" {
  tab = open_road(3)
  tab.resize(844, 390)
  for scroll in [0.0, 115.0, 115.0] {
    tab.scroll_by(css(".stage"), 0.0, scroll)
    expect over_briefing(tab) == []
  }

  expect tab.bounding_box(css(".stage")).y == -230.0
}

test "in any window and at any scroll, a briefing is clear of the dashboard or isn't shown" {
  set_time_limit(120s)

  // These are the longest briefing, a bend, and the hills whose briefings hang highest and lowest.
  tab = open_road_or_warm_up(each(none, 0, 2, 15))
  var rng = random.new(1)
  drawn = List.filled_by(12, i => (280 + rng.below(800), 300 + 30 * i + rng.below(30)))
  for (width, height) in windows[..] + drawn + [(320, 540), (720, 540)] {
    tab.resize(width, height)
    for scroll in [-1000.0, F64(rng.below(200)), 1000.0] {
      tab.scroll_by(css(".stage"), 0.0, scroll)
      expect (width, height, over_briefing(tab)) == (width, height, [])
    }
  }
}

test "in a short window the dashboard stays in view, and waits below the road if it has to" {
  tab = driver.open_straight()
  tab.resize(740, 500)
  expect bottom(tab.bounding_box(css(".dashboard"))) == 500.0

  // The nearest row that takes a mark is 310 pixels from the top.
  tab.resize(740, 360)
  expect tab.has_text(css(".visor"), "Scroll down for more")
  expect tab.bounding_box(css(".dashboard")).y == 311.0
  tab.scroll_by(css("canvas"), 0.0, 100.0)
  expect bottom(tab.bounding_box(css(".dashboard"))) == 360.0

  // A click still lands on the row that's under it.
  driver.drag(tab, 111.0 + 3600.0 / 20.0, 111.0 + 3600.0 / 24.0)
  is_painted = [19.5, 20.5, 23.5, 24.6].map(
    at => driver.is_yellow(tab.color_at(css("canvas"), 370.0 - 450.0 / at, 111.0 + 3600.0 / at))
  )
  expect is_painted == [false, true, true, false]
}

test "overhead, the verdict stays inside the space that the camera leaves for it" {
  set_time_limit(120s)
  tab = driver.open_straight()
  driver.mark(tab, [20.0, 24.0, 30.0, 36.0, 45.0, 50.0, 56.25, 156.0])
  is_dropped = each(false, true)
  if is_dropped { tab.store(:local, "logbook", none) }
  driver.rise(tab)
  expect driver.is_told_it_doesnt_count(tab) == is_dropped
  expect tab.texts(css(".review h2")) == ["Dash 4 is 100.3 m long, the size of a football field."]
  for (width, height) in windows[..] + [(800, 620), (929, 620), (930, 620)] {
    tab.resize(width, height)
    tab.scroll_by(css("canvas"), 0.0, 1000.0)
    covered = bottom(tab.bounding_box(css("canvas"))) - tab.bounding_box(css(".review")).y
    expect covered <= crane.panel_height(Frame(width, height))
  }
}

test "on a sideways phone, the verdict doesn't scroll the road away, now or on the next one" {
  tab = driver.open_straight()
  driver.mark(tab, driver.stretched)
  tab.resize(740, 340)
  driver.rise(tab)
  overhead = tab.bounding_box(css("canvas")).y
  driver.drive_on(tab)
  expect (overhead, tab.bounding_box(css("canvas")).y) == (0.0, 0.0)
}

test "in a window that scrolls, each screen opens on what she has come to see" {
  set_time_limit(120s)
  (width, height) = each((320, 480), (375, 553), (480, 320), (560, 499), (740, 340), (1280, 520))
  (frame, site) = (Frame(width, height), new_site(5))
  tab = open_road(5)
  driver.skip_frames(tab)
  tab.resize(width, height)
  var unseen = List<Text>()

  tab.click("How to play")
  if not is_in_window(tab.bounding_box(css(".help h2")), height) { unseen.push("the help") }
  tab.click("Got it")

  // She leaves each screen scrolled to its end.
  mark_by_keys(tab)
  tab.scroll_by(css(".stage"), 0.0, 1000.0)
  driver.rise(tab)
  expect tab.is_focused("Clock off")

  // Her marks are 20 rows apart, and so is the first from the crew's paint.
  alongs = List.filled_by(8, i => site.along(site.job.reach(20 * i + 19)))
  camera = crane.camera_at(1.0, frame, site, alongs[7])
  (stage, verdict) = (tab.bounding_box(css("canvas")), tab.bounding_box(css(".review")))
  for i, along in alongs {
    pixel = camera.project(site.point(along)) else panic("the road is below the camera")
    if not (0.0 < stage.y + pixel.y < min(verdict.y, F64(height))) { unseen.push("mark {i}") }
  }

  tab.click("Clock off")
  if not is_in_window(tab.bounding_box(css(".report h2")), height) { unseen.push("the report") }
  driver.come_down(tab, "Work another night")
  if not is_in_window(marking_rows(tab, new_site(6), frame), height) { unseen.push("the road") }
  expect unseen == []
}

test "any key that aims or changes a mark brings every row that takes one into the window" {
  set_time_limit(120s)

  // A straight road's rows reach lowest, and this hill's highest.
  (number, width, height) = each((1, 480, 280), (15, 740, 340), (15, 320, 480))
  site = new_site(number)
  tab = open_road(number)
  tab.resize(width, height)
  for scroll in [-1000.0, 1000.0] {
    for key in ["shift+up", "up", "down", "shift+down", "space", "ctrl+z"] {
      tab.scroll_by(css(".stage"), 0.0, scroll)
      tab.press(key)
      rows = marking_rows(tab, site, Frame(width, height))
      expect (key, is_in_window(rows, height)) == (key, true)
    }
  }
}

test "on a hill in a short window, she's told to scroll" {
  tab = open_road(3)
  tab.resize(740, 340)
  expect is_in_window(tab.bounding_box(css(".scroll-hint")), 340)
}

test "whenever something that she needs is below the window, a hint in the window says so" {
  set_time_limit(120s)
  number = each(1, 15)
  tab = open_road(number)
  driver.skip_frames(tab)
  for needed in [".dashboard, .briefing", ".dashboard", ".review"] {
    if needed == ".dashboard" { mark_by_keys(tab) }
    if needed == ".review" { driver.rise(tab) }
    for (width, height) in windows[..] + [(320, 340), (400, 300), (900, 510), (900, 540)] {
      tab.resize(width, height)
      tab.scroll_by(css(".stage"), 0.0, -1000.0)

      // The crew's first dash ends 300 rows below the horizon. At least 30 of its rows have to
      // show.
      shows_crew = Frame(width, height).y_of(-300 - 30) < F64(height - dashboard_height)
      if shows_crew and tab.bounding_boxes(css(needed)).all(box => is_in_window(box, height)) {
        continue
      }

      expect (width, height, tab.is_visible(css(".scroll-hint"))) == (width, height, true)
      expect is_in_window(tab.bounding_box(css(".scroll-hint")), height)
      expect width < 320 or not tab.overflows_horizontally(css("html, .visor"))
    }
  }
}

// Whatever spills out of the visor, or lies over something else in it.
fn visor_flaws(tab: BrowserTab) -> List<BoundingBox> {
  visor = tab.bounding_box(css(".visor"))
  parts = tab.bounding_boxes(css(".visor > :not(h1)"))
  parts.filter(
    part => part.y < visor.y
      or bottom(part) > bottom(visor)
      or part.x + part.width > visor.width
      or parts.count(other => other.overlaps(part)) > 1
  )
}

fn expect_to_fit(tab: BrowserTab) {
  for (width, height) in windows[..]
      + [(320, 340), (419, 620), (420, 620), (420, 340), (930, 620)] {
    tab.resize(width, height)
    expect (width, height, visor_flaws(tab)) == (width, height, [])
    if not tab.is_visible(css(".review")) { continue }
    tab.scroll_by(css("canvas"), 0.0, 1000.0)
    covered = bottom(tab.bounding_box(css("canvas"))) - tab.bounding_box(css(".review")).y
    expect (width, height, covered <= crane.panel_height(Frame(width, height)))
      == (width, height, true)
    expect width < 320 or not tab.overflows_horizontally(css(".review"))
  }
}

test "the visor and the verdict keep to their space on an old road, and in practice" {
  set_time_limit(120s)

  // These roads have the longest verdict, and the last night has the longest name.
  road: Landings = [200, 600, 1200, 1800, 2700, 3200, 3825, 13800]
  tab = driver.open_game(logbook: driver.log_of_roads(List.filled(1201, road)))
  driver.skip_frames(tab)
  screen = each("painting", "revisiting", "practicing", "practiced")
  if screen != "painting" { driver.revisit(tab, 1198) }
  if screen.starts_with("practic") {
    tab.store(:local, "logbook", driver.log_of_roads(List.filled(1200, road)))
    driver.come_down(tab, "Practice this road")
  }

  if screen == "practiced" {
    driver.mark(tab, [20.0, 24.0, 30.0, 36.0, 45.0, 50.0, 56.25, 156.0])
    driver.rise(tab)
  }

  expect_to_fit(tab)
}

test "on the steepest hill, the briefing can be read, and nothing covers a row that takes a mark" {
  set_time_limit(120s)
  site = steeper_site(14, 4)
  tab = driver.open_steeper(14, 4)
  for (width, height) in windows {
    tab.resize(width, height)
    expect (width, height, covering(tab, site, Frame(width, height))) == (width, height, [])
    expect (width, height, over_briefing(tab)) == (width, height, [])
    if height < 540 { continue }
    briefing = tab.bounding_box(css(".briefing"))
    expect tab.bounding_boxes(css(".briefing *")).all(line => bottom(line) <= bottom(briefing))
  }
}

test "the visor and the verdict keep to their space on a steeper hill" {
  set_time_limit(120s)
  tab = driver.open_steeper(2, 1)
  expect_to_fit(tab)
  tab.resize(1000, 700)
  driver.click_rows(tab, [357, 333, 314, 298, 283, 271, 260, 176])
  driver.rise(tab)
  expect tab.texts(css(".review h2")) == ["Dash 4 is 51.6 m long, the size of an Olympic pool."]
  expect_to_fit(tab)
}

test "on a small phone, a steeper hill's verdict shows in full, and covers none of the lengths" {
  set_time_limit(120s)
  tab = driver.open_steeper(2, 1)
  clicks = [357, 333, 314, 298, 283, 271, 260, 250]
  driver.click_rows(tab, clicks)
  driver.rise(tab)
  tab.resize(320, 620)
  expect tab.texts(css(".note"))
    == ["Practice: 92 with the top at 95 m, against 100 when it counted."]
  expect visor_flaws(tab) == [] and not tab.overflows_horizontally(css("html, .review, .note"))

  verdict = tab.bounding_box(css(".review"))
  parts = tab.bounding_boxes(css(".note, .review button"))
  expect parts.size == 4 and is_in_window(verdict, 620)
  for part in parts {
    expect verdict.y <= part.y and bottom(part) <= bottom(verdict)
    expect verdict.x <= part.x and part.x + part.width <= verdict.x + verdict.width
    expect parts.count(other => other.overlaps(part)) == 1
  }

  // The clicks were made with the horizon 191 pixels from the top. A length is 13 pixels high.
  site = steeper_site(2, 1)
  reaches = clicks.map(y => Int(site.job.reach(191 - y - site.job.sight.first_row)))
  camera = crane.camera_at(1.0, Frame(320, 620), site, site.along(2400))
  lengths = Overlay { camera, site }.lengths(reaches).filter_map(measure => measure.label)
  expect lengths.size == 6 and lengths.all(label => label.at.y + 7.0 < verdict.y)
}

test "the notice of an unreadable logbook can be read in full, and covers no row that takes a mark" {
  set_time_limit(120s)
  site = site_or_warm_up(none)
  tab = if each(true, false) {
    driver.open_on_phone(320, 620, "\{")
  } else {
    driver.open_game(logbook: "\{")
  }

  for (width, height) in windows[..] + [(320, 340), (844, 390)] {
    tab.resize(width, height)
    expect (width, height, covering(tab, site, Frame(width, height))) == (width, height, [])
    expect (width, height, visor_flaws(tab)) == (width, height, [])
    expect is_in_window(tab.bounding_box(css(".lost")), height)
    expect not tab.overflows_horizontally(css(".visor, .lost"))
  }
}

test "a stretch with two decimals fits the verdict and the report" {
  set_time_limit(120s)
  road: Landings = [5, 15, 25, 35, 45, 50, 60, 70]
  tab = driver.open_game(logbook: driver.log_of_roads(List.filled(5, road)))
  mark_by_keys(tab, rows: 1)
  driver.rise(tab)
  expect tab.texts(css(".review dd"))[0] == "×0.03"
  expect_to_fit(tab)
  tab.click("Clock off")
  for (width, height) in [(320, 620), (720, 620), (1000, 700)] {
    tab.resize(width, height)
    expect not tab.overflows_horizontally(css(".report, .stretch, .reading"))
    expect tab.bounding_boxes(css(".reading")).all(line => line.height < 26.0)
  }
}
