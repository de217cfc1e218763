// While she paints, the bars keep their sizes and nothing covers the road.
import test_tabs { BoundingBox, css }

import ../driver { is_in_window, mark_by_keys, open_road_or_warm_up, status }
import ../rules/frame { Frame, dashboard_height, visor_height }
import ../worksite { site_or_warm_up, steeper_site }
import ./measuring { bottom, covering, over_briefing, visor_flaws, windows }

with test_tabs

test "the stage and its bars have the sizes that the proofs rely on" {
  tab = driver.open_straight()
  for (width, height) in windows {
    tab.resize(width, height)
    tab.scroll_by(css("canvas"), 0.0, 1000.0)
    frame = Frame(width, height)
    stage = tab.bounding_box(css("canvas"))
    expect (stage.width, stage.height) == (F64(frame.width), F64(frame.height))
    expect tab.bounding_box(css(".visor")) == BoundingBox { ..stage, height: F64(visor_height) }
    dashboard = tab.bounding_box(css(".dashboard"))
    expect dashboard.height == F64(dashboard_height)
    expect bottom(dashboard) == bottom(stage)
  }
}

test "nothing covers a row that takes a mark, before her first mark or after her last" {
  set_time_limit(120s)

  // These are the longest briefing, the nearest marks, a bend, the lowest hill and the highest.
  number: Size? = each(none, 1, 0, 2, 15)
  site = site_or_warm_up(number)
  tab = open_road_or_warm_up(number)
  for is_finished in [false, true] {
    if is_finished {
      // A ninth mark is refused, which gives the dashboard its most to show.
      mark_by_keys(tab, rows: 1)
      tab.press("space")
      expect status(tab) == "That's all of the marks. You can still drag one."
    }

    for (width, height) in windows {
      tab.resize(width, height)
      band = Frame(width, height).marking_band(site.job.sight)
      expect (width, height, covering(tab, band)) == (width, height, [])
    }
  }
}

test "on the steepest hill, the briefing can be read, and nothing covers a row that takes a mark" {
  set_time_limit(120s)
  site = steeper_site(14, 4)
  tab = driver.open_steeper(14, 4)
  for (width, height) in windows {
    tab.resize(width, height)
    band = Frame(width, height).marking_band(site.job.sight)
    expect (width, height, covering(tab, band)) == (width, height, [])
    expect (width, height, over_briefing(tab)) == (width, height, [])
    if height < 540 { continue }
    briefing = tab.bounding_box(css(".briefing"))
    expect tab.bounding_boxes(css(".briefing *")).all(line => bottom(line) <= bottom(briefing))
  }
}

test "the notice of an unreadable logbook can be read in full, and covers no row that takes a mark" {
  set_time_limit(120s)
  site = site_or_warm_up(none)
  tab = if each(true, false) {
    driver.open_on_phone(320, 620, "\{")
  } else {
    driver.open_game(logbook: "\{")
  }

  for (width, height) in windows[..] + [(320, 340), (844, 390)] {
    tab.resize(width, height)
    band = Frame(width, height).marking_band(site.job.sight)
    expect (width, height, covering(tab, band)) == (width, height, [])
    expect (width, height, visor_flaws(tab)) == (width, height, [])
    expect is_in_window(tab.bounding_box(css(".lost")), height)
    expect not tab.overflows_horizontally(css(".visor, .lost"))
  }
}

test "while she paints, no button moves or gives its place to another" {
  set_time_limit(120s)
  tab = driver.open_straight()
  (width, height) = each((320, 620), (740, 360), (1000, 700))
  tab.resize(width, height)
  for _ in 0..8 {
    before = tab.bounding_boxes(css(".stage button"))
    undo = tab.bounding_box("Undo")
    mark_by_keys(tab, count: 1, rows: 1)
    after = tab.bounding_boxes(css(".stage button"))
    expect before.all(box => after.has(box)) and tab.bounding_box("Undo") == undo
  }

  expect tab.is_visible("Rise overhead")
}
