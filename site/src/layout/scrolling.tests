// In a window that's shorter than the stage, she can still see what she needs.
import test_tabs { css }

import ../draw/crane
import ../driver { is_in_window, mark_by_keys, open_road }
import ../rules/frame { Frame, dashboard_height }
import ../worksite { new_site }
import ./measuring { bottom, marking_rows, windows }

with test_tabs

test "in a short window the dashboard stays in view, and waits below the road if it has to" {
  tab = driver.open_straight()
  tab.resize(740, 500)
  expect bottom(tab.bounding_box(css(".dashboard"))) == 500.0

  // The nearest row that takes a mark is 310 pixels from the top.
  tab.resize(740, 360)
  expect tab.has_text(css(".visor"), "Scroll down for more")
  expect tab.bounding_box(css(".dashboard")).y == 311.0
  tab.scroll_by(css("canvas"), 0.0, 100.0)
  expect bottom(tab.bounding_box(css(".dashboard"))) == 360.0

  // A click still lands on the row that's under it.
  driver.drag(tab, 111.0 + 3600.0 / 20.0, 111.0 + 3600.0 / 24.0)
  is_painted = [19.5, 20.5, 23.5, 24.6].map(
    at => driver.is_yellow(tab.color_at(css("canvas"), 370.0 - 450.0 / at, 111.0 + 3600.0 / at))
  )
  expect is_painted == [false, true, true, false]
}

test "on a sideways phone, the verdict doesn't scroll the road away, now or on the next one" {
  tab = driver.open_straight()
  driver.mark(tab, driver.stretched)
  tab.resize(740, 340)
  driver.rise(tab)
  overhead = tab.bounding_box(css("canvas")).y
  driver.drive_on(tab)
  expect (overhead, tab.bounding_box(css("canvas")).y) == (0.0, 0.0)
}

test "in a window that scrolls, each screen opens on what she has come to see" {
  set_time_limit(120s)
  (width, height) = each((320, 480), (375, 553), (480, 320), (560, 499), (740, 340), (1280, 520))
  (frame, site) = (Frame(width, height), new_site(5))
  tab = open_road(5)
  driver.skip_frames(tab)
  tab.resize(width, height)
  var unseen = List<Text>()

  tab.click("How to play")
  if not is_in_window(tab.bounding_box(css(".help h2")), height) { unseen.push("the help") }
  tab.click("Got it")

  // She leaves each screen scrolled to its end.
  mark_by_keys(tab)
  tab.scroll_by(css(".stage"), 0.0, 1000.0)
  driver.rise(tab)
  expect tab.is_focused("Clock off")

  // Her marks are 20 rows apart, and so is the first from the crew's paint.
  alongs = List.filled_by(8, i => site.along(site.job.reach(20 * i + 19)))
  camera = crane.camera_at(1.0, frame, site, alongs[7])
  (stage, verdict) = (tab.bounding_box(css("canvas")), tab.bounding_box(css(".review")))
  for i, along in alongs {
    pixel = camera.project(site.point(along)) else panic("the road is below the camera")
    if not (0.0 < stage.y + pixel.y < min(verdict.y, F64(height))) { unseen.push("mark {i}") }
  }

  tab.click("Clock off")
  if not is_in_window(tab.bounding_box(css(".report h2")), height) { unseen.push("the report") }
  driver.come_down(tab, "Work another night")
  rows = marking_rows(tab, frame.marking_band(new_site(6).job.sight))
  if not is_in_window(rows, height) { unseen.push("the road") }
  expect unseen == []
}

test "any key that aims or changes a mark brings every row that takes one into the window" {
  set_time_limit(120s)

  // A straight road's rows reach lowest, and this hill's highest.
  (number, width, height) = each((1, 480, 280), (15, 740, 340), (15, 320, 480))
  band = Frame(width, height).marking_band(new_site(number).job.sight)
  tab = open_road(number)
  tab.resize(width, height)
  for scroll in [-1000.0, 1000.0] {
    for key in ["shift+up", "up", "down", "shift+down", "space", "ctrl+z"] {
      tab.scroll_by(css(".stage"), 0.0, scroll)
      tab.press(key)
      rows = marking_rows(tab, band)
      expect (key, is_in_window(rows, height)) == (key, true)
    }
  }
}

test "on a hill in a short window, she's told to scroll" {
  tab = open_road(3)
  tab.resize(740, 340)
  expect is_in_window(tab.bounding_box(css(".scroll-hint")), 340)
}

test "whenever something that she needs is below the window, a hint in the window says so" {
  set_time_limit(120s)
  number = each(1, 15)
  tab = open_road(number)
  driver.skip_frames(tab)
  for needed in [".dashboard, .briefing", ".dashboard", ".review"] {
    if needed == ".dashboard" { mark_by_keys(tab) }
    if needed == ".review" { driver.rise(tab) }
    for (width, height) in windows[..] + [(320, 340), (400, 300), (900, 510), (900, 540)] {
      tab.resize(width, height)
      tab.scroll_by(css(".stage"), 0.0, -1000.0)

      // The crew's first dash ends 300 rows below the horizon. At least 30 of its rows have to
      // show.
      shows_crew = Frame(width, height).y_of(-300 - 30) < F64(height - dashboard_height)
      if shows_crew and tab.bounding_boxes(css(needed)).all(box => is_in_window(box, height)) {
        continue
      }

      expect (width, height, tab.is_visible(css(".scroll-hint"))) == (width, height, true)
      expect is_in_window(tab.bounding_box(css(".scroll-hint")), height)
      expect width < 320 or not tab.overflows_horizontally(css("html, .visor"))
    }
  }
}
