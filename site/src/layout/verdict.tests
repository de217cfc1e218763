// The verdict and the visor above it keep to their space, whatever they say.
import test_tabs { css }

import ../draw/crane
import ../draw/labels { Overlay }
import ../driver { is_in_window, mark_by_keys }
import ../rules/frame { Frame }
import ../rules/score { Landings }
import ../worksite { steeper_site }
import ./measuring { bottom, expect_to_fit, visor_flaws, windows }

with test_tabs

test "overhead, the verdict stays inside the space that the camera leaves for it" {
  set_time_limit(120s)
  tab = driver.open_straight()
  driver.mark(tab, [20.0, 24.0, 30.0, 36.0, 45.0, 50.0, 56.25, 156.0])
  is_dropped = each(false, true)
  if is_dropped { tab.store(:local, "logbook", none) }
  driver.rise(tab)
  expect driver.is_told_it_doesnt_count(tab) == is_dropped
  expect tab.texts(css(".review h2")) == ["Dash 4 is 100.3 m long, the size of a football field."]
  for (width, height) in windows[..] + [(800, 620), (929, 620), (930, 620)] {
    tab.resize(width, height)
    tab.scroll_by(css("canvas"), 0.0, 1000.0)
    covered = bottom(tab.bounding_box(css("canvas"))) - tab.bounding_box(css(".review")).y
    expect covered <= crane.panel_height(Frame(width, height))
  }
}

test "the visor and the verdict keep to their space on an old road, and in practice" {
  set_time_limit(120s)

  // These roads have the longest verdict, and the last night has the longest name.
  road: Landings = [200, 600, 1200, 1800, 2700, 3200, 3825, 13800]
  tab = driver.open_game(logbook: driver.log_of_roads(List.filled(1201, road)))
  driver.skip_frames(tab)
  screen = each("painting", "revisiting", "practicing", "practiced")
  if screen != "painting" { driver.revisit(tab, 1198) }
  if screen.starts_with("practic") {
    tab.store(:local, "logbook", driver.log_of_roads(List.filled(1200, road)))
    driver.come_down(tab, "Practice this road")
  }

  if screen == "practiced" {
    driver.mark(tab, [20.0, 24.0, 30.0, 36.0, 45.0, 50.0, 56.25, 156.0])
    driver.rise(tab)
  }

  expect_to_fit(tab)
}

test "the visor and the verdict keep to their space on a steeper hill" {
  set_time_limit(120s)
  tab = driver.open_steeper(2, 1)
  expect_to_fit(tab)
  tab.resize(1000, 700)
  driver.click_rows(tab, [357, 333, 314, 298, 283, 271, 260, 176])
  driver.rise(tab)
  expect tab.texts(css(".review h2")) == ["Dash 4 is 51.6 m long, the size of an Olympic pool."]
  expect_to_fit(tab)
}

test "on a small phone, a steeper hill's verdict shows in full, and covers none of the lengths" {
  set_time_limit(120s)
  tab = driver.open_steeper(2, 1)
  clicks = [357, 333, 314, 298, 283, 271, 260, 250]
  driver.click_rows(tab, clicks)
  driver.rise(tab)
  tab.resize(320, 620)
  expect tab.texts(css(".note"))
    == ["Practice: 92 with the top at 95 m, against 100 when it counted."]
  expect visor_flaws(tab) == [] and not tab.overflows_horizontally(css("html, .review, .note"))

  verdict = tab.bounding_box(css(".review"))
  parts = tab.bounding_boxes(css(".note, .review button"))
  expect parts.size == 4 and is_in_window(verdict, 620)
  for part in parts {
    expect verdict.y <= part.y and bottom(part) <= bottom(verdict)
    expect verdict.x <= part.x and part.x + part.width <= verdict.x + verdict.width
    expect parts.count(other => other.overlaps(part)) == 1
  }

  // The clicks were made with the horizon 191 pixels from the top. A length is 13 pixels high.
  site = steeper_site(2, 1)
  reaches = clicks.map(y => Int(site.job.reach(191 - y - site.job.sight.first_row)))
  camera = crane.camera_at(1.0, Frame(320, 620), site, site.along(2400))
  lengths = Overlay { camera, site }.lengths(reaches).filter_map(measure => measure.label)
  expect lengths.size == 6 and lengths.all(label => label.at.y + 7.0 < verdict.y)
}

test "a stretch with two decimals fits the verdict and the report" {
  set_time_limit(120s)
  road: Landings = [5, 15, 25, 35, 45, 50, 60, 70]
  tab = driver.open_game(logbook: driver.log_of_roads(List.filled(5, road)))
  mark_by_keys(tab, rows: 1)
  driver.rise(tab)
  expect tab.texts(css(".review dd"))[0] == "×0.03"
  expect_to_fit(tab)
  tab.click("Clock off")
  for (width, height) in [(320, 620), (720, 620), (1000, 700)] {
    tab.resize(width, height)
    expect not tab.overflows_horizontally(css(".report, .stretch, .reading"))
    expect tab.bounding_boxes(css(".reading")).all(line => line.height < 26.0)
  }
}
