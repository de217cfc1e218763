import test_tabs { BrowserTab, css, wait }

import ./driver { logged_roads, open_game, open_road, status, stretched, whereabouts }
import ./rules/score { Landings }

with test_tabs

// By its survey, this is where the first road crosses the rows of the `stretched` marks.
const first_road: Landings = [205, 610, 1225, 1840, 2760, 3270, 4275, 5480]

test "a new player first paints a warm-up, which isn't logged and doesn't come back" {
  set_time_limit(120s)
  tab = open_game()
  expect whereabouts(tab) == "Warm-up"
  driver.mark(tab, stretched[..3])
  tab.reload()
  expect (whereabouts(tab), status(tab)) == ("Warm-up", "Mark where dash 2 of 4 ends.")
  driver.mark(tab, stretched[3..])
  driver.rise(tab)
  if each(true, false) { driver.drive_on(tab) } else { tab.reload() }
  expect whereabouts(tab) == "Road 1 of 6 · Bend, unlit"
  expect status(tab) == "Mark where dash 1 of 4 begins." and logged_roads(tab) == []
}

test "the next road starts blank, and can't be painted on the way down" {
  tab = open_road(0)
  expect whereabouts(tab) == "Road 1 of 6 · Bend, unlit"
  driver.mark(tab, stretched)
  driver.rise(tab)
  tab.click("Next road")
  driver.mark(tab, [30.0])
  driver.wait_to_come_down()
  expect whereabouts(tab) == "Road 2 of 6 · Straight, lampposts"
  expect status(tab) == "Mark where dash 1 of 4 begins." and tab.is_disabled("Undo")
  driver.mark_by_keys(tab, count: 1, rows: 1)
  expect status(tab) == "Mark where dash 1 of 4 ends."
}

test "a road counts as soon as she rises, so a reload is no second try" {
  tab = open_road(0)
  driver.mark(tab, stretched)
  tab.click("Rise overhead")
  tab.reload()
  expect whereabouts(tab) == "Road 2 of 6 · Straight, lampposts"
  expect logged_roads(tab) == [first_road]
}

test "a reload keeps the marks that she has made so far, and Undo still takes them back" {
  tab = driver.open_straight()
  driver.mark(tab, stretched[..3])
  tab.reload()
  expect status(tab) == "Mark where dash 2 of 4 ends." and driver.is_yellow_at(tab, 22.0)
  tab.click("Undo")
  expect status(tab) == "Mark where dash 2 of 4 begins."
}

test "a reload keeps her marks on the first road of a later night too" {
  tab = open_road(6)
  driver.come_down(tab, "Work another night")
  driver.mark(tab, stretched[..3])
  tab.reload()
  expect status(tab) == "Mark where dash 2 of 4 ends."
}

// Does something, reloads, and checks that she's where she was.
fn survives_reload(tab: BrowserTab, step: fn()) {
  step()
  before = (whereabouts(tab), status(tab))
  tab.reload()
  expect (whereabouts(tab), status(tab)) == before
}

test "a reload keeps a mark, wherever the road comes in a night of either order" {
  set_time_limit(120s)
  misses = List.filled(each(1, 5, 6, 7, 12), 0)
  tab = open_game(logbook: each(driver.log_of(misses), driver.old_log_of(misses)))
  driver.skip_frames(tab)
  if misses.size % 6 == 0 { driver.come_down(tab, "Work another night") }
  survives_reload(tab, () => driver.mark(tab, [30.0]))
  expect status(tab) == "Mark where dash 1 of 4 ends."
}

test "a reload after any step neither loses a mark nor brings one back" {
  set_time_limit(120s)
  tab = open_road(0)
  for distance in [21.0, 24.0, 30.0, 36.0, 40.0] {
    survives_reload(tab, () => driver.mark(tab, [distance]))
  }

  survives_reload(tab, () => tab.click("Undo"))
  survives_reload(tab, () => driver.drag(tab, driver.y_at(21.0), driver.y_at(20.0)))
  survives_reload(tab, () => driver.drag(tab, driver.y_at(45.0), driver.y_at(50.0)))
  survives_reload(tab, () => driver.mark(tab, [60.0, 72.0]))
  driver.rise(tab)
  expect logged_roads(tab) == [first_road]

  // Her marks follow her neither to the next road, nor back to the warm-up when she starts over.
  tab.reload()
  expect status(tab) == "Mark where dash 1 of 4 begins."
  survives_reload(tab, () => driver.mark(tab, [30.0]))
  survives_reload(tab, () => driver.start_over(tab))
  expect status(tab) == "Mark where dash 1 of 4 begins."
}

test "a road that two tabs paint is logged once, and the second is told so" {
  set_time_limit(120s)
  (first, second) = (open_road(0), open_road(0))
  driver.mark(first, stretched)
  driver.mark(second, [21.0, 24.0, 27.0, 30.0, 33.0, 36.0, 39.0, 42.0])
  driver.rise(first)
  driver.rise(second)
  expect not driver.is_told_it_doesnt_count(first) and driver.is_told_it_doesnt_count(second)
  for tab in [first, second] {
    driver.drive_on(tab)
    expect whereabouts(tab) == "Road 2 of 6 · Straight, lampposts"
  }

  expect logged_roads(second) == [first_road]
}

test "a warm-up never counts, so no tab is told that another has spoiled it" {
  set_time_limit(120s)
  (first, second) = (open_game(), open_game())
  for tab in [first, second] {
    driver.mark(tab, stretched)
    driver.rise(tab)
    expect not driver.is_told_it_doesnt_count(tab)
    driver.drive_on(tab)
    expect whereabouts(tab) == "Road 1 of 6 · Bend, unlit"
  }
}

test "a try from before another tab started over leaves that tab's road alone" {
  set_time_limit(120s)
  stale = driver.open_with_log([0, 0, 0])
  driver.mark(stale, stretched)
  fresh = open_game()
  driver.start_over(fresh)
  driver.mark(fresh, stretched)
  driver.rise(fresh)
  driver.drive_on(fresh)
  driver.mark(fresh, stretched)
  driver.rise(fresh)
  driver.rise(stale)
  expect driver.is_told_it_doesnt_count(stale)
  expect logged_roads(stale) == [first_road]
  driver.drive_on(stale)
  expect whereabouts(stale) == "Road 2 of 6 · Straight, lampposts"
}

test "she can play on when nothing can be saved" {
  set_time_limit(120s)
  tab = open_game()
  tab.set_storage_full(true)
  for _ in 0..3 {
    driver.mark(tab, stretched)
    driver.rise(tab)
    expect not driver.is_told_it_doesnt_count(tab)
    driver.drive_on(tab)
  }

  expect whereabouts(tab) == "Road 3 of 6 · Hill, lampposts"
}

test "an old logbook opens on the warm-up only if it has no road" {
  (count, name) = each((0, "Warm-up"), (1, "Road 2 of 6 · Straight, lampposts"))
  expect whereabouts(open_game(logbook: driver.old_log_of(List.filled(count, 0)))) == name
}

test "a logbook with marks out of order is set aside" {
  tab = open_game()
  tab.store(:local, "logbook", `{"roads":[[600,200,1200,1800,2700,3200,4200,5400]]}`)
  tab.reload()
  expect whereabouts(tab) == "Warm-up"
}

test "saved marks are taken up only if they fit the road" {
  tab = open_road(0)
  for (spots, prompt) in [
    ("5,9", "Mark where dash 2 of 4 begins."),
    ("9,5", "Mark where dash 1 of 4 begins."),
    ("5,900", "Mark where dash 1 of 4 begins."),
    ("-1", "Mark where dash 1 of 4 begins."),
    ("1,2,3,4,5,6,7,8,9", "Mark where dash 1 of 4 begins."),
  ] {
    tab.store(:session, "draft", "\{\"road\":0,\"order\":\"out_and_back\",\"spots\":[{spots}]}")
    tab.reload()
    expect status(tab) == prompt
  }
}

test "marks from before the new order are taken up only on the road that they were made on" {
  // The first road has given way to the warm-up. The ninth hasn't changed.
  (road, prompt) =
    each((0, "Mark where dash 1 of 4 begins."), (8, "Mark where dash 2 of 4 begins."))
  tab = open_game(logbook: driver.old_log_of(List.filled(road, 0)))
  tab.store(:session, "draft", "\{\"road\":{road},\"spots\":[5,9]}")
  tab.reload()
  expect status(tab) == prompt
}

test "with reduced motion, the camera cuts straight to overhead" {
  tab = open_game()
  tab.set_reduced_motion(true)
  driver.mark(tab, stretched)
  tab.click("Rise overhead")
  expect not tab.is_visible("Next road")
  wait(500ms)
  expect tab.is_visible("Next road") and tab.value("Camera height") == "100"
}

test "starting over asks first, and then erases the logbook" {
  tab = driver.open_with_log([0, 0, 0, 0, 0, 0])
  tab.click("Hand over to a friend")
  tab.click("Cancel")
  expect tab.is_visible("Night 1, clocking off")
  tab.click("Hand over to a friend")
  driver.come_down(tab, "Erase")
  tab.reload()
  expect whereabouts(tab) == "Warm-up"
}

test "starting over in the middle of a rise ends in the cab" {
  tab = open_game()
  driver.mark(tab, stretched)
  tab.click("Rise overhead")
  driver.agree_to_start_over(tab)
  wait(5s)
  expect whereabouts(tab) == "Warm-up"
  expect status(tab) == "Mark where dash 1 of 4 begins."
}

test "Space can't mark on the way down, though she was aiming when she started over" {
  tab = driver.open_with_log([0])
  tab.press("shift+up")
  driver.agree_to_start_over(tab)
  tab.press_in(css("canvas"), "space")
  driver.wait_to_come_down()
  expect status(tab) == "Mark where dash 1 of 4 begins."
}
