import test_tabs { wait }

import ./driver { logged_roads, open_game, open_road, status, stretched, whereabouts }

with test_tabs

test "a new player first paints a warm-up, which isn't logged and doesn't come back" {
  set_time_limit(120s)
  tab = open_game()
  expect whereabouts(tab) == "Warm-up"
  driver.mark(tab, stretched[..3])
  tab.reload()
  expect (whereabouts(tab), status(tab)) == ("Warm-up", "Mark where dash 2 of 4 ends.")
  driver.mark(tab, stretched[3..])
  driver.rise(tab)
  if each(true, false) { driver.drive_on(tab) } else { tab.reload() }
  expect whereabouts(tab) == "Road 1 of 6 · Bend, unlit"
  expect status(tab) == "Mark where dash 1 of 4 begins." and logged_roads(tab) == []
}

test "the next road starts blank, and can't be painted on the way down" {
  tab = open_road(0)
  expect whereabouts(tab) == "Road 1 of 6 · Bend, unlit"
  driver.mark(tab, stretched)
  driver.rise(tab)
  tab.click("Next road")
  driver.mark(tab, [30.0])
  driver.wait_to_come_down()
  expect whereabouts(tab) == "Road 2 of 6 · Straight, lampposts"
  expect status(tab) == "Mark where dash 1 of 4 begins." and tab.is_disabled("Undo")
  driver.mark_by_keys(tab, count: 1, rows: 1)
  expect status(tab) == "Mark where dash 1 of 4 ends."
}

test "with reduced motion, the camera cuts straight to overhead" {
  tab = open_game()
  tab.set_reduced_motion(true)
  driver.mark(tab, stretched)
  tab.click("Rise overhead")
  expect not tab.is_visible("Next road")
  wait(500ms)
  expect tab.is_visible("Next road") and tab.value("Camera height") == "100"
}
