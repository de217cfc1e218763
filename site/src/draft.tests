import test_tabs { BrowserTab }

import ./driver { logged_roads, open_game, open_road, status, stretched, whereabouts }

with test_tabs

test "a reload keeps the marks that she has made so far, and Undo still takes them back" {
  tab = driver.open_straight()
  driver.mark(tab, stretched[..3])
  tab.reload()
  expect status(tab) == "Mark where dash 2 of 4 ends." and driver.is_yellow_at(tab, 22.0)
  tab.click("Undo")
  expect status(tab) == "Mark where dash 2 of 4 begins."
}

test "a reload keeps her marks on the first road of a later night too" {
  tab = open_road(6)
  driver.come_down(tab, "Work another night")
  driver.mark(tab, stretched[..3])
  tab.reload()
  expect status(tab) == "Mark where dash 2 of 4 ends."
}

// Does something, reloads, and checks that she's where she was.
fn survives_reload(tab: BrowserTab, step: fn()) {
  step()
  before = (whereabouts(tab), status(tab))
  tab.reload()
  expect (whereabouts(tab), status(tab)) == before
}

test "a reload keeps a mark, wherever the road comes in a night of either order" {
  set_time_limit(120s)
  misses = List.filled(each(1, 5, 6, 7, 12), 0)
  tab = open_game(logbook: each(driver.log_of(misses), driver.old_log_of(misses)))
  driver.skip_frames(tab)
  if misses.size % 6 == 0 { driver.come_down(tab, "Work another night") }
  survives_reload(tab, () => driver.mark(tab, [30.0]))
  expect status(tab) == "Mark where dash 1 of 4 ends."
}

test "a reload after any step neither loses a mark nor brings one back" {
  set_time_limit(120s)
  tab = open_road(0)
  for distance in [21.0, 24.0, 30.0, 36.0, 40.0] {
    survives_reload(tab, () => driver.mark(tab, [distance]))
  }

  survives_reload(tab, () => tab.click("Undo"))
  survives_reload(tab, () => driver.drag(tab, driver.y_at(21.0), driver.y_at(20.0)))
  survives_reload(tab, () => driver.drag(tab, driver.y_at(45.0), driver.y_at(50.0)))
  survives_reload(tab, () => driver.mark(tab, [60.0, 72.0]))
  driver.rise(tab)
  expect logged_roads(tab) == [driver.stretched_first_road]

  // Her marks follow her neither to the next road, nor back to the warm-up when she starts over.
  tab.reload()
  expect status(tab) == "Mark where dash 1 of 4 begins."
  survives_reload(tab, () => driver.mark(tab, [30.0]))
  survives_reload(tab, () => driver.start_over(tab))
  expect status(tab) == "Mark where dash 1 of 4 begins."
}

test "saved marks are taken up only if they fit the road" {
  tab = open_road(0)
  for (spots, prompt) in [
    ("5,9", "Mark where dash 2 of 4 begins."),
    ("9,5", "Mark where dash 1 of 4 begins."),
    ("5,900", "Mark where dash 1 of 4 begins."),
    ("-1", "Mark where dash 1 of 4 begins."),
    ("1,2,3,4,5,6,7,8,9", "Mark where dash 1 of 4 begins."),
  ] {
    tab.store(:session, "draft", "\{\"road\":0,\"order\":\"out_and_back\",\"spots\":[{spots}]}")
    tab.reload()
    expect status(tab) == prompt
  }
}

test "marks from before the new order are taken up only on the road that they were made on" {
  // The first road has given way to the warm-up. The ninth hasn't changed.
  (road, prompt) =
    each((0, "Mark where dash 1 of 4 begins."), (8, "Mark where dash 2 of 4 begins."))
  tab = open_game(logbook: driver.old_log_of(List.filled(road, 0)))
  tab.store(:session, "draft", "\{\"road\":{road},\"spots\":[5,9]}")
  tab.reload()
  expect status(tab) == prompt
}
