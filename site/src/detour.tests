import test_tabs { css }

import ./driver { log_of, old_log_of, open_game, open_road, status, stretched, whereabouts }

with test_tabs

test "there's a Logbook button once a road is logged, and it waits while the camera moves" {
  tab = open_game(logbook: log_of([]))
  driver.mark(tab, stretched)
  expect not tab.is_visible("Logbook")
  tab.click("Rise overhead")
  expect tab.is_disabled("Logbook")
  driver.wait_to_rise()
  expect tab.is_enabled("Logbook")
}

test "the keys don't reach her marks through the logbook, and Back finds them with their Undo" {
  tab = driver.open_straight()
  driver.mark(tab, stretched)
  driver.drag(tab, driver.y_at(24.0), driver.y_at(22.5))
  tab.click("Logbook")
  for key in ["r", "ctrl+z", "up", "space"] { tab.press_in(css("canvas"), key) }
  if each(true, false) { tab.click("Back") } else { tab.press("escape") }
  expect status(tab) == "All 4 are down. Drag a mark to adjust it."
  expect tab.is_focused(css("canvas")) and not driver.is_yellow_at(tab, 23.5)
  tab.press("ctrl+z")
  expect tab.is_visible("Rise overhead") and driver.is_yellow_at(tab, 23.5)
}

test "looking at an old road leaves her marks, their Undo and her draft alone" {
  tab = open_game(logbook: driver.log_of_three())
  driver.mark(tab, stretched[..3])
  draft = tab.stored(:session, "draft")
  driver.revisit(tab, 0)
  expect whereabouts(tab) == "Night 1, road 1 · Bend, unlit"
  expect tab.texts(css(".review h2, .review dd"))
    == ["Dash 4 is 9 m long, the size of a city bus.", "×1.7", "58/100"]
  expect tab.is_disabled("Practice this road") and tab.is_visible("Finish tonight's roads first.")
  for key in ["space", "r", "ctrl+z"] { tab.press(key) }
  for _ in 0..2 {
    for key in ["space", "r", "ctrl+z"] { tab.press_in(css("canvas"), key) }
    expect tab.stored(:session, "draft") == draft
    tab.click("Back")
  }

  expect whereabouts(tab) == "Road 4 of 6 · Hill, unlit" and tab.stored(:session, "draft") == draft
  expect status(tab) == "Mark where dash 2 of 4 ends."
  tab.click("Undo")
  expect status(tab) == "Mark where dash 2 of 4 begins."
}

test "Back returns to a verdict, with the camera where she left it" {
  tab = driver.open_straight()
  driver.mark(tab, stretched)
  driver.rise(tab)
  tab.type("Camera height", "40")
  verdict = tab.screen()
  driver.revisit(tab, 0)
  for _ in 0..2 { tab.click("Back") }
  expect tab.screen() == verdict
}

const logbook_link = "See what holds up in your logbook."

test "the report links to the logbook, and Back returns to that place in it" {
  tab = open_road(6)
  tab.click(logbook_link)
  expect tab.texts(css("h2")) == ["Your logbook"]
  tab.click("Back")
  expect tab.is_visible("Night 1, clocking off") and tab.is_focused(logbook_link)
}

test "a reload leaves the logbook, and so does starting over" {
  tab = open_road(1)
  driver.mark(tab, [30.0])
  tab.click("Logbook")
  tab.reload()
  expect status(tab) == "Mark where dash 1 of 4 ends."
  tab.click("Logbook")
  driver.start_over(tab)
  expect (whereabouts(tab), status(tab)) == ("Warm-up", "Mark where dash 1 of 4 begins.")
}

test "after another tab erases the logbook, Back leads to wherever that now stands" {
  set_time_limit(120s)
  (logbook, place, has_mark) = each(
    (old_log_of([]), "Warm-up", false),
    (log_of([50]), "Road 2 of 6 · Straight, lampposts", false),
    (log_of([50, 60]), "Road 3 of 6 · Hill, lampposts", true),
    (old_log_of([10, 20]), "Road 3 of 6 · Bend, lampposts", false),
    (log_of([50, 60, 70]), "Road 4 of 6 · Hill, unlit", false),
    (log_of([50, 60, 70, 80, 90, 100]), "Night 1, clocking off", false),
  )
  tab = driver.open_with_log([10, 20])
  driver.skip_frames(tab)
  driver.mark(tab, [30.0])
  if each(true, false) { tab.click("Logbook") } else { driver.revisit(tab, 1) }
  tab.store(:local, "logbook", logbook)
  driver.come_down(tab, "Back")
  expect tab.texts(css(".whereabouts, hgroup p")) == [place]
  expect (status(tab) == "Mark where dash 1 of 4 ends.") == has_mark
  expect tab.stored(:local, "logbook") == logbook
}

test "a road that another tab logs while she's away doesn't change where Back leads" {
  tab = driver.open_with_log([10, 20])
  driver.mark(tab, [30.0])
  driver.revisit(tab, 1)
  tab.store(:local, "logbook", log_of([10, 20, 30]))
  tab.click("Back")
  expect tab.count(css("button.lane")) == 3
  tab.click("Back")
  expect whereabouts(tab) == "Road 3 of 6 · Hill, lampposts"
  expect status(tab) == "Mark where dash 1 of 4 ends."
}

test "Escape retraces each step from a practice to the report, and then does nothing" {
  set_time_limit(120s)
  tab = open_road(6)
  for target in [logbook_link, driver.night_button(1), driver.strip(2)] { tab.click(target) }
  driver.come_down(tab, "Practice this road")
  driver.mark(tab, [30.0, 36.0])
  expect status(tab) == "Mark where dash 2 of 4 begins."
  tab.press("escape")
  expect whereabouts(tab) == "Night 1, road 3 · Hill, lampposts"
  tab.press("escape")
  expect tab.is_visible("Your logbook") and tab.is_focused(driver.strip(2))
  tab.press("escape")
  expect tab.is_visible("Night 1, clocking off") and tab.is_focused(logbook_link)
  report = tab.screen()
  tab.press("escape")
  expect tab.screen() == report and tab.is_focused(logbook_link)
}

test "starting over from an old road forgets the work that she had left" {
  set_time_limit(120s)
  tab = open_road(6)
  driver.come_down(tab, "Work another night")
  driver.mark(tab, stretched[..3])
  driver.revisit(tab, 0)
  driver.start_over(tab)
  expect (whereabouts(tab), status(tab)) == ("Warm-up", "Mark where dash 1 of 4 begins.")
  for _ in 0..2 {
    driver.mark(tab, stretched)
    driver.rise(tab)
    driver.drive_on(tab)
  }

  driver.mark(tab, [30.0])
  driver.revisit(tab, 0)
  for _ in 0..2 { tab.click("Back") }
  expect whereabouts(tab) == "Road 2 of 6 · Straight, lampposts"
  expect status(tab) == "Mark where dash 1 of 4 ends."
}
