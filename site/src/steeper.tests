// Practice on a steeper hill. A click is given by its y, in a window of 1000 by 700.
import test_tabs { BrowserTab, css }

import ./driver { click_rows, come_down, log_of, open_game, status, stored, whereabouts }
import ./rules/score { late_by }

with test_tabs

// These score 99 on the first night's lit hill.
const good_clicks = [357, 333, 314, 298, 283, 271, 260, 250]

fn paint(tab: BrowserTab, clicks: [Int]) {
  click_rows(tab, clicks)
  driver.rise(tab)
}

fn note(tab: BrowserTab) -> Text { tab.texts(css(".note")).join("") }
fn buttons(tab: BrowserTab) -> List<Text> { tab.texts(css(".review button")) }

// She paints the logbook's next road by these clicks, and then the rest of its night is filled in.
fn open_after_painting(logbook: Str, clicks: [Int], old_nights: Size = 0) -> BrowserTab {
  tab = open_game(logbook: logbook)
  driver.skip_frames(tab)
  paint(tab, clicks)
  expect buttons(tab) == ["Next road"]
  roads = driver.logged_roads(tab)
  rest = List.filled(6 - roads.size % 6, late_by(0))
  tab.store(:local, "logbook", driver.log_of_roads(roads + rest, old_nights: old_nights))
  tab.reload()
  tab
}

fn open_after_first_night() -> BrowserTab { open_after_painting(log_of([0, 0]), good_clicks) }

// The colors down the middle of the picture, from the sky above any hill to the road below it.
fn skyline(tab: BrowserTab) -> List<test_tabs.TestColor> {
  List.filled_by(30, i => tab.color_at(css("canvas"), 505.0, 125.0 + 2.0 * F64(i)))
}

fn shows_her_paint(tab: BrowserTab) -> Bool {
  driver.is_yellow(tab.color_at(css("canvas"), 480.0, 345.0))
}

test "the same clicks fall shorter on each steeper hill, and Try again keeps it" {
  set_time_limit(120s)
  tab = open_after_first_night()
  driver.practice(tab, 2)
  click_rows(tab, good_clicks)
  expect shows_her_paint(tab)
  driver.rise(tab)
  expect note(tab) == "Practice: 99, against 99 when it counted."
  expect buttons(tab) == ["Back", "Try again", "Steeper"]

  come_down(tab, "Steeper")
  expect whereabouts(tab) == "Practice · Steeper hill, lampposts"
  expect status(tab) == "Mark where dash 1 of 4 begins." and tab.is_disabled("Undo")
  expect not shows_her_paint(tab)
  paint(tab, good_clicks)
  expect tab.has_text(css(".verdict"), "You used 22.3 m of road for a 24 m job.")
  expect tab.texts(css(".review dd")) == ["×0.9", "92/100"]
  expect note(tab) == "Practice: 92 with the top at 95 m, against 99 when it counted."

  come_down(tab, "Steeper")
  paint(tab, good_clicks)
  expect tab.has_text(css(".verdict"), "You used 20.3 m of road for a 24 m job.")
  expect tab.texts(css(".review dd")) == ["×0.8", "82/100"]
  expect note(tab) == "Practice: 82 with the top at 85 m, against 99 when it counted."

  come_down(tab, "Try again")
  paint(tab, [355, 329, 308, 290, 274, 260, 247, 236])
  expect note(tab) == "Practice: 100 with the top at 85 m, against 99 when it counted."
}

test "Back shows the hill as it counted, and practice from there begins on that hill" {
  set_time_limit(120s)
  tab = open_after_first_night()
  before = stored(tab)
  driver.revisit(tab, 2)
  tab.type("Camera height", "0")
  original = skyline(tab)
  come_down(tab, "Practice this road")
  driver.steepen(tab, 2)
  expect skyline(tab) != original
  if each(true, false) { paint(tab, good_clicks) }

  tab.click("Back")
  expect whereabouts(tab) == "Night 1, road 3 · Hill, lampposts"
  expect tab.texts(css(".review dd")) == ["×1.0", "99/100"]
  expect buttons(tab) == ["Back", "Practice this road"]
  tab.type("Camera height", "0")
  expect skyline(tab) == original

  come_down(tab, "Practice this road")
  expect whereabouts(tab) == "Practice · Hill, lampposts"
  paint(tab, good_clicks)
  expect note(tab) == "Practice: 99, against 99 when it counted."
  expect stored(tab) == before
}

test "the highest hill keeps its steepness through the logbook, and stops at 65 m" {
  set_time_limit(120s)
  clicks = [356, 331, 310, 292, 276, 262, 249, 238]
  tab = open_after_painting(log_of(List.filled(14, 0)), clicks)
  driver.practice(tab, 14)
  paint(tab, clicks)
  for (points, summit) in [(89, 95), (78, 85), (64, 75)] {
    come_down(tab, "Steeper")
    paint(tab, clicks)
    expect note(tab)
      == "Practice: {points} with the top at {summit} m, against 100 when it counted."
  }

  come_down(tab, "Try again")
  click_rows(tab, [350, 320, 293])
  for label in ["Logbook", "Back"] { tab.click(label) }
  expect status(tab) == "Mark where dash 2 of 4 ends."
  paint(tab, [270, 249, 230, 213, 198])
  expect note(tab) == "Practice: 100 with the top at 75 m, against 100 when it counted."

  come_down(tab, "Steeper")
  paint(tab, clicks)
  expect note(tab).contains(" with the top at 65 m, ")
  expect tab.is_disabled("Steeper") and tab.is_focused("Try again")
}

test "a hill in the old order gets steeper too" {
  set_time_limit(120s)
  clicks = [358, 334, 314, 298, 284, 271, 261, 251]
  tab = open_after_painting(driver.old_log_of([0, 0, 0, 0]), clicks, old_nights: 1)
  driver.practice(tab, 4)
  driver.steepen(tab, 1)
  expect whereabouts(tab) == "Practice · Steeper hill, unlit"
  paint(tab, clicks)
  expect note(tab) == "Practice: 92 with the top at 95 m, against 99 when it counted."
}

test "a bend or a straight can't be made steeper" {
  set_time_limit(120s)
  tab = driver.open_road(6)
  driver.skip_frames(tab)
  driver.practice(tab, each(0, 1))
  paint(tab, good_clicks)
  expect buttons(tab) == ["Back", "Try again"]
}

test "a steeper hill leaves her unfinished road alone, and the next night's hills as they were" {
  set_time_limit(120s)
  tab = open_after_first_night()
  come_down(tab, "Work another night")
  driver.mark(tab, [30.0, 36.0])
  before = stored(tab)
  driver.practice(tab, 2)
  driver.steepen(tab, 1)
  click_rows(tab, good_clicks[..5])
  expect stored(tab) == before
  if each(true, false) {
    tab.reload()
  } else {
    for _ in 0..3 { tab.click("Back") }
  }

  expect whereabouts(tab) == "Road 1 of 6 · Bend, lampposts"
  expect status(tab) == "Mark where dash 2 of 4 begins." and stored(tab) == before
  paint(tab, good_clicks[4..] + [240, 230])
  driver.drive_on(tab)
  paint(tab, good_clicks)
  driver.drive_on(tab)

  // With its top at 105 m, this hill's last row is at 165. At 95 m that would be 163.
  expect whereabouts(tab) == "Road 3 of 6 · Hill, unlit"
  click_rows(tab, good_clicks[..7] + [164])
  expect status(tab) == "You can't paint that far. Aim lower, on the road."
  paint(tab, [165])
  expect driver.logged_roads(tab).size == 9
}

test "when another tab starts over, a steeper hill isn't logged, and Back leads to the usual one" {
  set_time_limit(120s)
  tab = open_after_first_night()
  driver.practice(tab, 2)
  driver.steepen(tab, 1)
  tab.store(:local, "logbook", log_of([10, 20]))
  paint(tab, good_clicks)
  expect tab.stored(:local, "logbook") == log_of([10, 20])
  come_down(tab, "Back")
  expect whereabouts(tab) == "Road 3 of 6 · Hill, lampposts"
  paint(tab, good_clicks)
  expect tab.texts(css(".review dd")) == ["×1.0", "99/100"]
}

test "the keys reach Steeper, and can paint as soon as she's down" {
  set_time_limit(120s)
  tab = driver.open_steeper(2, 0)
  driver.mark_by_keys(tab)
  tab.press("r")
  driver.wait_to_rise()
  tab.press("tab")
  expect tab.is_focused("Steeper")
  tab.press(each("enter", "space"))
  driver.wait_to_come_down()
  expect whereabouts(tab) == "Practice · Steeper hill, lampposts"
  driver.mark_by_keys(tab, count: 1, rows: 1)
  expect status(tab) == "Mark where dash 1 of 4 ends."
  tab.press("escape")
  expect whereabouts(tab) == "Night 1, road 3 · Hill, lampposts"
}

test "a finger does it all on a phone that's 320 pixels wide" {
  set_time_limit(120s)
  tab = driver.open_on_phone(320, 620, log_of(List.filled(6, 0)))
  tab.tap(driver.strip(2))
  for button in ["Practice this road", "Steeper"] {
    tab.tap(button)
    driver.wait_to_come_down()

    // The horizon is 80 pixels higher here.
    for y in good_clicks {
      tab.finger_down(css("canvas"), 40.0, F64(y - 80))
      tab.finger_up()
    }

    tab.tap("Rise overhead")
    driver.wait_to_rise()
  }

  expect note(tab) == "Practice: 92 with the top at 95 m, against 100 when it counted."
  expect tab.bounding_box(css(".review")).y >= 620.0 - 236.0
}
