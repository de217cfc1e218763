import random
import test_tabs { BoundingBox, BrowserTab, css, wait }

import ./driver { log_of, logged_roads, open_on_phone, press_at, status, whereabouts }

with test_tabs

const hand_over = "Hand over to a friend"

test "starting over asks first, and then erases the logbook" {
  tab = driver.open_with_log([0, 0, 0, 0, 0, 0])
  tab.click(hand_over)
  tab.click("Cancel")
  expect tab.is_visible("Night 1, clocking off")
  tab.click(hand_over)
  driver.come_down(tab, "Erase")
  tab.reload()
  expect whereabouts(tab) == "Warm-up"
}

test "starting over in the middle of a rise ends in the cab" {
  tab = driver.open_game()
  driver.mark(tab, driver.stretched)
  tab.click("Rise overhead")
  driver.agree_to_start_over(tab)
  wait(5s)
  expect whereabouts(tab) == "Warm-up"
  expect status(tab) == "Mark where dash 1 of 4 begins."
}

test "Space can't mark on the way down, though she was aiming when she started over" {
  tab = driver.open_with_log([0])
  tab.press("shift+up")
  driver.agree_to_start_over(tab)
  tab.press_in(css("canvas"), "space")
  driver.wait_to_come_down()
  expect status(tab) == "Mark where dash 1 of 4 begins."
}

fn three_nights() -> Text { log_of(List.filled(18, 0)) }

// Scrolls the report as near as it goes to having the button at this height.
fn scroll_hand_over_to(tab: BrowserTab, y: F64) {
  tab.scroll_by(css(".report"), 0.0, tab.bounding_box(hand_over).y - y)
}

test "tapping the right end of \"Hand over to a friend\" again and again erases nothing" {
  set_time_limit(120s)
  pause = each(200ms, 450ms, 800ms, 3s)
  tab = open_on_phone(390, 844, three_nights())
  scroll_hand_over_to(tab, 450.0)
  expect tab.bounding_box(hand_over).y.is_near(450.0, 1.0)
  for taps in 1..=4 {
    press_at(tab, 322.0, 472.0)
    if taps == 1 { expect tab.is_visible("Erase") }
    wait(pause)
    expect logged_roads(tab).size == 18
  }
}

// Presses one spot on a button that asks to erase, and leaves the question declined. A finger is
// never quite still, so "Erase" also has to keep 20 pixels away.
fn expect_safe_spot(tab: BrowserTab, x: F64, y: F64, is_finger: Bool) {
  press_at(tab, x, y, is_finger: is_finger)
  around = BoundingBox { x: x - 20.0, y: y - 20.0, width: 40.0, height: 40.0 }
  expect (x, y, tab.bounding_box("Erase").overlaps(around)) == (x, y, false)
  wait(1s)
  press_at(tab, x, y, is_finger: is_finger)
  expect logged_roads(tab).size == 18
  if tab.is_visible("Erase") { tab.press("escape") }
  wait(1s)
}

// Each end of a button and a place between them, at any height.
fn spots_on(button: BoundingBox, edit rng: random.Rng) -> List<(F64, F64)> {
  [0.03, 0.1 + 0.8 * rng.float(), 0.97].map(
    share => (button.x + share * button.width, button.y + (0.1 + 0.8 * rng.float()) * button.height)
  )
}

test "wherever she presses to hand over or start over, \"Erase\" opens somewhere else" {
  set_time_limit(120s)
  (width, height, is_finger) = each(
    (390, 844, true),
    (320, 620, true),
    (844, 390, true),
    (560, 620, false),
    (1000, 700, false),
  )
  tab = if is_finger {
    open_on_phone(width, height, three_nights())
  } else {
    driver.open_game(logbook: three_nights())
  }

  tab.resize(width, height)
  var rng = random.new(width)
  for y in 50..height - 50 by 60 {
    scroll_hand_over_to(tab, F64(y))
    button = tab.bounding_box(hand_over)
    if button.y + button.height > F64(height) { continue }
    for spot in spots_on(button, edit rng) { expect_safe_spot(tab, spot.0, spot.1, is_finger) }
  }

  for i in 0..3 {
    tab.click("How to play")
    tab.hover("Start over")
    wait(1s)
    spot = spots_on(tab.bounding_box("Start over"), edit rng)[i]
    expect_safe_spot(tab, spot.0, spot.1, is_finger)
  }
}

test "she can still erase on purpose, by touch, mouse or keys" {
  set_time_limit(120s)
  way = each("touch", "mouse", "keys")
  tab = open_on_phone(390, 844, three_nights())
  for label in each([hand_over][..], ["How to play", "Start over"][..]) + ["Erase"] {
    match way {
      "touch" => tab.tap(label)
      "mouse" => tab.click(label)
      _ if label == "Erase" => for key in ["tab", "enter"] { tab.press(key) }
      else => tab.press_in(label, "enter")
    }
  }

  driver.wait_to_come_down()
  expect logged_roads(tab) == [] and whereabouts(tab) == "Warm-up"
}

fn is_erase_left_of_cancel(tab: BrowserTab) -> Bool {
  tab.bounding_box("Erase").x < tab.bounding_box("Cancel").x
}

test "\"Erase\" is on the left after a click on the right, and on the right again after Enter" {
  tab = driver.open_road(6)
  tab.resize(390, 844)
  scroll_hand_over_to(tab, 450.0)
  button = tab.bounding_box(hand_over)
  expect button.x + button.width - 10.0 > 195.0
  press_at(tab, button.x + button.width - 10.0, button.y + 20.0, is_finger: false)
  expect is_erase_left_of_cancel(tab)
  tab.press("escape")
  expect tab.is_focused(hand_over)
  tab.press("enter")
  expect not is_erase_left_of_cancel(tab) and tab.is_focused("Cancel")
  tab.press("enter")
  expect not tab.is_visible("Erase") and logged_roads(tab).size == 6
}
