// Erasing the logbook takes a second, deliberate press.
import test_tabs { BrowserTab, css, wait }

import ./driver { log_of, logged_roads, open_on_phone, press_at }

with test_tabs

const hand_over = "Hand over to a friend"

fn three_nights() -> Text { log_of(List.filled(18, 0)) }

// Scrolls the report as near as it goes to having the button at this height.
fn scroll_hand_over_to(tab: BrowserTab, y: F64) {
  tab.scroll_by(css(".report"), 0.0, tab.bounding_box(hand_over).y - y)
}

test "tapping the right end of \"Hand over to a friend\" again and again erases nothing" {
  set_time_limit(120s)
  pause = each(200ms, 450ms, 800ms, 3s)
  tab = open_on_phone(390, 844, three_nights())
  scroll_hand_over_to(tab, 450.0)
  expect tab.bounding_box(hand_over).y.is_near(450.0, 1.0)
  for taps in 1..=4 {
    press_at(tab, 322.0, 472.0)
    if taps == 1 { expect tab.is_visible("Erase") }
    wait(pause)
    expect logged_roads(tab).size == 18
  }
}
