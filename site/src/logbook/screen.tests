import test_tabs { BrowserTab, css }

import ../driver { is_in_window, log_scoring, night_button, open_on_phone, strip, whereabouts }

with test_tabs

fn log_of_200_nights() -> Text {
  log_scoring(List.filled_by(1200, road => 30 + road * 7 % 60))
}

test "on a phone, a finger reaches the oldest of 200 nights, and Back is always in view" {
  set_time_limit(120s)
  (width, height) = each((320, 620), (740, 340))
  tab = open_on_phone(width, height, log_of_200_nights())
  tab.tap("Logbook")
  expect tab.texts(css(".pool")) == ["200 nights are pooled."] and tab.count(css(".night")) == 200
  tab.tap("Hills 400 roads")
  for _ in 0..2 { tab.scroll_by(css(".logbook"), 0.0, 20_000.0) }
  expect [night_button(1), "Back"].all(it => is_in_window(tab.bounding_box(it), height))
  tab.tap(night_button(1))
  expect not tab.overflows_horizontally(css("html, .logbook, [role=tablist], .chart li"))
  tab.tap(strip(5))
  expect whereabouts(tab) == "Night 1, road 6 · Bend, lampposts"
  tab.tap("Back")
  expect [strip(5), "Back"].all(it => is_in_window(tab.bounding_box(it), height))
  expect tab.texts(css("[aria-selected=true]")) == ["Hills 400 roads"]
}

fn tab_to(tab: BrowserTab, target: Str, key: Str = "tab") {
  for _ in 0..12 {
    if tab.is_focused(target) { return }
    tab.press(key)
  }

  panic("{key} doesn't reach {target}")
}

test "the keys alone take her to a road, through practice and back" {
  set_time_limit(120s)
  tab = open_on_phone(1000, 700, log_of_200_nights())
  tab_to(tab, "Logbook", key: "shift+tab")
  tab.press("enter")
  for target in [css(".night", showing: "Night 199"), strip(1189), "Practice this road"] {
    tab_to(tab, target)
    tab.press("enter")
  }

  driver.wait_to_come_down()
  driver.mark_by_keys(tab, rows: 10)
  tab.press("r")
  driver.wait_to_rise()
  expect whereabouts(tab) == "Practice · Straight, lampposts" and tab.is_focused("Try again")
  for _ in 0..2 { tab.press("escape") }
  expect tab.is_focused(strip(1189))
  tab.press("escape")
  expect tab.is_visible("Night 200, clocking off")
}
