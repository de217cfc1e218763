import test_tabs { BrowserTab, css, open_blank_tab, wait }

import ../driver { log_scoring, night_button, strip, whereabouts }

with test_tabs

fn open_200_nights(width: Int, height: Int) -> BrowserTab {
  tab = open_blank_tab()
  tab.add_touch_screen()
  tab.store(:local, "logbook", log_scoring(List.filled_by(1200, road => 30 + road * 7 % 60)))
  tab.resize(width, height)
  tab.set_frame_rate(2)
  tab.visit("/")
  tab
}

fn is_in_window(tab: BrowserTab, target: Str, height: Int) -> Bool {
  box = tab.bounding_box(target)
  0.0 <= box.y and box.y + box.height <= F64(height)
}

test "on a phone, a finger reaches the oldest of 200 nights, and Back is always in view" {
  set_time_limit(120s)
  (width, height) = each((320, 620), (740, 340))
  tab = open_200_nights(width, height)
  tab.tap("Logbook")
  expect tab.texts(css(".pool")) == ["200 nights are pooled."] and tab.count(css(".night")) == 200
  tab.tap("Hills 400 roads")
  for _ in 0..2 { tab.scroll_by(css(".logbook"), 0.0, 20_000.0) }
  expect is_in_window(tab, night_button(1), height) and is_in_window(tab, "Back", height)
  tab.tap(night_button(1))
  expect not tab.overflows_horizontally(css("html, .logbook, [role=tablist], .chart li"))
  tab.tap(strip(5))
  expect whereabouts(tab) == "Night 1, road 6 · Bend, lampposts"
  tab.tap("Back")
  expect is_in_window(tab, strip(5), height) and is_in_window(tab, "Back", height)
  expect tab.texts(css("[aria-selected=true]")) == ["Hills 400 roads"]
}

fn tab_to(tab: BrowserTab, target: Str, key: Str = "tab") {
  for _ in 0..12 {
    if tab.is_focused(target) { return }
    tab.press(key)
  }

  panic("{key} doesn't reach {target}")
}

test "the keys alone take her to a road, through practice and back" {
  set_time_limit(120s)
  tab = open_200_nights(1000, 700)
  tab_to(tab, "Logbook", key: "shift+tab")
  tab.press("enter")
  for target in [css(".night", showing: "Night 199"), strip(1189), "Practice this road"] {
    tab_to(tab, target)
    tab.press("enter")
  }

  wait(3s)
  for _ in 0..8 {
    for key in ["shift+up", "space"] { tab.press(key) }
  }

  tab.press("r")
  wait(4s)
  expect whereabouts(tab) == "Practice · Straight, lampposts" and tab.is_focused("Try again")
  for _ in 0..2 { tab.press("escape") }
  expect tab.is_focused(strip(1189))
  tab.press("escape")
  expect tab.is_visible("Night 200, clocking off")
}
