import test_tabs { BrowserTab, TestColor, css }

import ../driver { log_scoring, night_button, open_game, open_logbook, strip, whereabouts }
import ../rules/evidence { three_nights }

with test_tabs

test "the nights are listed newest first, and each opens on its own strips" {
  tab = open_logbook(log_scoring(three_nights[..14]))
  expect tab.texts(css(".nights li"))
    == ["Night 3 2 of 6 roads", "Night 2 53 pts, ×1.2", "Night 1 50 pts, ×1.2"]
  tab.click(night_button(3))
  expect tab.texts(css(".lane"))
    == ["Evenly spaced", "Bend, unlit ×1.2 48 pts", "Straight, lampposts ×1.1 66 pts"]
  tab.click(night_button(3))
  expect tab.texts(css(".lane")) == []
}

test "a strip of a night in the old order opens the road that it was then" {
  tab = open_game(logbook: log_scoring(three_nights, old_nights: 1))
  driver.revisit(tab, 2)
  expect whereabouts(tab) == "Night 1, road 3 · Bend, lampposts"
  expect tab.value("Camera height") == "100" and tab.texts(css(".review dd")) == ["×1.3", "40/100"]
  tab.click("Back")
  expect tab.is_visible("Your logbook") and tab.is_focused(strip(2))
}

test "a strip in the report opens its road, and Back returns to the report" {
  tab = open_game(logbook: log_scoring(three_nights))
  tab.click(strip(16))
  expect whereabouts(tab) == "Night 3, road 5 · Straight, unlit"
  tab.click("Back")
  expect tab.is_visible("Night 3, clocking off") and tab.is_focused(strip(16))
}

// The verdict, and some pixels of the road from above and from the cab.
fn impression(tab: BrowserTab) -> (List<Text>, List<TestColor>) {
  var colors = List<TestColor>()
  for height in ["0", "100"] {
    tab.type("Camera height", height)
    for i in 0..20 {
      colors.push(tab.color_at(css("canvas"), 80.0 + 42.0 * F64(i), 277.0))
      colors.push(tab.color_at(css("canvas"), 480.0, 160.0 + 18.0 * F64(i)))
    }
  }

  (tab.texts(css(".review h2, .review p:not(.note), .review dd")), colors)
}

test "a road that she revisits looks as it did when she painted it" {
  set_time_limit(120s)

  // These are a lit bend in the old order, and an unlit hill in the new.
  (road, old_nights) = each((2, 1), (8, 1))
  tab = open_game(logbook: log_scoring(three_nights[..road], old_nights: old_nights))
  driver.mark(tab, driver.stretched)
  driver.rise(tab)
  painted = impression(tab)
  tab.reload()
  driver.revisit(tab, road)
  expect impression(tab) == painted
}
