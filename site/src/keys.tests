import test_tabs { css }
import ./driver { is_yellow_at, open_straight, status }

with test_tabs

test "the arrows aim and Space marks" {
  tab = open_straight()

  // The crew's paint ends 200 rows below the horizon. These marks are 180 and 150 below it.
  for key in ["shift+up", "shift+up", "up", "down", "space"] { tab.press(key) }
  for key in ["shift+up", "shift+up", "shift+up", "space"] { tab.press(key) }
  expect [19.5, 20.5, 23.5, 24.6].map(at => is_yellow_at(tab, at)) == [false, true, true, false]
  tab.press("ctrl+z")
  expect status(tab) == "Mark where dash 1 of 4 ends."
}

test "a held arrow keeps aiming and stops on the road, but a held Space marks once" {
  tab = open_straight()
  tab.key_down("up")
  for _ in 0..19 { tab.key_repeat("up") }
  tab.key_up("up")
  tab.key_down("space")
  tab.key_repeat("space")
  tab.key_up("space")
  expect status(tab) == "Mark where dash 1 of 4 ends."
  for _ in 0..20 { tab.press("shift+up") }
  tab.press("space")
  expect [19.5, 20.5, 60.0].map(at => is_yellow_at(tab, at)) == [false, true, true]
}

test "Space presses a button that has the focus, and keys in the help don't paint" {
  tab = open_straight()
  tab.press("up")
  tab.press_in("How to play", "space")
  expect tab.is_visible("Aim farther")
  tab.press("up")
  tab.click("Got it")
  expect not tab.is_visible("Aim farther") and status(tab) == "Mark where dash 1 of 4 begins."
}

test "the arrows don't aim at road that she has scrolled out of the window" {
  tab = open_straight()
  tab.resize(740, 340)
  tab.scroll_by(css("canvas"), 0.0, 1000.0)
  tab.hover(css(".readout"))
  for _ in 0..10 { tab.press("shift+up") }

  // She's aiming 100 rows below the horizon, which is 111 pixels down the stage.
  expect tab.bounding_box(css("canvas")).y + 211.0 > 0.0
}
