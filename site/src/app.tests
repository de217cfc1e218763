import test_tabs { css }

import ./driver { open_straight, x_at, y_at }

with test_tabs

test "the crew's dashes are drawn from 9 to 12 m, and from 15 to 18" {
  tab = open_straight()
  is_white = [8.8, 9.2, 11.8, 12.2, 14.8, 15.2, 17.8, 18.3].map(
    distance => tab.color_at(css("canvas"), x_at(distance), y_at(distance)).b > 200
  )
  expect is_white == [false, true, true, false, false, true, true, false]
}

test "the briefing says what to do, and clears the view at her first mark" {
  tab = driver.open_game()
  expect tab.is_visible("The crew painted two dashes. You paint four more.")
  expect tab.texts(css(".briefing p"))
    == ["Match their length and gaps, then see it from above. This warm-up doesn't count."]
  driver.mark(tab, [21.0])
  expect not tab.is_visible("The crew painted two dashes. You paint four more.")
}

test "every screen fits the smallest window" {
  tab = driver.open_with_log([0, 0, 0, 0, 0, 0, 0, 0, 0, 0, 0])
  tab.resize(320, 620)
  for _ in 0..8 {
    driver.mark_by_keys(tab, count: 1)
    expect not tab.overflows_horizontally(css("html, .visor, .dashboard"))
  }

  // The road is drawn above the bottom 236 pixels.
  driver.rise(tab)
  expect tab.bounding_box(css(".review")).y >= 620.0 - 236.0
  expect not tab.overflows_horizontally(css("html, .review"))
  tab.click("Clock off")
  expect not tab.overflows_horizontally(css("html, .report"))
}

test "marks keep their places on the road when the window is resized" {
  tab = open_straight()
  driver.mark(tab, driver.stretched[..7])

  // This window enlarges the picture by half, and puts the horizon at 328.
  tab.resize(1920, 1050)
  expect driver.is_yellow(tab.color_at(css("canvas"), 960.0 - 675.0 / 22.0, 328.0 + 5400.0 / 22.0))
  driver.drag(tab, 328.0 + 5400.0 / 72.0, 328.0 + 5400.0 / 72.0)
  driver.rise(tab)
  expect tab.texts(css(".review dd")) == ["×2.3", "38/100"]
}

test "on a hill she can mark above the horizon, but not above the crest" {
  // The fourth road's crest is 13 rows above the horizon.
  tab = driver.open_road(3)
  driver.drag(tab, 191.0 - 14.0, 191.0 - 14.0)
  expect driver.status(tab) == "You can't paint that far. Aim lower, on the road."
  driver.drag(tab, 191.0 - 5.0, 191.0 - 5.0)
  expect driver.status(tab) == "Mark where dash 1 of 4 ends."
}

test "nothing that she does at random breaks the page" {
  set_time_limit(120s)
  tab = driver.open_with_log([0, 0, 0, 0, 0])
  driver.mark(tab, driver.stretched)
  tab.run_random_steps(40)
}

test "the road that's called lit has lamps, and one that's called unlit doesn't" {
  // The first lamp is 1.6 m above the eye and 1.75 m to its right, beside the second dash.
  for (tab, distance, is_lit) in [
    (open_straight(), 15.0, false),
    (driver.open_with_log([0]), 14.65, true),
  ] {
    color = tab.color_at(css("canvas"), 500.0 + 1750.0 / distance, 191.0 - 1600.0 / distance)
    expect (color.r > 240) == is_lit
    expect tab.is_visible("The lampposts are evenly spaced, and may help.") == is_lit
  }
}
