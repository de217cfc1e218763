import test_tabs { css }

import ./driver { open_game, x_at, y_at }

with test_tabs

test "the crew's dashes are drawn from 9 to 12 m, and from 15 to 18" {
  tab = open_game()
  is_white = [8.8, 9.2, 11.8, 12.2, 14.8, 15.2, 17.8, 18.3].map(
    distance => tab.color_at(css("canvas"), x_at(distance), y_at(distance)).b > 200
  )
  expect is_white == [false, true, true, false, false, true, true, false]
}

test "the briefing says what to do, and clears the view at her first mark" {
  tab = open_game()
  expect tab.is_visible("The crew painted two dashes. You paint four more.")
  driver.mark(tab, [21.0])
  expect not tab.is_visible("The crew painted two dashes. You paint four more.")
}
