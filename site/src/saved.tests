import test_tabs { css }

import ./driver { logged_roads, roads_of }

with test_tabs

test "whatever another tab has made of the logbook, rising keeps every road that's in it" {
  set_time_limit(120s)

  // She's on the third road, and the news of the other tab's write may not have reached her yet.
  (count, is_heard) = (each(1, 2, 3, 6), each(true, false))
  tab = driver.open_with_log([0, 0])
  tab.set_frame_rate(2)
  driver.mark(tab, driver.stretched)
  misses = List.filled_by(count, i => 10 * i + 10)
  tab.store(:local, "logbook", driver.log_of(misses), is_heard: is_heard)
  driver.rise(tab)
  tab.click(css(".review button"))
  tab.reload()
  expect logged_roads(tab).size == if count == 2 { 3 } else { count }
  expect logged_roads(tab)[..count] == roads_of(misses)
}
