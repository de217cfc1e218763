import test_tabs { css, wait }

import ./driver { log_of, logged_roads, old_log_of }

with test_tabs

test "whatever another tab did to the logbook, its roads stay, and her try is logged or she's told" {
  set_time_limit(120s)

  // She's on the third road, which is a hill. In the old order it's a bend.
  (text, is_logged, next) = each(
    (old_log_of([]), false, "Warm-up"),
    (log_of([10]), false, "Road 2 of 6 · Straight, lampposts"),
    (log_of([10, 20]), true, "Road 4 of 6 · Hill, unlit"),
    (old_log_of([10, 20]), false, "Road 3 of 6 · Bend, lampposts"),
    (log_of([10, 20, 30]), false, "Road 4 of 6 · Hill, unlit"),
    (log_of([10, 20, 30, 40, 50, 60]), false, "Night 1, clocking off"),
  )
  tab = driver.open_road(2)
  tab.set_frame_rate(2)
  driver.mark(tab, driver.stretched)

  // The news of the other tab's write may not have reached this one yet.
  tab.store(:local, "logbook", text, is_heard: each(true, false))
  before = logged_roads(tab)
  driver.rise(tab)
  expect driver.is_told_it_doesnt_count(tab) == not is_logged
  tab.click(css(".review button"))
  wait(3s)
  expect tab.texts(css(".whereabouts, hgroup p")) == [next]
  expect logged_roads(tab).size == before.size + if is_logged { 1 } else { 0 }
  expect logged_roads(tab)[..before.size] == before
}
