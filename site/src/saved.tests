import test_tabs { css }

import ./driver { log_of, logged_roads, old_log_of, open_game, open_road, stretched, whereabouts }

with test_tabs

test "a road counts as soon as she rises, so a reload is no second try" {
  tab = open_road(0)
  driver.mark(tab, stretched)
  tab.click("Rise overhead")
  tab.reload()
  expect whereabouts(tab) == "Road 2 of 6 · Straight, lampposts"
  expect logged_roads(tab) == [driver.stretched_first_road]
}

test "a road that two tabs paint is logged once, and the second is told so" {
  set_time_limit(120s)
  (first, second) = (open_road(0), open_road(0))
  driver.mark(first, stretched)
  driver.mark(second, [21.0, 24.0, 27.0, 30.0, 33.0, 36.0, 39.0, 42.0])
  driver.rise(first)
  driver.rise(second)
  expect not driver.is_told_it_doesnt_count(first) and driver.is_told_it_doesnt_count(second)
  for tab in [first, second] {
    driver.drive_on(tab)
    expect whereabouts(tab) == "Road 2 of 6 · Straight, lampposts"
  }

  expect logged_roads(second) == [driver.stretched_first_road]
}

test "a warm-up never counts, so no tab is told that another has spoiled it" {
  set_time_limit(120s)
  (first, second) = (open_game(), open_game())
  for tab in [first, second] {
    driver.mark(tab, stretched)
    driver.rise(tab)
    expect not driver.is_told_it_doesnt_count(tab)
    driver.drive_on(tab)
    expect whereabouts(tab) == "Road 1 of 6 · Bend, unlit"
  }
}

test "a try from before another tab started over leaves that tab's road alone" {
  set_time_limit(120s)
  stale = driver.open_with_log([0, 0, 0])
  driver.mark(stale, stretched)
  fresh = open_game()
  driver.start_over(fresh)
  driver.mark(fresh, stretched)
  driver.rise(fresh)
  driver.drive_on(fresh)
  driver.mark(fresh, stretched)
  driver.rise(fresh)
  driver.rise(stale)
  expect driver.is_told_it_doesnt_count(stale)
  expect logged_roads(stale) == [driver.stretched_first_road]
  driver.drive_on(stale)
  expect whereabouts(stale) == "Road 2 of 6 · Straight, lampposts"
}

test "she can play on when nothing can be saved" {
  set_time_limit(120s)
  tab = open_game()
  tab.set_storage_full(true)
  for _ in 0..3 {
    driver.mark(tab, stretched)
    driver.rise(tab)
    expect not driver.is_told_it_doesnt_count(tab)
    driver.drive_on(tab)
  }

  expect whereabouts(tab) == "Road 3 of 6 · Hill, lampposts"
}

test "an old logbook opens on the warm-up only if it has no road" {
  (count, name) = each((0, "Warm-up"), (1, "Road 2 of 6 · Straight, lampposts"))
  expect whereabouts(open_game(logbook: driver.old_log_of(List.filled(count, 0)))) == name
}

test "a logbook with marks out of order is set aside" {
  tab = open_game()
  tab.store(:local, "logbook", `{"roads":[[600,200,1200,1800,2700,3200,4200,5400]]}`)
  tab.reload()
  expect whereabouts(tab) == "Warm-up"
}

test "whatever another tab did to the logbook, its roads stay, and her try is logged or she's told" {
  set_time_limit(120s)

  // She's on the third road, which is a hill. In the old order it's a bend.
  (text, is_logged, next) = each(
    (old_log_of([]), false, "Warm-up"),
    (log_of([10]), false, "Road 2 of 6 · Straight, lampposts"),
    (log_of([10, 20]), true, "Road 4 of 6 · Hill, unlit"),
    (old_log_of([10, 20]), false, "Road 3 of 6 · Bend, lampposts"),
    (log_of([10, 20, 30]), false, "Road 4 of 6 · Hill, unlit"),
    (log_of([10, 20, 30, 40, 50, 60]), false, "Night 1, clocking off"),
  )
  tab = open_road(2)
  driver.skip_frames(tab)
  driver.mark(tab, stretched)

  // The news of the other tab's write may not have reached this one yet.
  tab.store(:local, "logbook", text, is_heard: each(true, false))
  before = logged_roads(tab)
  driver.rise(tab)
  expect driver.is_told_it_doesnt_count(tab) == not is_logged
  driver.come_down(tab, css(".review button"))
  expect tab.texts(css(".whereabouts, hgroup p")) == [next]
  expect logged_roads(tab).size == before.size + if is_logged { 1 } else { 0 }
  expect logged_roads(tab)[..before.size] == before
}

const lost_notice = "Your saved logbook couldn't be read, so this is a new one."

fn cut_short() -> Text {
  whole = log_of(List.filled(18, 0))
  whole.first_bytes(whole.size - 9)
}

test "she's told that her logbook couldn't be read until she rises, and its text is kept" {
  set_time_limit(120s)
  tab = open_game(logbook: cut_short())
  expect whereabouts(tab) == "Warm-up" and tab.is_visible(lost_notice)
  tab.reload()
  expect whereabouts(tab) == "Warm-up" and tab.is_visible(lost_notice)
  driver.mark(tab, stretched)
  tab.reload()
  expect tab.is_visible(lost_notice)

  tab.click("Rise overhead")
  expect not tab.is_visible(lost_notice)
  driver.wait_to_rise()
  driver.drive_on(tab)
  expect whereabouts(tab) == "Road 1 of 6 · Bend, unlit" and not tab.is_visible(lost_notice)
  tab.reload()
  expect whereabouts(tab) == "Road 1 of 6 · Bend, unlit" and not tab.is_visible(lost_notice)
  expect tab.stored(:local, "logbook.unread") == cut_short()
}

test "a new player isn't told that, and nor is one who has just erased her logbook" {
  expect not open_game().is_visible(lost_notice)
  tab = open_road(18)
  tab.store(:local, "logbook.unread", cut_short())
  tab.click("Hand over to a friend")
  driver.come_down(tab, "Erase")
  expect whereabouts(tab) == "Warm-up" and not tab.is_visible(lost_notice)
  tab.reload()
  expect not tab.is_visible(lost_notice)
}

test "however the saved text is damaged, the page opens with all of her roads or tells her" {
  set_time_limit(120s)
  whole = log_of(List.filled(7, 0))
  var texts = List.filled_by(12, i => Text(whole.first_bytes((whole.size - 1) * i / 11)))
  for (part, damage) in [
    ("300,600", "600,300"), ("300,", ""), ("300", "-300"), ("300", "null"), ("[[", "["),
    ("true", "1"), (":0", ":-1"), ("\"roads\"", "roads"), (whole[..], "null"), (whole[..], "[]"),
    (",", ", "),
  ] {
    texts.push(whole.replace(part, damage))
  }

  tab = open_game()
  for text in texts {
    tab.store(:local, "logbook", text)
    tab.reload()
    has_roads = whereabouts(tab).starts_with("Road 2 of 6")
    expect (text, tab.is_visible(lost_notice)) == (text, not has_roads)
  }

  // The last one only has more spaces.
  expect not tab.is_visible(lost_notice)
}

test "if the text is damaged while the page is open, she loses no road, and isn't told that she has" {
  set_time_limit(120s)
  tab = open_road(2)
  driver.skip_frames(tab)
  driver.mark(tab, stretched)
  tab.store(:local, "logbook", cut_short(), is_heard: each(true, false))
  expect not tab.is_visible(lost_notice)
  driver.rise(tab)
  expect logged_roads(tab).size == 3 and not tab.is_visible(lost_notice)
  expect tab.stored(:local, "logbook.unread") == cut_short()
}

test "when storage is full, the notice still goes as she rises, and the text isn't lost" {
  tab = open_game(logbook: cut_short())
  tab.set_storage_full(true)
  driver.mark(tab, stretched)
  expect tab.is_visible(lost_notice)
  tab.click("Rise overhead")
  expect not tab.is_visible(lost_notice)
  expect ["logbook", "logbook.unread"].any(key => tab.stored(:local, key) == cut_short())
}
