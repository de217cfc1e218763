import test_tabs { BrowserTab, css }

import ./driver { is_teal, is_yellow, is_yellow_at, open_straight, stretched, y_at }

with test_tabs

fn reviewed_road() -> BrowserTab {
  tab = open_straight()
  driver.mark(tab, stretched)
  driver.rise(tab)
  tab
}

test "the verdict has the figures for her marks" {
  tab = reviewed_road()
  expect tab.texts(css(".review h2")) == ["Dash 4 is 12 m long, the size of a city bus."]
  expect tab.texts(css(".review p"))
    == ["You used 54 m of road for a 24 m job. To your eye, 10 m out there looked like 4.4 m."]
  expect tab.texts(css(".review dd")) == ["×2.3", "38/100"]
}

test "overhead, her dashes and the true ones are drawn to one scale" {
  tab = reviewed_road()

  // The 79 meters from behind the truck to her last mark fill 910 pixels, from 45 on.
  meter = 910.0 / 79.0
  for step in 18..75 {
    along = F64(step) + 0.5
    x = 45.0 + (along + 7.0) * meter
    is_hers = stretched.count(mark => mark < along) % 2 == 1
    is_true = step < 42 and (step - 18) / 3 % 2 == 1
    expect is_yellow(tab.color_at(css("canvas"), x, 277.0)) == is_hers
    expect is_teal(tab.color_at(css("canvas"), x, 277.0 + 1.7 * meter)) == is_true
  }
}

// A test can't read a canvas, but in any font these four lengths differ in how wide they're
// written.
test "overhead, each dash's length is lettered over its middle" {
  tab = open_straight()
  driver.mark(tab, [20.0, 24.0, 30.0, 37.5, 40.0, 50.0, 56.25, 72.0])
  driver.rise(tab)
  [four, seven_and_a_half, ten, nearly_sixteen] = [22.0, 33.75, 45.0, 64.125].map(along => {
    middle = 45.0 + (along + 7.0) * 910.0 / 79.0
    inked = List.filled_by(81, i => i - 40).filter(dx => [198.0, 204.0].any(y => {
      color = tab.color_at(css("canvas"), middle + F64(dx), y)
      color.r - color.b > 60
    }))

    [first, .., last] = inked else panic("nothing is lettered at {along} m")
    expect (first + last).abs() <= 6
    last - first
  }) else panic("there are four dashes")

  expect four + 5 < ten < seven_and_a_half < nearly_sixteen - 5
}

test "back in the cab she sees the true dashes, which were hidden, and can't move her own" {
  tab = open_straight()
  driver.mark(tab, stretched)
  expect not is_teal(tab.color_at(css("canvas"), 500.0 + 550.0 / 22.5, y_at(22.5)))
  driver.rise(tab)
  tab.type("Camera height", "0")
  expect is_teal(tab.color_at(css("canvas"), 500.0 + 550.0 / 22.5, y_at(22.5)))
  driver.drag(tab, y_at(24.0), y_at(21.0))
  tab.press("ctrl+z")
  expect is_yellow_at(tab, 23.0) and is_yellow_at(tab, 65.0)
}

test "she can't rise until every mark is down, or change one on the way up" {
  tab = open_straight()
  driver.mark(tab, stretched[..7])
  expect not tab.is_visible("Rise overhead")
  tab.press("r")
  driver.mark(tab, stretched[7..])
  expect tab.is_visible("Rise overhead")

  // This drag is still going on when she rises, so it doesn't count.
  driver.point_at(tab, y_at(72.0))
  tab.pointer_down()
  driver.point_at(tab, y_at(90.0))
  for key in ["r", "ctrl+z", "r"] { tab.press(key) }
  tab.pointer_up()
  driver.wait_to_rise()
  expect tab.texts(css(".review dd")) == ["×2.3", "38/100"]
}

test "reaching for Undo after her last mark doesn't send her overhead" {
  tab = open_straight()
  driver.mark(tab, stretched[..7])
  undo = tab.bounding_box("Undo")
  driver.mark(tab, stretched[7..])
  tab.point_at(css(".stage"), undo.x + undo.width / 2.0, undo.y + undo.height / 2.0)
  tab.pointer_down()
  tab.pointer_up()
  expect driver.logged_roads(tab).size == driver.straight_road
  expect driver.status(tab) == "Mark where dash 4 of 4 ends."
}

test "bunched marks get a stretch that can be read, and no verdict on her eye" {
  set_time_limit(120s)
  bunched = "Your marks were too bunched to judge your eye."
  (last, used, stretch, eye) = each(
    (386, "0.7 m", "×0.03", bunched),
    (343, "5.9 m", "×0.2", bunched),
    (342, "6.1 m", "×0.3", "To your eye, 10 m out there looked like 39.7 m."),
  )
  tab = driver.open_game()
  driver.click_rows(tab, [393, 392, 391, 390, 389, 388, 387, last])
  driver.rise(tab)
  expect tab.texts(css(".verdict p")) == ["You used {used} of road for a 24 m job. {eye}"]
  expect tab.texts(css(".review dd"))[0] == stretch
  if last == 386 { expect tab.texts(css(".review dd"))[1] == "16/100" }
}

test "a stroke into the sky keeps its first mark, and the warm-up is judged with it" {
  tab = driver.open_game()
  driver.drag(tab, 371.0, 150.0)
  expect driver.status(tab) == "You can't paint that far. Aim lower, on the road."
  driver.click_rows(tab, [341, 311, 291, 271, 263, 251, 218])
  driver.rise(tab)
  expect tab.texts(css(".verdict > *")) == [
    "Dash 4 is 73.4 m long, the size of a jumbo jet.",
    "You used 115.6 m of road for a 24 m job. To your eye, 10 m out there looked like 2.1 m.",
  ]
  expect tab.texts(css(".review dd")) == ["×4.8", "37/100"]
}

test "the example in README.md has the verdict that's shown there, in any window" {
  tab = driver.open_game()
  (width, height) = each((320, 620), (1920, 1050))
  tab.resize(width, height)
  driver.mark_by_keys(tab)
  tab.press("r")
  driver.wait_to_rise()
  expect tab.texts(css(".verdict > *")) == [
    "Dash 4 is 26.6 m long, the size of a tennis court.",
    "You used 66 m of road for a 24 m job. To your eye, 10 m out there looked like 3.6 m.",
  ]
}
