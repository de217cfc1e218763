import test_tabs { css, wait }

import ../driver { open_game, open_with_log, whereabouts }

with test_tabs

// These score 60, 90, 40, 0, 70 and 81.
const misses = [400, 100, 600, 2400, 300, 190]

test "a night visits six kinds of road, and ends in its report" {
  set_time_limit(120s)
  tab = open_game()
  tab.set_frame_rate(2)
  var visited = List<Text>()
  for road in 0..6 {
    visited.push(whereabouts(tab))
    driver.mark(tab, driver.stretched)
    driver.rise(tab)
    if road < 5 { driver.drive_on(tab) }
  }

  expect visited == [
    "Road 1 of 6 · Straight, unlit",
    "Road 2 of 6 · Straight, lampposts",
    "Road 3 of 6 · Bend, lampposts",
    "Road 4 of 6 · Bend, unlit",
    "Road 5 of 6 · Hill, unlit",
    "Road 6 of 6 · Hill, lampposts",
  ]
  tab.click("Clock off")
  expect tab.texts(css(".report li"))[1] == "Straight, unlit ×2.3 38 pts"
  tab.click("Work another night")
  wait(3s)
  expect whereabouts(tab) == "Road 1 of 6 · Straight, lampposts"
}

test "the report has each road's figures, and the night's" {
  tab = open_with_log(misses)
  expect tab.texts(css(".report hgroup"))
    == ["Night 1, clocking off To your eye, 10 m out there looked like 7.8 m."]
  expect tab.texts(css(".report dd")) == ["×1.3", "57/100"]
  expect tab.texts(css(".report li")) == [
    "Evenly spaced",
    "Straight, unlit ×1.2 60 pts",
    "Straight, lampposts ×1.0 90 pts",
    "Bend, lampposts ×1.3 40 pts",
    "Bend, unlit ×2.0 0 pts",
    "Hill, unlit ×1.1 70 pts",
    "Hill, lampposts ×1.1 81 pts",
  ]
}

test "a night of roads that are too long and too short isn't called a good eye" {
  tab = open_with_log([290, -290, 290, -290, 290, -290])
  expect tab.texts(css(".report dd")) == ["×1.0", "71/100"]
  expect tab.texts(css(".report h2")) == ["Overall, your errors canceled out."]
  expect open_with_log([50, -50, 50, -50, 50, -50]).texts(css(".report h2"))
    == ["You saw the distance as it is."]
}

test "the strips share one scale" {
  tab = open_with_log(misses)
  strip = tab.bounding_boxes(css(".report svg"))[0]
  dashes = tab.bounding_boxes(css(".report .dash"))

  // A strip runs from 10.5 m before the end of the crew's paint to 49.5 m after it.
  meter = strip.width / 60.0
  for (index, from) in [(0, 3.0), (3, 21.0), (4, 7.0), (19, 45.0)] {
    expect dashes[index].x.is_near(strip.x + (from + 10.5) * meter, 1.0)
    expect dashes[index].width.is_near(3.0 * meter, 1.0)
  }
}

test "the report says which cues helped" {
  tab = open_with_log(misses)
  expect tab.texts(css(".cue")) == [
    "Lampposts gained you 27 points. Lit 70 pts, ×1.1 Unlit 43 pts, ×1.4",
    "Bends cost you 55 points. Bend 20 pts, ×1.6 Straight 75 pts, ×1.1",
    "Hills made no clear difference. Hill 76 pts, ×1.1 Straight 75 pts, ×1.1",
  ]
  track = tab.bounding_boxes(css(".track"))[0].width
  expect tab.bounding_boxes(css(".track div"))[0].width.is_near(0.7 * track, 1.0)
}

test "the report warns that practice alone can make bends and hills seem to help" {
  // Each road scores three points more than the last.
  tab = open_with_log([500, 470, 440, 410, 380, 350])
  expect tab.texts(css(".cue h4")) == [
    "Lampposts made no clear difference.",
    "Bends gained you 6 points.",
    "Hills gained you 12 points.",
  ]
  expect tab.has_text(css(".report"), "practice is counted for the bends and hills")
}

test "the report survives its logbook being cleared by another tab" {
  tab = open_with_log(misses)
  tab.store(:local, "logbook", none)
  tab.click("Work another night")
  wait(3s)
  expect whereabouts(tab) == "Road 1 of 6 · Straight, unlit"
}

test "from the second night on, the report compares the nights" {
  expect not open_with_log(misses).is_visible("Night by night")
  tab = open_with_log(misses + [100, 400, 800, 600, 190, 300])
  expect tab.is_visible("Night by night")
  expect tab.texts(css("tbody tr")) == ["Night 2 60 ×1.2 +20 -45 +1", "Night 1 57 ×1.3 +27 -55 +1"]
}
