import test_tabs { BrowserTab, css }

import ../driver { old_log_of, open_game, open_with_log, whereabouts }

with test_tabs

// These score 0, 90, 81, 70, 60 and 40.
const misses = [2400, 100, 190, 300, 400, 600]

const small_sample = "Six roads are a small sample. See what holds up in your logbook."

const first_night: List<Text> = [
  "Road 1 of 6 · Bend, unlit",
  "Road 2 of 6 · Straight, lampposts",
  "Road 3 of 6 · Hill, lampposts",
  "Road 4 of 6 · Hill, unlit",
  "Road 5 of 6 · Straight, unlit",
  "Road 6 of 6 · Bend, lampposts",
]

// Paints the rest of a night and clocks off. Returns what the visor called each road.
fn work_roads(tab: BrowserTab, count: Int) -> List<Text> {
  var visited = List<Text>()
  for road in 1..=count {
    visited.push(whereabouts(tab))
    driver.mark(tab, driver.stretched)
    driver.rise(tab)
    if road < count { driver.drive_on(tab) }
  }

  tab.click("Clock off")
  visited
}

test "a night visits six kinds of road, and ends in its report" {
  set_time_limit(120s)
  tab = open_game()
  driver.skip_frames(tab)
  expect work_roads(tab, 7) == ["Warm-up"] + first_night
  expect tab.count(css(".report li:not(.truth)")) == 6

  // On the fifth road the crew's paint ends 15 cm farther on than the helper's.
  expect tab.texts(css(".report li"))[5] == "Straight, unlit ×2.2 38 pts"
  driver.come_down(tab, "Work another night")
  expect whereabouts(tab) == "Road 1 of 6 · Bend, lampposts"
}

test "the report has each road's figures, and the night's" {
  tab = open_with_log(misses)
  expect tab.texts(css(".report hgroup"))
    == ["Night 1, clocking off To your eye, 10 m out there looked like 7.8 m."]
  expect tab.texts(css(".report dd")) == ["×1.3", "57/100"]
  expect tab.texts(css(".report li")) == [
    "Evenly spaced",
    "Bend, unlit ×2.0 0 pts",
    "Straight, lampposts ×1.0 90 pts",
    "Hill, lampposts ×1.1 81 pts",
    "Hill, unlit ×1.1 70 pts",
    "Straight, unlit ×1.2 60 pts",
    "Bend, lampposts ×1.3 40 pts",
  ]
}

test "a night of roads that are too long and too short isn't called a good eye" {
  tab = open_with_log([290, -290, 290, -290, 290, -290])
  expect tab.texts(css(".report dd")) == ["×1.0", "71/100"]
  expect tab.texts(css(".report h2")) == ["Overall, your errors canceled out."]
  expect open_with_log([50, -50, 50, -50, 50, -50]).texts(css(".report h2"))
    == ["You saw the distance as it is."]
}

test "the strips share one scale" {
  tab = open_with_log(misses)
  strip = tab.bounding_boxes(css(".report svg"))[0]
  dashes = tab.bounding_boxes(css(".report .dash"))

  // A strip runs from 10.5 m before the end of the crew's paint to 49.5 m after it.
  meter = strip.width / 60.0
  for (index, from) in [(0, 3.0), (3, 21.0), (20, 7.0), (7, 45.0)] {
    expect dashes[index].x.is_near(strip.x + (from + 10.5) * meter, 1.0)
    expect dashes[index].width.is_near(3.0 * meter, 1.0)
  }
}

test "the report says which cues helped" {
  tab = open_with_log(misses)
  expect tab.texts(css(".cue")) == [
    "Lampposts gained you 27 points. Lit 70 pts, ×1.1 Unlit 43 pts, ×1.4",
    "Bends cost you 55 points. Bend 20 pts, ×1.6 Straight 75 pts, ×1.1",
    "Hills made no clear difference. Hill 76 pts, ×1.1 Straight 75 pts, ×1.1",
  ]
  track = tab.bounding_boxes(css(".track"))[0].width
  expect tab.bounding_boxes(css(".track div"))[0].width.is_near(0.7 * track, 1.0)
}

// These score 40, 43, 46, 49, 52 and 55.
const improving = [600, 570, 540, 510, 480, 450]

test "practice alone makes no cue seem to help" {
  tab = open_with_log(improving)
  expect tab.texts(css(".cue")) == [
    "Lampposts made no clear difference. Lit 48 pts, ×1.2 Unlit 47 pts, ×1.2",
    "Bends made no clear difference. Bend 48 pts, ×1.2 Straight 48 pts, ×1.2",
    "Hills made no clear difference. Hill 48 pts, ×1.2 Straight 48 pts, ×1.2",
  ]
  expect tab.texts(css(".cues + p")) == [small_sample]
}

test "an old night's report keeps its figures, and warns of its order" {
  tab = open_game(logbook: old_log_of(improving))
  expect tab.texts(css(".cue h4")) == [
    "Lampposts made no clear difference.",
    "Bends gained you 6 points.",
    "Hills gained you 12 points.",
  ]
  expect tab.has_text(css(".report"), "practice is counted for the bends and hills")
  driver.come_down(tab, "Work another night")
  expect whereabouts(tab) == "Road 1 of 6 · Bend, lampposts"
}

test "a night that was begun in the old order is finished in it, and the next is in the new" {
  set_time_limit(120s)
  tab = open_game(logbook: old_log_of(improving + [0, 0]))
  driver.skip_frames(tab)
  expect work_roads(tab, 4) == [
    "Road 3 of 6 · Bend, unlit",
    "Road 4 of 6 · Bend, lampposts",
    "Road 5 of 6 · Hill, lampposts",
    "Road 6 of 6 · Hill, unlit",
  ]
  expect tab.has_text(css(".report"), "The straights came first on this night")
  expect tab.texts(css("tbody tr"))[1] == "Night 1 48 ×1.2 +1 +6 +12"
  driver.come_down(tab, "Work another night")
  expect whereabouts(tab) == "Road 1 of 6 · Bend, unlit"
  driver.mark(tab, driver.stretched)
  driver.rise(tab)
  tab.reload()
  expect work_roads(tab, 5) == first_night[1..]
  expect tab.texts(css(".cues + p")) == [small_sample]
  expect tab.texts(css("tbody tr"))[2] == "Night 1 48 ×1.2 +1 +6 +12"
}

test "the report survives its logbook being cleared by another tab" {
  tab = open_with_log(misses)
  tab.store(:local, "logbook", none)
  driver.come_down(tab, "Work another night")
  expect whereabouts(tab) == "Warm-up"
}

test "from the second night on, the report compares the nights" {
  expect not open_with_log(misses).is_visible("Night by night")
  tab = open_with_log(misses + [600, 400, 300, 190, 100, 800])
  expect tab.is_visible("Night by night")
  expect tab.texts(css("tbody tr")) == ["Night 2 60 ×1.2 +20 -45 +1", "Night 1 57 ×1.3 +27 -55 +1"]
}

fn nights_listed(tab: BrowserTab) -> List<Text> { tab.texts(css("tbody tr > :first-child")) }

test "the nights are listed newest first, and their scores sort as numbers" {
  scores = [70, 9, 100].flat_map(points => List.filled(6, points))
  tab = open_game(logbook: driver.log_scoring(scores))
  expect nights_listed(tab) == ["Night 3", "Night 2", "Night 1"]
  tab.click(css("th button", text: "Score"))
  expect nights_listed(tab) == ["Night 2", "Night 1", "Night 3"]
  tab.click(css("th button", text: "Score"))
  expect nights_listed(tab) == ["Night 3", "Night 1", "Night 2"]
}

fn bunched_nights(count: Size) -> Text {
  driver.log_of_roads(List.filled(6 * count, [5, 15, 25, 35, 45, 50, 60, 70]))
}

fn stretches_shown(tab: BrowserTab) -> List<Text> {
  tab.screen()
    .replace("]", " ")
    .words()
    .list()
    .filter(word => word.starts_with("×"))
    .map(word => Text(word))
}

test "a night of bunched marks isn't judged, and each of its stretches has two decimals" {
  tab = open_game(logbook: bunched_nights(2))
  expect tab.texts(css(".report h2")) == ["Your marks were too bunched to judge your eye."]

  // These are the night's, six roads', two for each cue, and one for each night in the table.
  expect stretches_shown(tab) == List.filled(1 + 6 + 6 + 2, "×0.03")
  tab.click("Logbook")
  tab.click(driver.night_button(1))
  expect stretches_shown(tab) == List.filled(6 + 2 + 6, "×0.03")
}
