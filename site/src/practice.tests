import random
import test_tabs { BrowserTab, css, role }

import ./driver { logged_roads, open_game, status, stored, stretched, whereabouts }
import ./rules/spacing { three_roads }

with test_tabs

// On the first road these marks are about 80 cm too far, which scores 92.
const nearly_right = [21.75, 24.7, 27.7, 30.6, 33.5, 36.5, 39.5, 42.4]

// She scored 58 on the first road, has finished that night, and has made two marks on the next.
fn begin_second_night() -> BrowserTab {
  tab = open_game(logbook: driver.log_of_roads(three_roads + three_roads))
  driver.skip_frames(tab)
  driver.come_down(tab, "Work another night")
  driver.mark(tab, [30.0, 36.0])
  tab
}

fn practice_first_road(tab: BrowserTab) { driver.practice(tab, 0) }

fn is_at_her_two_marks(tab: BrowserTab) -> Bool {
  whereabouts(tab) == "Road 1 of 6 · Bend, lampposts"
    and status(tab) == "Mark where dash 2 of 4 begins."
}

// This row crosses her first dash, both as it counted and as she practices it.
fn shows_her_paint(tab: BrowserTab) -> Bool {
  List
    .filled_by(20, i => 470.0 + 5.0 * F64(i))
    .any(x => driver.is_yellow(tab.color_at(css("canvas"), x, driver.y_at(23.0))))
}

fn is_bare(tab: BrowserTab) -> Bool {
  status(tab) == "Mark where dash 1 of 4 begins."
    and tab.is_disabled("Undo")
    and not shows_her_paint(tab)
}

test "practice is compared with the try that counted, saves nothing, and ends at a reload" {
  set_time_limit(120s)
  tab = begin_second_night()
  before = stored(tab)
  practice_first_road(tab)
  expect whereabouts(tab) == "Practice · Bend, unlit" and is_bare(tab)
  driver.mark(tab, nearly_right)
  expect shows_her_paint(tab)
  driver.rise(tab)
  expect tab.texts(css(".note")) == ["Practice: 92, against 58 when it counted."]
  expect tab.texts(css(".review button")) == ["Back", "Try again"]
  driver.come_down(tab, "Try again")
  expect whereabouts(tab) == "Practice · Bend, unlit" and is_bare(tab)
  driver.mark(tab, nearly_right[..5])
  expect stored(tab) == before
  tab.reload()
  expect is_at_her_two_marks(tab)
}

test "Back leads from practice to the road as it counted, and on to her own marks" {
  set_time_limit(120s)
  tab = begin_second_night()
  practice_first_road(tab)
  driver.mark(tab, nearly_right)
  if each(true, false) { driver.rise(tab) }
  tab.click("Back")
  expect whereabouts(tab) == "Night 1, road 1 · Bend, unlit"
  expect tab.texts(css(".review dd")) == ["×1.7", "58/100"]
  for _ in 0..2 { tab.click("Back") }
  expect is_at_her_two_marks(tab)
  for _ in 0..2 { tab.click("Undo") }
  expect status(tab) == "Mark where dash 1 of 4 begins." and tab.is_disabled("Undo")
}

test "she can open the logbook from practice, and come back to it or choose another road" {
  set_time_limit(120s)
  tab = begin_second_night()
  practice_first_road(tab)
  driver.mark(tab, nearly_right[..3])
  for label in ["Logbook", "Back"] { tab.click(label) }
  expect (whereabouts(tab), status(tab))
    == ("Practice · Bend, unlit", "Mark where dash 2 of 4 ends.")
  driver.revisit(tab, 1)
  for _ in 0..2 { tab.click("Back") }
  expect is_at_her_two_marks(tab)
}

test "she can practice from the report, and a reload opens the report again" {
  tab = driver.open_road(6)
  tab.click(driver.strip(1))
  driver.come_down(tab, "Practice this road")
  driver.mark(tab, stretched[..3])
  tab.reload()
  expect tab.is_visible("Night 1, clocking off")
}

test "a practice isn't logged even if the logbook is now waiting for that very road" {
  set_time_limit(120s)
  tab = begin_second_night()
  practice_first_road(tab)
  driver.mark(tab, nearly_right)
  tab.store(:local, "logbook", driver.log_of([]))
  driver.rise(tab)
  expect logged_roads(tab) == []
}

test "starting over ends practice, and the next road counts" {
  set_time_limit(120s)
  tab = begin_second_night()
  driver.revisit(tab, 0)
  tab.click("Practice this road")
  driver.start_over(tab)
  expect whereabouts(tab) == "Warm-up" and not tab.is_visible("Back")
  driver.mark(tab, stretched)
  driver.rise(tab)
  driver.drive_on(tab)
  expect whereabouts(tab) == "Road 1 of 6 · Bend, unlit"
}

test "when another tab starts over, her practice has its verdict, and Back leads to the warm-up" {
  set_time_limit(120s)
  tab = begin_second_night()
  practice_first_road(tab)
  driver.mark(tab, nearly_right)
  other = open_game()
  driver.agree_to_start_over(other)
  erased = other.stored(:local, "logbook")
  driver.rise(tab)
  expect tab.texts(css(".note")) == ["Practice: 92, against 58 when it counted."]
  expect not driver.is_told_it_doesnt_count(tab)
  driver.come_down(tab, "Back")
  expect (whereabouts(tab), status(tab)) == ("Warm-up", "Mark where dash 1 of 4 begins.")
  expect logged_roads(tab) == [] and tab.stored(:local, "logbook") == erased
}

// Paints for a while, or presses one of the buttons that lead somewhere.
fn wander(tab: BrowserTab, edit rng: random.Rng) {
  if status(tab) != "" and rng.below(3) > 0 {
    for _ in 0..3 + rng.below(8) {
      for key in ["shift+up", "space"] { tab.press_in(css("canvas"), key) }
    }

    tab.press(["r", "r", "ctrl+z"][rng.below(3)])
  } else {
    targets = [
      "Logbook", "Back", "Practice this road", "Try again", role(:button, "Steeper"),
      driver.strip(rng.below(6)),
    ]
    shown = targets.filter(target => tab.is_visible(target))
    tab.click(shown[rng.below(shown.size)])
  }

  // That's long enough for the camera to come down, too.
  driver.wait_to_rise()
}

test "no way of wandering through the logbook and practice changes what's saved, or her marks" {
  set_time_limit(120s)
  tab = begin_second_night()
  tab.set_reduced_motion(true)
  before = stored(tab)
  var rng = random.new(each(1, 2))

  // She begins on a bend, or on a steeper hill.
  (road, presses) = each((0, 0), (2, 1))
  driver.practice(tab, road)
  driver.steepen(tab, presses)
  for _ in 0..20 {
    if is_at_her_two_marks(tab) { tab.click("Logbook") }
    if tab.is_visible(css(".night[aria-expanded=false]")) { tab.click(driver.night_button(1)) }
    wander(tab, edit rng)
    expect stored(tab) == before
  }

  for _ in 0..4 { tab.press("escape") }
  expect is_at_her_two_marks(tab) and stored(tab) == before
}

test "closing the help or declining to start over leaves her practice, and its way back" {
  set_time_limit(120s)
  tab = driver.open_road(6)
  tab.click(driver.strip(0))
  driver.come_down(tab, "Practice this road")
  driver.mark(tab, [30.0, 36.0])
  tab.click("How to play")
  expect tab.is_visible(css(".help"))
  tab.press("escape")
  expect not tab.is_visible(css(".help")) and whereabouts(tab) == "Practice · Bend, unlit"
  for label in ["How to play", "Start over", "Cancel"] { tab.click(label) }
  expect not tab.is_visible(css(".help")) and whereabouts(tab) == "Practice · Bend, unlit"
  expect status(tab) == "Mark where dash 2 of 4 begins."
  tab.click("Undo")
  expect status(tab) == "Mark where dash 1 of 4 ends."
  for _ in 0..2 { tab.click("Back") }
  expect tab.is_visible("Night 1, clocking off") and tab.is_focused(driver.strip(0))
}
