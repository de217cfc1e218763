import random
import test_tabs { BoundingBox, BrowserTab, css }

import ./driver { drag, is_yellow_at, open_straight, status, y_at }
import ./rules/score { Reach }

with test_tabs

test "two clicks paint a dash between them, and nowhere else" {
  tab = open_straight()
  expect status(tab) == "Mark where dash 1 of 4 begins."
  driver.mark(tab, [20.0])
  expect status(tab) == "Mark where dash 1 of 4 ends."
  driver.mark(tab, [24.0])
  expect status(tab) == "Mark where dash 2 of 4 begins."
  expect [19.5, 20.5, 23.5, 24.6].map(at => is_yellow_at(tab, at)) == [false, true, true, false]
}

test "one stroke paints a dash, but a shaky click doesn't" {
  tab = open_straight()
  drag(tab, y_at(20.0), y_at(24.0))
  expect is_yellow_at(tab, 22.0)
  drag(tab, y_at(30.0), y_at(30.0) - 2.0)
  expect status(tab) == "Mark where dash 2 of 4 ends."
}

test "a stroke from a dash's far end to its near end paints it too" {
  tab = open_straight()
  driver.point_at(tab, y_at(24.0))
  tab.pointer_down()
  driver.point_at(tab, y_at(20.0))
  preview = tab.color_at(css("canvas"), driver.x_at(22.0), y_at(22.0))
  tab.pointer_up()
  expect status(tab) == "Mark where dash 2 of 4 begins."
  expect [19.5, 20.5, 23.5, 24.6].map(at => is_yellow_at(tab, at)) == [false, true, true, false]
  expect preview.r > 150

  // One that runs back into the last dash leaves no mark.
  drag(tab, y_at(36.0), y_at(22.5))
  expect status(tab) == "Each mark goes beyond the last paint. Aim higher."
  tab.click("Undo")
  expect status(tab) == "Mark where dash 1 of 4 ends."
}

test "a click that can't be a mark says why, and marks nothing" {
  tab = open_straight()
  drag(tab, 180.0, 180.0)
  expect status(tab) == "You can't paint that far. Aim lower, on the road."
  driver.mark(tab, [144.0])
  expect status(tab) == "That leaves no road for your other marks. Aim lower."
  driver.mark(tab, [16.0])
  expect status(tab) == "Each mark goes beyond the last paint. Aim higher."
  expect tab.is_disabled("Undo")
  driver.mark(tab, [30.0, 20.0])
  expect status(tab) == "Each mark goes beyond the last paint. Aim higher."
  driver.mark(tab, [36.0, 40.0, 45.0, 50.0, 60.0, 72.0, 80.0, 120.0])
  expect status(tab) == "That's all of the marks. You can still drag one."
}

test "a double click or a right click doesn't make an extra mark" {
  tab = open_straight()
  driver.mark(tab, [20.0, 20.0])
  driver.point_at(tab, y_at(24.0))
  tab.right_click(css("canvas"))
  expect status(tab) == "Mark where dash 1 of 4 ends."
}

test "a dragged mark stops at its neighbor, and Undo takes back the drag and then the mark" {
  tab = open_straight()
  driver.mark(tab, [20.0, 24.0, 30.0])
  drag(tab, y_at(24.0), y_at(60.0))
  expect is_yellow_at(tab, 28.0) and not is_yellow_at(tab, 33.0)
  tab.click("Undo")
  expect is_yellow_at(tab, 22.0) and not is_yellow_at(tab, 28.0)
  expect status(tab) == "Mark where dash 2 of 4 ends."
  tab.click("Undo")
  expect status(tab) == "Mark where dash 2 of 4 begins."
}

test "a finger marks where it lifts" {
  tab = open_straight()
  driver.mark(tab, [20.0])
  tab.finger_down(css("canvas"), 700.0, y_at(20.0))
  tab.finger_move(css("canvas"), 700.0, y_at(30.0))
  expect status(tab) == "Mark where dash 1 of 4 ends."
  tab.finger_up()
  expect [21.0, 29.0, 32.0].map(at => is_yellow_at(tab, at)) == [true, true, false]
}

// Spreads two fingers from a height on the screen, pinches them back, and lifts them in turn.
fn pinch_from(tab: BrowserTab, y: F64) {
  tab.finger_down(css("canvas"), 150.0, y)
  tab.finger_down(css("canvas"), 240.0, y - 10.0, finger: 2)
  for spread in [60.0, 10.0] {
    tab.finger_move(css("canvas"), 150.0 - spread, y + spread)
    tab.finger_move(css("canvas"), 240.0 + spread, y - 10.0 - spread, finger: 2)
  }

  for finger in [1, 2] { tab.finger_up(finger: finger) }
}

// On the phone, the horizon is 326 pixels from the top, and the crew's paint ends at 530.
fn open_straight_on_phone() -> BrowserTab {
  driver.open_on_phone(390, 844, driver.log_of(List.filled(driver.straight_road, 0)))
}

fn tap_rows(tab: BrowserTab, count: Int) {
  for i in 1..=count { driver.press_at(tab, 40.0, 530.0 - 18.0 * F64(i)) }
}

test "a pinch beyond her marks makes no other, and one finger still slides and marks" {
  set_time_limit(120s)
  tab = open_straight_on_phone()
  tap_rows(tab, 2)
  before = driver.spots(tab)
  pinch_from(tab, 420.0)
  expect before.size == 2 and driver.spots(tab) == before
  tab.tap("Undo")
  expect driver.spots(tab) == before[..1]

  tab.finger_down(css("canvas"), 40.0, 600.0)
  tab.finger_move(css("canvas"), 40.0, 530.0 - 36.0)
  tab.finger_up()
  expect driver.spots(tab) == before
}

test "a pinch that begins on a mark leaves all eight where they were" {
  set_time_limit(120s)
  tab = open_straight_on_phone()
  tap_rows(tab, 8)
  before = driver.spots(tab)
  pinch_from(tab, 530.0 - 72.0)
  expect before.size == 8 and driver.spots(tab) == before
}

fn point_in(boxes: [BoundingBox], edit rng: random.Rng) -> (F64, F64) {
  box = boxes[rng.below(boxes.size)]
  (box.x + box.width * rng.float(), box.y + box.height * rng.float())
}

test "no gesture that has had two fingers down makes or moves a mark, or leaves a step to undo" {
  set_time_limit(120s)
  (count, seed) = each((0, 0), (3, 1), (7, 2), (8, 3), (8, 4))
  var rng = random.new(seed)
  tab = open_straight_on_phone()
  tap_rows(tab, count)
  before = driver.spots(tab)

  // A finger lands among her marks, or on one of the bars.
  road = BoundingBox { x: 20.0, y: 370.0, width: 350.0, height: 150.0 }
  places = List.filled(3, road) + tab.bounding_boxes(css(".visor h1, .readout, [aria-label=Undo]"))
  for gesture in 0..8 {
    // The first finger may slide before the second lands. Then any of three may land or lift.
    var down = List<Int>()
    for step in 0..6 {
      finger = if step < 2 { step + 1 } else { 1 + rng.below(3) }
      (x, y) = point_in(places, edit rng)
      if not down.has(finger) {
        tab.finger_down(css("html"), x, y, finger: finger)
        down.push(finger)
      } else if down.size > 1 {
        tab.finger_up(finger: finger)
        down.retain(other => other != finger)
      }

      if step == 0 and gesture % 4 == 1 { tab.finger_move(css("html"), x, 450.0) }
    }

    if gesture % 4 == 3 { tab.finger_move(css("html"), 195.0, 450.0, finger: down[0]) }
    for finger in down { tab.finger_up(finger: finger) }
    expect (gesture, driver.spots(tab)) == (gesture, before)
  }

  if count > 0 { tab.tap("Undo") }
  expect driver.spots(tab) == before[..max(count - 1, 0)]
}

test "an interrupted touch marks nothing, and puts back a mark that it had moved" {
  tab = open_straight()
  tab.finger_down(css("canvas"), 700.0, y_at(20.0))
  tab.cancel_touch()
  expect status(tab) == "Mark where dash 1 of 4 begins."
  driver.mark(tab, [20.0, 24.0, 30.0, 36.0, 40.0, 45.0, 50.0, 60.0])
  tab.finger_down(css("canvas"), 700.0, y_at(24.0))
  tab.finger_move(css("canvas"), 700.0, y_at(28.0))
  expect is_yellow_at(tab, 26.0)
  tab.cancel_touch()
  expect not is_yellow_at(tab, 26.0)
}

test "the dash that she has begun follows the pointer, but a gap stays bare" {
  tab = open_straight()
  driver.mark(tab, [20.0])
  driver.point_at(tab, y_at(30.0))
  expect tab.color_at(css("canvas"), driver.x_at(22.0), y_at(22.0)).r > 150
  driver.mark(tab, [24.0])
  driver.point_at(tab, y_at(45.0))
  expect tab.color_at(css("canvas"), driver.x_at(28.0), y_at(28.0)).r < 110
}

type Way = clicks | stroke_away | stroke_back | taps | keys

test "the dashes that are scored are the ones that she meant, whichever way she paints each" {
  set_time_limit(120s)
  seed = each(0..10)
  var rng = random.new(seed)
  tab = open_straight()

  // The crew's paint ends 200 rows below the horizon, which is 191 pixels from the top.
  var below = 200, reaches = List<Reach>()
  for dash in 0..4 {
    // These are in rows. Eight of the longest end short of 160 m.
    (gap, length) = (4 + rng.below(18), 4 + rng.below(18))
    ends = [below - gap, below - gap - length]
    (near, far) = (F64(191 + ends[0]), F64(191 + ends[1]))

    // Each dash is painted in each way, going through the ways forward and then backward.
    match Way.all[(seed + if seed < 5 { dash } else { -dash }) % 5] {
      :clicks => for y in [near, far] { drag(tab, y, y) }
      :stroke_away => drag(tab, near, far)
      :stroke_back => drag(tab, far, near)
      :taps => for y in [near, far] {
        tab.finger_down(css("canvas"), 700.0, y)
        tab.finger_up()
      }
      :keys => for rows in [gap, length] { driver.mark_by_keys(tab, count: 1, rows: rows) }
    }

    // A row is 3600 / n meters away, and a mark goes on the next 5 cm.
    for n in ends { reaches.push(72_000.ceil_div(n) * 5 - 1800) }
    below = ends[1]
  }

  tab.press("r")
  expect driver.logged_roads(tab)[driver.straight_road..] == [reaches]
}
