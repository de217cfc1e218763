// Helpers for page tests. They work out where things are by hand, and not with the page's code.
import json
import test_tabs { BoundingBox, BrowserTab, TestColor, css, open_blank_tab, wait }

import ./rules/score { Landings, late_by }
import ./rules/spacing { three_roads }

// Saves the logbook, if one is given, and opens the game. In this window the picture isn't
// enlarged, and the horizon is 191 pixels from the top.
pub fn open_game(logbook: Str? = none) -> BrowserTab {
  tab = open_blank_tab()
  if logbook is not none { tab.store(:local, "logbook", logbook) }
  tab.resize(1000, 700)
  tab.set_frame_rate(10)
  tab.visit("/")
  tab
}

// A test's waits take no time, but each frame of a moving camera still has to be drawn. So a test
// that moves it often, and doesn't look at it on the way, is much quicker with fewer frames.
pub fn skip_frames(tab: BrowserTab) { tab.set_frame_rate(2) }

pub fn open_on_phone(width: Int, height: Int, logbook: Str) -> BrowserTab {
  tab = open_blank_tab()
  tab.add_touch_screen()
  tab.store(:local, "logbook", logbook)
  tab.resize(width, height)
  skip_frames(tab)
  tab.visit("/")
  tab
}

// Taps or clicks whatever is at a point of the window. A test can't reach beside an open dialog, so
// there it does nothing.
pub fn press_at(tab: BrowserTab, x: F64, y: F64, is_finger: Bool = true) {
  target = css(if tab.is_visible(css("dialog")) { "dialog" } else { "html" })
  box = tab.bounding_box(target)
  (across, down) = (x - box.x, y - box.y)
  if not (0.0 < across < box.width and 0.0 < down < box.height) { return }
  if is_finger {
    tab.finger_down(target, across, down)
    tab.finger_up()
  } else {
    tab.point_at(target, across, down)
    tab.pointer_down()
    tab.pointer_up()
  }
}

pub fn is_in_window(box: BoundingBox, height: Int) -> Bool {
  0.0 <= box.y and box.y + box.height <= F64(height)
}

// Opens the first unlit straight on which the crew's paint runs from 9 m to 18.
pub fn open_straight() -> BrowserTab { open_road(straight_road) }

pub const straight_road = 40

// Where the center line of a straight road is drawn, at a distance in meters.
pub fn x_at(distance: F64) -> F64 { 500.0 - 450.0 / distance }
pub fn y_at(distance: F64) -> F64 { 191.0 + 3600.0 / distance }

pub fn point_at(tab: BrowserTab, y: F64) { tab.point_at(css("canvas"), 500.0, y) }

pub fn drag(tab: BrowserTab, from: F64, to: F64) {
  point_at(tab, from)
  tab.pointer_down()
  point_at(tab, to)
  tab.pointer_up()
}

pub fn mark(tab: BrowserTab, distances: [F64]) {
  for distance in distances { drag(tab, y_at(distance), y_at(distance)) }
}

pub fn status(tab: BrowserTab) -> Text { tab.texts(css(".readout p")).join("") }

pub fn is_yellow_at(tab: BrowserTab, distance: F64) -> Bool {
  is_yellow(tab.color_at(css("canvas"), x_at(distance), y_at(distance)))
}

// These distances fall exactly on rows. On that straight they're 2, 6, 12, 18, 27, 32, 42 and 54 m
// beyond the crew's paint, and earn 90, 100, 70, 40 and then nothing.
pub const stretched = [20.0, 24.0, 30.0, 36.0, 45.0, 50.0, 60.0, 72.0]

// By its survey, this is where the first road crosses the rows of the `stretched` marks.
pub const stretched_first_road: Landings = [205, 610, 1225, 1840, 2760, 3270, 4275, 5480]

// Makes marks that are each this many rows beyond the last.
pub fn mark_by_keys(tab: BrowserTab, count: Int = 8, rows: Int = 20) {
  for _ in 0..count {
    for _ in 0..rows / 10 { tab.press("shift+up") }
    for _ in 0..rows % 10 { tab.press("up") }
    tab.press("space")
  }
}

// The camera takes 3.2 s to rise, and 2.2 s to come down.
pub fn wait_to_rise() { wait(4s) }
pub fn wait_to_come_down() { wait(3s) }

pub fn rise(tab: BrowserTab) {
  tab.click("Rise overhead")
  wait_to_rise()
}

// Presses a button that brings her down onto a bare road.
pub fn come_down(tab: BrowserTab, button: Str) {
  tab.click(button)
  wait_to_come_down()
}

pub fn drive_on(tab: BrowserTab) { come_down(tab, "Next road") }

// Erases the logbook from the help, and leaves her on the way down to the warm-up.
pub fn agree_to_start_over(tab: BrowserTab) {
  for label in ["How to play", "Start over", "Erase"] { tab.click(label) }
}

pub fn start_over(tab: BrowserTab) {
  agree_to_start_over(tab)
  wait_to_come_down()
}

pub fn is_teal(color: TestColor) -> Bool { color.r < 130 and color.g > 210 and color.b > 190 }
pub fn is_yellow(color: TestColor) -> Bool { color.r > 235 and color.g > 180 and color.b < 110 }

pub fn whereabouts(tab: BrowserTab) -> Text { tab.texts(css(".whereabouts")).join("") }

pub fn log_of_roads(roads: List<Landings>, old_nights: Size = 0) -> Text {
  "\{\"roads\":{json.encode(roads)},\"old_nights\":{old_nights},\"is_warmed_up\":true}"
}

// A logbook with a road that's `late_by` each of these misses.
pub fn log_of(misses: [Int]) -> Text { log_of_roads(misses.map(late_by)) }

// This is what the page saved when the straights came first.
pub fn old_log_of(misses: [Int]) -> Text { "\{\"roads\":{json.encode(misses.map(late_by))}}" }

pub fn open_with_log(misses: [Int]) -> BrowserTab { open_game(logbook: log_of(misses)) }
pub fn open_road(number: Size) -> BrowserTab { open_with_log(List.filled(number, 0)) }

// Opens the road with this number, or the warm-up for none.
pub fn open_road_or_warm_up(number: Size?) -> BrowserTab {
  if number is some(road) { open_road(road) } else { open_game() }
}

// The saved logbook, and her saved marks on the road that she hasn't finished.
pub fn stored(tab: BrowserTab) -> (Text?, Text?) {
  (tab.stored(:local, "logbook"), tab.stored(:session, "draft"))
}

pub fn logged_roads(tab: BrowserTab) -> List<Landings> {
  text = tab.stored(:local, "logbook") else return []
  json.parse(text).at("roads").decode<List<Landings>>() catch e { panic("{e}") }
}

// Her marks on the road that she hasn't finished, in rows beyond the crew's paint.
pub fn spots(tab: BrowserTab) -> List<Int> {
  text = tab.stored(:session, "draft") else return []
  json.parse(text).at("spots").decode<List<Int>>() catch e { panic("{e}") }
}

pub fn is_told_it_doesnt_count(tab: BrowserTab) -> Bool {
  tab.texts(css(".verdict p"))
    .has("This try doesn't count, because your logbook changed in another tab.")
}

// A logbook whose roads have these scores.
pub fn log_scoring(scores: [Int], old_nights: Size = 0) -> Text {
  log_of_roads(scores.map(points => late_by(1000 - 10 * points)), old_nights: old_nights)
}

// The first of three roads whose lengths are known by hand.
pub fn log_of_three(count: Size = 3) -> Text { log_of_roads(three_roads[..count]) }

pub fn open_logbook(logbook: Str) -> BrowserTab {
  tab = open_game(logbook: logbook)
  tab.click("Logbook")
  tab
}

// Nights are counted from 1, as they are on the page, and roads from 0.
pub fn night_button(night: Int) -> Text { css(".night b", text: "Night {night}") }
pub fn strip(road: Int) -> Text { css("#road-{road}") }

pub fn revisit(tab: BrowserTab, road: Int) {
  for target in ["Logbook", night_button(road / 6 + 1), strip(road)] { tab.click(target) }
}

pub fn click_rows(tab: BrowserTab, heights: [Int]) {
  for y in heights { drag(tab, F64(y), F64(y)) }
}

pub fn practice(tab: BrowserTab, road: Int) {
  revisit(tab, road)
  come_down(tab, "Practice this road")
}

// Takes her from a bare hill that she's practicing to a steeper one.
pub fn steepen(tab: BrowserTab, presses: Size) {
  for _ in 0..presses {
    mark_by_keys(tab)
    rise(tab)
    come_down(tab, "Steeper")
  }
}

// Opens a logged hill in practice, after some presses of "Steeper".
pub fn open_steeper(road: Size, presses: Size) -> BrowserTab {
  tab = open_road(road / 6 * 6 + 6)
  skip_frames(tab)
  practice(tab, road)
  steepen(tab, presses)
  tab
}
