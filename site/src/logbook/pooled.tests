import random
import test_tabs { BrowserTab, css }

import ../driver { log_scoring, open_logbook }
import ../rules/evidence { three_nights }

with test_tabs

test "each cue has its conclusion, its averages and its matchups" {
  tab = open_logbook(log_scoring(three_nights[..each(12, 17)]))
  expect tab.texts(css(".pool")) == ["2 nights are pooled."]
  expect tab.texts(css(".cue")) == [
    "Lampposts help you. Lit 55 pts, ×1.2 Unlit 48 pts, ×1.2 Won, lost and tied: 5–0–1",
    "Bends: too early to tell. Bend 57 pts, ×1.2 Straight 58 pts, ×1.2 Won, lost and tied: 2–2–0",
    "Hills: too early to tell. Hill 40 pts, ×1.3 Straight 58 pts, ×1.2 Won, lost and tied: 0–4–0",
  ]
}

test "more nights can show that a cue throws her off, or makes little difference" {
  expect open_logbook(log_scoring(three_nights)).texts(css(".cue h4"))
    == ["Lampposts help you.", "Bends: too early to tell.", "Hills throw you off."]
  expect open_logbook(log_scoring(List.filled_by(24, road => 20 + 3 * road))).texts(css(".cue h4"))
    == ["Lampposts", "Bends", "Hills"].map(cue => "{cue} make little difference.")
}

test "the logbook says how many nights it pools, and how many it leaves out" {
  old_order = "in the old order, with the straights first,"
  (roads, old_nights, said) = each(
    (3, 0, "Finish a night to see what holds up."),
    (6, 0, "1 night is pooled."),
    (18, 1, "2 nights are pooled. 1 night {old_order} is left out."),
    (8, 2, "Finish a night to see what holds up. 2 nights {old_order} are left out."),
  )
  tab = open_logbook(log_scoring(three_nights[..roads], old_nights: old_nights))
  expect tab.texts(css(".pool")) == [said]
  expect tab.count(css(".cue")) == if said.starts_with("Finish") { 0 } else { 3 }
}

const warning = "Bends open and close each night, and hills come in the middle, "
  + "so a cold start or a tired finish can look the same."

fn log_of_nights(night: [Int], count: Size) -> Text {
  log_scoring(List.filled_by(6 * count, road => night[road % 6]))
}

fn open_nights(night: [Int], count: Size) -> BrowserTab {
  open_logbook(log_of_nights(night, count))
}

fn warnings(tab: BrowserTab) -> Int { tab.texts(css(".pooled p")).count(text => text == warning) }

const cold_start = [50, 60, 60, 60, 60, 60]

test "a cold start that looks like trouble with bends comes with a warning" {
  tab = open_nights(cold_start, 5)
  expect tab.texts(css(".cue h4")) == [
    "Lampposts make little difference.",
    "Bends throw you off.",
    "Hills make little difference.",
  ]
  expect tab.texts(css(".matchups b")) == ["3–2–10", "0–5–5", "0–0–10"]
  expect warnings(tab) == 1
}

test "she's warned just once when both bends and hills are named" {
  tab = open_nights([54, 60, 66, 66, 60, 54], 3)
  expect tab.texts(css(".cue h4"))[1..] == ["Bends throw you off.", "Hills help you."]
  expect tab.texts(css(".matchups b"))[1..] == ["0–6–0", "6–0–0"]
  expect warnings(tab) == 1
}

test "there's no warning while it's too early to tell, or for the lampposts" {
  early = open_nights(cold_start, 4)
  expect early.texts(css(".cue h4"))[1] == "Bends: too early to tell."
  expect early.texts(css(".matchups b"))[1] == "0–4–4" and warnings(early) == 0

  two_nights = [60, 70, 70, 60, 60, 70, 70, 60, 60, 70, 70, 60]
  lit = open_logbook(log_scoring(two_nights[..] + two_nights))
  expect lit.texts(css(".cue h4"))
    == ["Lampposts help you.", "Bends make little difference.", "Hills make little difference."]
  expect lit.texts(css(".matchups b"))[0] == "12–0–0" and warnings(lit) == 0
}

// No cue matters to this player. Her score depends only on how far into the night she is.
test "whatever her form over a night, no cue is named for it without the warning" {
  set_time_limit(120s)
  var rng = random.new(1), warned = 0
  tab = open_nights(cold_start, 1)
  for _ in 0..60 {
    (night, count) = (List.filled_by(6, _ => 50 + 6 * rng.below(4)), 1 + rng.below(8))
    tab.store(:local, "logbook", log_of_nights(night, count))
    is_named = tab.texts(css(".cue h4")).any(it => it.ends_with("you.") or it.ends_with("you off."))
    expect (night, count, warnings(tab)) == (night, count, if is_named { 1 } else { 0 })
    warned += warnings(tab)
  }

  expect 10 <= warned <= 50
}
