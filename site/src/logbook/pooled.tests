import test_tabs { css }

import ../driver { log_scoring, open_logbook }
import ../rules/evidence { three_nights }

with test_tabs

test "each cue has its conclusion, its averages and its matchups" {
  tab = open_logbook(log_scoring(three_nights[..each(12, 17)]))
  expect tab.texts(css(".pool")) == ["2 nights are pooled."]
  expect tab.texts(css(".cue")) == [
    "Lampposts help you. Lit 55 pts, ×1.2 Unlit 48 pts, ×1.2 Won, lost and tied: 5–0–1",
    "Bends: too early to tell. Bend 57 pts, ×1.2 Straight 58 pts, ×1.2 Won, lost and tied: 2–2–0",
    "Hills: too early to tell. Hill 40 pts, ×1.3 Straight 58 pts, ×1.2 Won, lost and tied: 0–4–0",
  ]
}

test "more nights can show that a cue throws her off, or makes little difference" {
  expect open_logbook(log_scoring(three_nights)).texts(css(".cue h4"))
    == ["Lampposts help you.", "Bends: too early to tell.", "Hills throw you off."]
  expect open_logbook(log_scoring(List.filled_by(24, road => 20 + 3 * road))).texts(css(".cue h4"))
    == ["Lampposts", "Bends", "Hills"].map(cue => "{cue} make little difference.")
}

test "the logbook says how many nights it pools, and how many it leaves out" {
  old_order = "in the old order, with the straights first,"
  (roads, old_nights, said) = each(
    (3, 0, "Finish a night to see what holds up."),
    (6, 0, "1 night is pooled."),
    (18, 1, "2 nights are pooled. 1 night {old_order} is left out."),
    (8, 2, "Finish a night to see what holds up. 2 nights {old_order} are left out."),
  )
  tab = open_logbook(log_scoring(three_nights[..roads], old_nights: old_nights))
  expect tab.texts(css(".pool")) == [said]
  expect tab.count(css(".cue")) == if said.starts_with("Finish") { 0 } else { 3 }
}
