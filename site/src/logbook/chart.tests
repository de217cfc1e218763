import test_tabs { BrowserTab, css }

import ../driver { log_of_three, log_scoring, open_logbook }
import ../rules/evidence { three_nights }

with test_tabs

fn readings(tab: BrowserTab) -> Text { tab.texts(css(".chart .reading")).join(", ") }
fn slip(tab: BrowserTab) -> Text { tab.texts(css(".slip")).join("") }

test "the chart has the medians of the roads that she chooses, and names the first slip" {
  tab = open_logbook(log_of_three())
  expect tab.texts(css(".chart .name")).join(", ").lower_ascii()
    == "gap 1, dash 1, gap 2, dash 2, gap 3, dash 3, gap 4, dash 4"
  expect readings(tab) == "2.8 m, 3.2 m, 3.6 m, 4.2 m, 5 m, 6 m, 7 m, 9 m"
  expect slip(tab) == "Your spacing first slips at dash 2, which you make 4.2 m."
  tab.click("Lit 2 roads")
  expect readings(tab) == "2.8 m, 3 m, 3.1 m, 3.3 m, 3.4 m, 3.5 m, 3.6 m, 3.6 m"
  expect slip(tab) == "Your spacing holds all the way out."
  for _ in 0..2 { tab.press("right") }
  expect slip(tab) == "Your spacing first slips at dash 1, which you make 3.8 m."
}

test "the bars and the line at 3 m share one scale" {
  tab = open_logbook(log_of_three())
  tab.resize(each(320, 1000), 700)
  bars = tab.bounding_boxes(css(".chart .length"))
  meter = (tab.bounding_box(css(".target", text: "3 m")).x + 1.0 - bars[0].x) / 3.0
  for i, length in [2.8, 3.2, 3.6, 4.2, 5.0, 6.0, 7.0, 9.0] {
    expect bars[i].x == bars[0].x and bars[i].width.is_near(length * meter, 1.0)
  }
}

test "each choice counts its roads, in either order, and is disabled if it has none" {
  expect open_logbook(log_scoring(three_nights, old_nights: 1)).texts(css("[role=tab]")) == [
    "All 18 roads", "Lit 9 roads", "Unlit 9 roads", "Straights 6 roads", "Bends 6 roads",
    "Hills 6 roads",
  ]
  tab = open_logbook(log_of_three(count: 1))
  expect tab.texts(css("[role=tab]")).filter(label => tab.is_disabled(label))
    == ["Lit 0 roads", "Straights 0 roads", "Hills 0 roads"]
}

test "the chart goes back to all roads if another tab takes away the kind that she chose" {
  tab = open_logbook(log_of_three())
  tab.click("Hills 1 road")
  tab.store(:local, "logbook", log_of_three(count: 1))
  expect tab.texts(css("[aria-selected=true]")) == ["All 1 road"]
  expect slip(tab) == "Your spacing first slips at dash 2, which you make 4.5 m."
  tab.store(:local, "logbook", none)
  expect not tab.is_visible(css(".chart"))
}

test "her choice of roads outlasts closing the logbook, but not a reload" {
  tab = open_logbook(log_scoring(three_nights[..6]))
  for label in ["Hills 2 roads", "Back", "Logbook"] { tab.click(label) }
  expect tab.texts(css("[aria-selected=true]")) == ["Hills 2 roads"]
  tab.reload()
  tab.click("Logbook")
  expect tab.texts(css("[aria-selected=true]")) == ["All 6 roads"]
}
