// The briefing can be read, and is clear of the crew's dashes and the dashboard.
import random
import test_tabs { BoundingBox, css }

import ../draw/camera { Camera }
import ../driver { open_road, open_road_or_warm_up }
import ../rules/frame { Frame, dashboard_height }
import ../worksite { site_or_warm_up }
import ./measuring { bottom, over_briefing, windows }

with test_tabs

test "the briefing can be read in full, and leaves the crew's dashes in view" {
  set_time_limit(120s)
  number: Size? = each(none, 0, 1, 15)
  site = site_or_warm_up(number)
  tab = open_road_or_warm_up(number)
  for (width, height) in windows[..] + [(320, 540), (720, 540)] {
    tab.resize(width, height)

    // Only a hill's is ever left out, and only in a short window.
    is_shown = site.stop.layout.shape != :hill or height >= 540
    expect (width, height, tab.is_visible(css(".briefing"))) == (width, height, is_shown)
    if not is_shown { continue }
    camera = Camera.in_cab(Frame(width, height))
    briefing = tab.bounding_box(css(".briefing"))
    expect tab.bounding_boxes(css(".briefing *")).all(line => bottom(line) <= bottom(briefing))
    expect bottom(briefing) <= camera.height() - F64(dashboard_height)
    for corner in camera.outline(site.strip(site.along(-900), site.along(0), -0.11, 0.11)) {
      expect not briefing.overlaps(BoundingBox {
        x: corner.x,
        y: corner.y,
        width: 1.0,
        height: 1.0,
      })
    }
  }
}

test "on a sideways phone, the dashboard doesn't lie over a hill's briefing" {
  tab = open_road(3)
  tab.resize(844, 390)
  for scroll in [0.0, 115.0, 115.0] {
    tab.scroll_by(css(".stage"), 0.0, scroll)
    expect over_briefing(tab) == []
  }

  expect tab.bounding_box(css(".stage")).y == -230.0
}

test "in any window and at any scroll, a briefing is clear of the dashboard or isn't shown" {
  set_time_limit(120s)

  // These are the longest briefing, a bend, and the hills whose briefings hang highest and lowest.
  tab = open_road_or_warm_up(each(none, 0, 2, 15))
  var rng = random.new(1)
  drawn = List.filled_by(12, i => (280 + rng.below(800), 300 + 30 * i + rng.below(30)))
  for (width, height) in windows[..] + drawn + [(320, 540), (720, 540)] {
    tab.resize(width, height)
    for scroll in [-1000.0, F64(rng.below(200)), 1000.0] {
      tab.scroll_by(css(".stage"), 0.0, scroll)
      expect (width, height, over_briefing(tab)) == (width, height, [])
    }
  }
}
