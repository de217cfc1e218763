import test_tabs { css, open_tab }

test "the crew's dashes are drawn from 9 to 12 m, and from 15 to 18" with test_tabs {
  tab = open_tab("/")
  tab.resize(1000, 700)

  // The horizon is at 191. A point d meters away is 3600 / d below that, and 450 / d to the left.
  for (distance, is_painted) in [
    (8.8, false), (9.2, true), (11.8, true), (12.2, false), (14.8, false), (15.2, true),
    (17.8, true), (18.3, false),
  ] {
    color = tab.color_at(css("canvas"), 500.0 - 450.0 / distance, 191.0 + 3600.0 / distance)
    expect (color.b > 200) == is_painted
  }
}
