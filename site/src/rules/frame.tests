import ./road { Layout }

test "a phone crops the picture, and a monitor enlarges it" {
  phone = Frame(360, 640)
  expect (phone.zoom, phone.horizon, phone.row_at(231)) == (100, 131, -100)
  monitor = Frame(1920, 1050)
  expect (monitor.zoom, monitor.horizon, monitor.row_at(478)) == (150, 328, -100)
}

test "pointing at where a row is drawn picks that row" (width: Pixels, height: Pixels) {
  frame = Frame(width, height)
  for row in lowest_row..=highest_row {
    expect frame.row_at(frame.y_of(row).round().to_int_clamped()) == row
  }
}

test "a straight road takes marks from 199 rows below the horizon to 23 below it" {
  sight = Sight(Layout { shape: :straight }.survey(), 1800)
  expect Frame(360, 640).marking_band(sight) == Band { top: 154, bottom: 331 }
  expect Frame(1920, 1050).marking_band(sight) == Band { top: 362, bottom: 628 }
}
