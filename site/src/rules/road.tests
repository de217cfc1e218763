test "a straight road is level, and its stations are 5 cm apart" {
  stations = Layout { shape: :straight }.survey()
  expect stations[200] == Station { right: -450, up: -3600, ahead: 10_000 }
  expect stations[5000] == Station { right: -450, up: -3600, ahead: 250_000 }
}

test "on a map, 20 stations make a meter, whatever the shape" {
  shape = each(Shape.straight, Shape.bend, Shape.hill)
  stations = Layout { shape, variation: each(0.0, 1.0) }.survey()
  for i in 20..stations.size by 20 {
    (near, far) = (stations[i - 20], stations[i])
    expect far.ahead > near.ahead
    expect F64(far.right - near.right).hypot(F64(far.ahead - near.ahead)).is_near(1000.0, 2.0)
  }
}

test "a mirrored bend turns the other way" {
  expect Layout { shape: :bend }.survey()[1000].right > 4000
  expect Layout { shape: :bend, is_mirrored: true }.survey()[1000].right < -4000
}

test "a hill rises above the driver's eye, and falls again" {
  stations = Layout { shape: :hill, variation: 0.0 }.survey()
  expect [stations[200].up, stations[2100].up, stations[5000].up] == [-3600, 1400, -3600]
}

test "a steeper hill has the same foot and height, and is halfway up halfway to its top" {
  stations = Layout { shape: :hill, variation: 1.0, summit: 65 }.survey()

  // These are 14, 39.5 and 65 m ahead.
  expect [stations[280].up, stations[790].up, stations[1300].up] == [-3600, 150, 3900]
  expect stations[300].up > -3600 and stations.all(station => station.up <= 3900)
}
