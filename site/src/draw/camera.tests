import ../rules/road { Layout, Shape }
import ../rules/sight { Sight }
import ./space { meters, on_road }

test "from the cab, each spot is drawn on the row that the rules give it" {
  frame = each(Frame(320, 620), Frame(1280, 800))
  sight = Sight(Layout { shape: each(Shape.straight, Shape.bend, Shape.hill) }.survey(), 1800)
  for spot in 0..sight.spots.size {
    point = on_road(sight.stations, meters(sight.distance(spot)))
    pixel = Camera.in_cab(frame).project(point) else panic("a spot is in front of the truck")
    row = sight.first_row + spot
    expect frame.y_of(row + 1) < pixel.y <= frame.y_of(row) + 0.001
    expect 0.0 < pixel.x < F64(frame.width)
  }
}

test "a polygon that passes behind the camera is cut off in front of it" {
  corners = [Point { ahead: -1.5, up: -1.0 }, Point { ahead: 2.0, up: -1.0 }, Point { ahead: -1.5 }]
  pixels = Camera.in_cab(Frame(320, 620)).outline(corners)
  expect pixels.size == 3 and pixels[1] == Pixel { x: 160.0, y: 611.0 }
}
