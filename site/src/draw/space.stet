// Places in the world, in meters from the driver's eye.
import ../rules/road { Station, station_gap }

pub data Point { right: F64 = 0.0, up: F64 = 0.0, ahead: F64 = 0.0 }
pub Point is vector

pub fn Point.raised(self, by: F64) -> Point { Point { ..self, up: @up + by } }

pub fn meters(centimeters: Int) -> F64 { F64(centimeters) / 100.0 }

pub fn mix(from: F64, to: F64, share: F64) -> F64 { from + (to - from) * share }

// Rises smoothly from 0 to 1 as `value` goes from `from` to `to`.
pub fn ease(value: F64, from: F64, to: F64) -> F64 {
  share = ((value - from) / (to - from)).clamp(0.0, 1.0)
  share * share * (3.0 - 2.0 * share)
}

fn point_of(station: Station) -> Point {
  Point { right: F64(station.right), up: F64(station.up), ahead: F64(station.ahead) } / 1000.0
}

// The point that's `along` a road, and `across` to the right of its center line.
// Behind the truck, the road goes straight back.
pub fn on_road(stations: [Station], along: F64, across: F64 = 0.0) -> Point {
  // The heading is taken over a meter, since rounding would make a shorter stretch wobble.
  span = 100 / station_gap
  position = max(along, 0.0) / meters(station_gap)
  index = position.floor().to_int_clamped(0, stations.size - 1 - span)
  here = point_of(stations[index])
  forward = point_of(stations[index + span]) - here
  sideways = Point { right: forward.ahead, ahead: -forward.right }
  step = point_of(stations[index + 1]) - here
  here + step * (position - F64(index)) + forward * min(along, 0.0) + sideways * across
}

// The outline of a strip of road, from one distance to another and between two offsets across it.
pub fn strip(stations: [Station], from: F64, to: F64, left: F64, right: F64) -> List<Point> {
  pieces = (to - from).ceil().to_int_clamped(1, 400)
  alongs = List.filled_by(pieces + 1, i => mix(from, to, F64(i) / F64(pieces)))
  alongs.map(along => on_road(stations, along, left))
    + alongs.reversed().map(along => on_road(stations, along, right))
}
