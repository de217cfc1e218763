// Turns places in the world into places on the canvas.
import ../rules/frame { Frame }
import ../rules/road { eye_height }
import ../rules/sight { focal_length }
import ./space { Point, mix }

// Nothing is drawn that's less than this many meters in front of the lens.
const nearest_depth = 0.5

pub data Pixel { x: F64 = 0.0, y: F64 = 0.0 }
pub Pixel is vector

// The camera looks at `subject` from `distance` meters away, and draws it at `center`. It's tilted
// down by `pitch` and turned right by `yaw`, in radians. A `flatness` of 1 presses everything onto
// the ground, as a map does, so that a hill doesn't enlarge the dashes that are on it.
pub data Camera {
  frame: Frame,
  center: Pixel,
  subject: Point = Point {},
  distance: F64 = 0.0,
  pitch: F64 = 0.0,
  yaw: F64 = 0.0,
  flatness: F64 = 0.0,
}

pub fn Camera.in_cab(frame: Frame) -> Camera {
  Camera { frame, center: Pixel { x: F64(frame.width) / 2.0, y: F64(frame.horizon) } }
}

pub fn Camera.width(self) -> F64 { F64(@frame.width) }
pub fn Camera.height(self) -> F64 { F64(@frame.height) }
pub fn Camera.horizon(self) -> F64 { @center.y - @focal() * min(@pitch, 1.5).tan() }

pub fn Camera.focal(self) -> F64 { F64(focal_length) * @frame.scale() }

// The same point, measured from the lens along the camera's own axes.
fn Camera.relative(self, point: Point) -> Point {
  offset = Point { ..point, up: mix(point.up, -eye_height, @flatness) } - @subject
  forward = offset.ahead * @yaw.cos() + offset.right * @yaw.sin()
  Point {
    right: offset.right * @yaw.cos() - offset.ahead * @yaw.sin(),
    up: offset.up * @pitch.cos() + forward * @pitch.sin(),
    ahead: forward * @pitch.cos() - offset.up * @pitch.sin() + @distance,
  }
}

fn Camera.through_lens(self, seen: Point) -> Pixel {
  @center + Pixel { x: seen.right, y: -seen.up } * (@focal() / seen.ahead)
}

// Returns none for a point that's behind the camera.
pub fn Camera.project(self, point: Point) -> Pixel? {
  seen = @relative(point)
  if seen.ahead < nearest_depth { none } else { @through_lens(seen) }
}

// How many pixels a meter covers at a point.
pub fn Camera.scale_at(self, point: Point) -> F64 {
  @focal() / max(nearest_depth, @relative(point).ahead)
}

// Projects a polygon, and cuts off whatever is behind the camera.
pub fn Camera.outline(self, corners: [Point]) -> List<Pixel> {
  seen = corners.map(corner => @relative(corner))
  var pixels = List<Pixel>()
  for i, from in seen {
    to = seen[(i + 1) % seen.size]
    if from.ahead >= nearest_depth { pixels.push(@through_lens(from)) }
    if (from.ahead >= nearest_depth) != (to.ahead >= nearest_depth) {
      share = (nearest_depth - from.ahead) / (to.ahead - from.ahead)
      pixels.push(@through_lens(from + (to - from) * share))
    }
  }

  pixels
}
