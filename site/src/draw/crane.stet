// The camera's path from the driver's seat to high over the road.
import math { pi }

import ../rules/frame { Frame, visor_height }
import ../rules/road { eye_height }
import ../rules/score { job_length }
import ../worksite { Worksite }
import ./camera { Camera, Pixel }
import ./land
import ./space { Point, ease, mix }

// The overhead view begins this many meters along the road, which is behind the truck.
const first_shown = -7.0

// In the cab, the camera pivots about a point this many meters ahead.
const pivot_distance = 16.0

// A wide window shows the road from left to right, and a narrow one from bottom to top.
pub fn is_sideways(frame: Frame) -> Bool { frame.width >= 720 }

// The pixels that review.css covers at the bottom of the stage. Until the panel has its full width,
// its headline may take two lines.
pub fn panel_height(frame: Frame) -> F64 {
  if not is_sideways(frame) { return 236.0 }
  if frame.width < 930 { 214.0 } else { 190.0 }
}

// How many meters along the road the overhead view ends. It takes in the job and all of her marks.
pub fn last_shown_for(site: Worksite, reaches: [Int]) -> F64 {
  site.along(max(job_length, reaches.last() else 0))
}

// `lift` is 0 in the cab. At 1, the camera looks straight down on the road as far as `last_shown`.
pub fn camera_at(lift: F64, frame: Frame, site: Worksite, last_shown: F64) -> Camera {
  seat = Camera.in_cab(frame)
  if lift == 0.0 { return seat }

  room = Pixel { x: seat.width(), y: seat.height() - panel_height(frame) - F64(visor_height) }
  middle = Pixel { x: room.x / 2.0, y: F64(visor_height) + room.y / 2.0 }
  (subject, size) = bounds(site, last_shown)
  height = seat.focal() / fitting_scale(frame, room, size)

  // The camera backs away before it tilts far, which keeps the nearer dashes in the picture.
  rise = ease(lift, 0.0, 1.0)
  pivot = Point { ahead: pivot_distance }
  Camera {
    frame,
    center: seat.center + (middle - seat.center) * ease(lift, 0.0, 0.7),
    subject: pivot + (subject - pivot) * rise,
    distance: mix(pivot_distance, height, rise),
    pitch: pi / 2.0 * rise.pow(1.4),
    yaw: if is_sideways(frame) { mix(0.0, -pi / 2.0, ease(lift, 0.4, 1.0)) } else { 0.0 },
    flatness: ease(lift, 0.6, 1.0),
  }
}

// The middle and the size of a box around the road that's shown.
fn bounds(site: Worksite, last_shown: F64) -> (Point, Point) {
  points = site.strip(first_shown, last_shown, 0.0, 0.0)
  left = points.map(point => point.right).min() else panic("a strip has corners")
  right = points.map(point => point.right).max() else panic("a strip has corners")
  far = site.point(last_shown).ahead
  middle = Point { right: (left + right) / 2.0, up: -eye_height, ahead: (first_shown + far) / 2.0 }
  (middle, Point { right: right - left, ahead: far - first_shown })
}

// The most pixels to a meter that leave room for the labels beside the road.
fn fitting_scale(frame: Frame, room: Pixel, size: Point) -> F64 {
  (length, breadth) = if is_sideways(frame) {
    (room.x - 90.0, room.y)
  } else {
    (room.y - 36.0, room.x)
  }

  min(length / size.ahead, (breadth - 210.0) / (size.right + 2.0 * land.verge_edge))
}
