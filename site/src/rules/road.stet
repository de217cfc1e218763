// The shape of a road, surveyed from the driver's eye.
import math { pi, tau }

// A road is surveyed at stations that are this many centimeters apart, measured along it on a
// map. A hill's slope adds less than 1% to that, or 3% on the steepest that she can practice.
pub const station_gap = 5

const station_count = 6000

// The driver's eye is this many meters above the asphalt, and this far right of the center line.
pub const eye_height = 3.6
pub const eye_offset = 0.45

// These are in millimeters. The rules use whole numbers, so that they can be proved exactly.
pub type Offset = Int where -1_000_000 <= it <= 1_000_000
pub type Depth = Int where 1 <= it <= 1_000_000

// A point of the center line, measured from the driver's eye.
pub data Station { right: Offset, up: Offset, ahead: Depth }

pub type Shape = straight | bend | hill

// How many meters ahead the top of a hill is. Only practice brings it nearer than usual.
pub const usual_summit = 105
pub type Summit = Int where 45 <= it <= usual_summit

// `variation` runs from 0 to 1, and makes a bend tighter or a hill higher.
pub data Layout {
  shape: Shape,
  variation: F64 = 0.5,
  is_mirrored: Bool = false,
  summit: Summit = usual_summit,
}

pub fn Layout.is_steepened(self) -> Bool { @summit != usual_summit }

// The same hill, squeezed into a shorter climb.
pub fn Layout.steeper(self) -> Layout? {
  if @shape != :hill { return none }
  Layout { ..self, summit: try Summit.of(@summit - 10) }
}

// How many meters the center line is to the right of the eye, at a depth in meters.
fn Layout.right_at(self, ahead: F64) -> F64 {
  if @shape != :bend { return -eye_offset }

  // The swing grows with distance, so that the bend fills a narrow windshield without leaving it.
  swing = 0.135 * 160.0 * (ahead / 160.0).tanh()
  wavelength = 150.0 - 30.0 * @variation
  side = if @is_mirrored { -1.0 } else { 1.0 }
  side * swing * (tau * (ahead - 16.0) / wavelength).sin() - eye_offset
}

// How many meters the land has risen, at a depth in meters. It's level from left to right, so
// nothing but a nearer stretch of the center line has to be checked for being in the way.
pub fn Layout.rise_at(self, ahead: F64) -> F64 {
  if @shape != :hill { return 0.0 }

  foot = 14.0
  climbed = ((ahead - foot) / (F64(@summit) - foot)).clamp(0.0, 2.0)
  (5.0 + 2.5 * @variation) * (1.0 - (pi * climbed).cos()) / 2.0
}

// Walks the center line in equal steps, from beside the driver to 300 meters away.
pub fn Layout.survey(self) -> List<Station> {
  step = F64(station_gap) / 100.0
  var stations = List<Station>(), ahead = 0.0
  for _ in 0..station_count {
    stations.push(Station {
      right: millimeters(@right_at(ahead)),
      up: millimeters(@rise_at(ahead) - eye_height),
      ahead: max(1, millimeters(ahead)),
    })

    // On a bend, a step along the road gains less than a step in depth.
    ahead += step * step / step.hypot(@right_at(ahead + step) - @right_at(ahead))
  }

  stations
}

fn millimeters(meters: F64) -> Offset {
  (meters * 1000.0).round().to_int(-1_000_000, 1_000_000) else panic("a road is under 1 km long")
}
