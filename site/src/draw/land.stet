// The fields and the asphalt, and the truck's headlights on them.
import ../worksite { Worksite }
import ./brush { Brush, rgb }
import ./sky { haze }

pub const half_width = 2.9
pub const verge_edge = half_width + 0.7

pub const road_start = -120.0
pub const road_end = 295.0

const field = rgb(14, 29, 33)
const verge = rgb(26, 35, 35)
const asphalt = rgb(33, 38, 52)
const headlight = rgb(255, 238, 200)

// The headlights are overlapping pools, each with its near and far ends, its spread and strength.
const beams = [(1.5, 13.0, 2.6, 0.12), (3.0, 24.0, 4.6, 0.15), (7.0, 48.0, 6.5, 0.12)]

pub fn draw_fields(brush: Brush) {
  horizon = brush.camera.horizon()
  brush.band(max(horizon, 0.0), brush.camera.height(), field.css(), field.css())
}

// Mist lies along the horizon, and hides where the road ends.
pub fn draw_mist(brush: Brush) {
  horizon = brush.camera.horizon()
  if horizon < -200.0 { return }
  depth = 60.0 * brush.camera.frame.scale()
  brush.band(horizon, horizon + depth, haze.toward(field, 0.55).css(0.9), field.css(0.0))
}

pub fn draw_road(brush: Brush, site: Worksite, from: F64, to: F64) {
  brush.fill(site.strip(from, to, -verge_edge, verge_edge), verge.css())
  brush.fill(site.strip(from, to, -half_width, half_width), asphalt.css())
  for side in [-1.0, 1.0] {
    edge = side * (half_width - 0.2)
    brush.fill(site.strip(from, to, edge - 0.05, edge + 0.05), "rgb(170 180 200 / 0.6)")
  }
}

// The hill's near face, which hides the road beyond the crest.
pub fn draw_hill(brush: Brush, site: Worksite, crest: F64) {
  ahead = site.point(crest).ahead
  var face = List.filled_by(81, i => site.ground(5.0 * F64(i - 40), ahead))
  face.push(site.ground(200.0, 10.0))
  face.push(site.ground(-200.0, 10.0))
  brush.fill(face, field.css())

  // Moonlight along the top shows the slope.
  for step in 0..12 {
    lower = List.filled_by(81, i => site.ground(5.0 * F64(40 - i), ahead - 4.0 * F64(step + 2)))
    brush.fill(face[..81] + lower, "rgb(110 160 170 / 0.012)")
  }
}

pub fn draw_headlights(brush: Brush, site: Worksite) {
  for (near, far, spread, strength) in beams {
    brush.pool(site.point(near), site.point(far), spread, headlight, strength)
  }
}
