// The fields and the asphalt, and the truck's headlights on them.
import ../worksite { Worksite }
import ./brush { Brush, rgb }
import ./sky { haze }

pub const half_width = 2.9

const road_start = -120.0
const road_end = 295.0

const field = rgb(11, 24, 27)
const verge = rgb(26, 35, 35)
const asphalt = rgb(27, 31, 42)
const headlight = rgb(255, 238, 200)

pub fn draw(brush: Brush, site: Worksite) {
  horizon = brush.camera.horizon()
  brush.band(max(horizon, 0.0), brush.camera.height(), field.css(), field.css())
  if site.crest() is some(crest) {
    draw_road(brush, site, crest, road_end)
    draw_hill(brush, site, crest)
    draw_road(brush, site, road_start, crest)
  } else {
    draw_road(brush, site, road_start, road_end)
    depth = 90.0 * brush.camera.frame.scale()
    brush.band(horizon, horizon + depth, haze.toward(field, 0.55).css(), field.css(0.0))
  }

  draw_headlights(brush, site)
}

fn draw_road(brush: Brush, site: Worksite, from: F64, to: F64) {
  brush.fill(site.strip(from, to, -half_width - 0.7, half_width + 0.7), verge.css())
  brush.fill(site.strip(from, to, -half_width, half_width), asphalt.css())
  for side in [-1.0, 1.0] {
    edge = side * (half_width - 0.2)
    brush.fill(site.strip(from, to, edge - 0.05, edge + 0.05), "rgb(150 160 180 / 0.5)")
  }
}

// The hill's near face, which hides the road beyond the crest.
fn draw_hill(brush: Brush, site: Worksite, crest: F64) {
  ahead = site.point(crest).ahead
  var face = List.filled_by(81, i => site.ground(5.0 * F64(i - 40), ahead))
  face.push(site.ground(200.0, 10.0))
  face.push(site.ground(-200.0, 10.0))
  brush.fill(face, field.css())
}

fn draw_headlights(brush: Brush, site: Worksite) {
  for (near, far, spread, strength) in [
    (5.5, 22.0, 4.6, 0.2), (8.0, 45.0, 7.0, 0.13), (14.0, 80.0, 9.0, 0.07),
  ] {
    brush.pool(site.point(near), site.point(far), spread, headlight, strength)
  }
}
