// Draws the things that stand beside the road.
import ../worksite { Worksite }
import ./brush { Brush, Color, rgb }
import ./camera { Pixel }
import ./scenery { Prop }
import ./sky { haze }
import ./space { Point, ease }

const lamp_height = 5.2
const lamplight = rgb(255, 196, 120)

// A crown is a few balls, which look right from any side. These are their centers and radiuses, for
// a tree whose size is 1.
const crown = [
  (Point { right: -0.5, up: 1.35, ahead: 0.3 }, 0.72),
  (Point { right: 0.55, up: 1.45, ahead: 0.2 }, 0.68),
  (Point { right: 0.05, up: 1.3, ahead: -0.5 }, 0.66),
  (Point { right: 0.0, up: 2.0, ahead: 0.0 }, 0.74),
]

// The outline of a tuft of grass, whose height is 1.
const blades = [
  (-0.3, 0.0), (-0.75, -0.55), (-0.2, -0.2), (-0.3, -0.9), (-0.03, -0.25), (0.15, -1.0),
  (0.14, -0.25), (0.55, -0.75), (0.28, -0.17), (0.85, -0.35), (0.35, 0.0),
]

pub fn draw(brush: Brush, site: Worksite, prop: Prop) {
  match prop.kind {
    :tree(size) => draw_tree(brush, prop.foot, size)
    :tuft(size) => draw_tuft(brush, prop.foot, size)
    :lamppost(along, side) => draw_lamppost(brush, prop.foot, site.point(along, across: side * 2.2))
  }
}

// Light lies on the ground, so it's drawn before anything that stands there.
pub fn draw_light(brush: Brush, site: Worksite, prop: Prop) {
  :lamppost(along, side) = prop.kind else return
  across = side * 2.2
  (near, far) = (site.point(along - 5.5, across: across), site.point(along + 5.5, across: across))
  brush.pool(near, far, 5.0, lamplight, 0.19)
}

// Far things fade into the haze, but only while she's looking through it from the cab.
fn hazed(brush: Brush, color: Color, foot: Point) -> Color {
  color.toward(haze, 0.42 * ease(foot.ahead, 30.0, 280.0) * (1.0 - brush.camera.flatness))
}

fn draw_tree(brush: Brush, foot: Point, size: F64) {
  scale = size * brush.camera.scale_at(foot)
  base = brush.camera.project(foot) else return
  if base.x < -2.0 * scale or base.x > brush.camera.width() + 2.0 * scale { return }

  shade = hazed(brush, rgb(7, 17, 22).toward(rgb(20, 44, 46), brush.camera.flatness), foot)
  fork = brush.camera.project(foot.raised(size)) else return
  brush.line([base, fork], 0.16 * scale, shade.css())
  for i, (offset, radius) in crown {
    center = brush.camera.project(foot + offset * size) else continue
    moonlit = shade.toward(rgb(52, 84, 96), 0.3 + 0.06 * F64(i))
    brush.disc(center, radius * scale, moonlit.css())
    brush.disc(center + Pixel { x: -0.06, y: 0.06 } * scale, (radius - 0.05) * scale, shade.css())
  }
}

fn draw_tuft(brush: Brush, foot: Point, size: F64) {
  base = brush.camera.project(foot) else return
  height = size * brush.camera.scale_at(foot)
  lean = if foot.ahead.floor_mod(0.2) < 0.1 { -1.0 } else { 1.0 }
  in_beam = (1.0 - ease(foot.right.abs(), 2.0, 11.0)) * (1.0 - ease(foot.ahead, 15.0, 70.0))
  color = rgb(22, 42, 45).toward(rgb(66, 84, 62), in_beam)
  outline = blades.map(((x, y)) => base + Pixel { x: x * lean, y } * height)
  brush.fill_pixels(outline, color.css(1.0 - 0.6 * brush.camera.flatness))
}

// `under_lamp` is the place on the road that the lamp hangs over.
fn draw_lamppost(brush: Brush, foot: Point, under_lamp: Point) {
  lamp = under_lamp.raised(lamp_height)
  elbow = (foot * 0.75 + under_lamp * 0.25).raised(lamp_height - 0.05)
  pole = [foot, foot.raised(lamp_height - 0.5), elbow, lamp]
  scale = brush.camera.scale_at(foot)
  steel = hazed(brush, rgb(104, 100, 102), foot)
  brush.line(pole.filter_map(point => brush.camera.project(point)), 0.09 * scale, steel.css())

  bulb = brush.camera.project(lamp) else return
  brush.halo(bulb, 1.5 * scale, lamplight, 0.34)
  brush.disc(bulb, max(0.8, 0.13 * scale), "#fff3dc")
}
