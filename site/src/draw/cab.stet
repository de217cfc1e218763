// The inside of the truck, which frames the windshield.
import browser
import math { tau }

import ../rules/frame { dashboard_height }
import ./brush { Brush }
import ./camera { Pixel }

const trim = "#07090f"
const trim_edge = "rgb(255 190 90 / 0.16)"

// The cab slides down and fades as the camera leaves it, and is gone when `departure` reaches 1.
pub fn draw(brush: Brush, departure: F64) {
  brush.pen.save()
  brush.pen.global_alpha = 1.0 - departure
  brush.pen.translate(0, 160.0 * departure)

  // A narrow window sees only the middle of the windshield.
  if brush.camera.width() > 760.0 {
    draw_pillar(brush, 0.0, 1.0)
    draw_pillar(brush, brush.camera.width(), -1.0)
    draw_wiper(brush)
  }

  draw_cowl(brush)
  if brush.camera.width() > 760.0 { draw_wheel(brush) }
  brush.pen.restore()
}

fn sill(brush: Brush) -> F64 { brush.camera.height() - F64(dashboard_height) }

fn draw_pillar(brush: Brush, edge: F64, inward: F64) {
  pen = brush.pen
  bottom = sill(brush)
  pen.begin_path()
  pen.move_to(edge - inward * 9.0, -200)
  pen.line_to(edge + inward * 130.0, -200)
  pen.line_to(edge + inward * 130.0, 43)
  pen.bezier_curve_to(edge + inward * 70.0, 43, edge + inward * 60.0, 64, edge + inward * 55.0, 120)
  pen.line_to(edge + inward * 14.0, bottom)
  pen.line_to(edge - inward * 9.0, bottom)
  fill_trim(brush)
}

// The cowl dips in the middle, where it mustn't cover the crew's first dash.
fn draw_cowl(brush: Brush) {
  pen = brush.pen
  (width, bottom) = (brush.camera.width(), sill(brush))
  rise = width * 0.035
  pen.begin_path()
  pen.move_to(-9, bottom - rise)
  pen.quadratic_curve_to(width / 2.0, bottom + rise, width + 9.0, bottom - rise)
  pen.line_to(width + 9.0, brush.camera.height() + 9.0)
  pen.line_to(-9, brush.camera.height() + 9.0)
  fill_trim(brush)
}

fn draw_wiper(brush: Brush) {
  pivot = Pixel { x: brush.camera.width() * 0.62, y: sill(brush) + 6.0 }
  elbow = pivot + Pixel { x: 0.17, y: -0.04 } * brush.camera.width()
  blade = Pixel { x: 0.11, y: -0.017 } * brush.camera.width()
  brush.line([pivot, elbow], 7.0, trim)
  brush.line([elbow - blade, elbow + blade], 5.0, trim)
}

fn draw_wheel(brush: Brush) {
  radius = 0.14 * brush.camera.width()
  hub = Pixel { x: 0.22 * brush.camera.width(), y: sill(brush) + 0.5 * radius }
  for (width, lift, style) in [(0.17, 1.5, trim_edge), (0.17, 0.0, "#0c0f17")] {
    brush.pen.begin_path()
    brush.pen.arc(hub.x, hub.y - lift, radius, 0, tau)
    brush.pen.line_width = width * radius
    brush.pen.stroke_style = style
    brush.pen.stroke()
  }
}

fn fill_trim(brush: Brush) {
  brush.pen.fill_style = trim
  brush.pen.fill()
  brush.pen.line_width = 1.5
  brush.pen.stroke_style = trim_edge
  brush.pen.stroke()
}
