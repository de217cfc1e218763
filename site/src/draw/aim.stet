// The guides that show where her marks are, and where the next one would go.
import ../rules/score { Dash }
import ../worksite { Worksite }
import ./brush { Brush }
import ./camera { Pixel }
import ./paint { wet_yellow }

// `reach` is none if no mark can go on this row.
pub data Aim { row: Int, reach: Int? }

// Draws a tick across each mark, and a longer one across the mark that she has hold of.
pub fn draw_ticks(brush: Brush, site: Worksite, reaches: [Int], gripped: Size?) {
  for i, reach in reaches {
    center = brush.camera.project(site.point(site.along(reach))) else continue
    arm = Pixel { x: if gripped == i { 34.0 } else { 13.0 } }
    style = if gripped == i { "white" } else { wet_yellow.css(0.85) }
    brush.line([center - arm, center + arm], 1.0, style)
  }
}

pub fn draw_aim(brush: Brush, site: Worksite, reaches: [Int], aim: Aim) {
  // The line crosses the whole picture, so that a finger can steer it from the side.
  y = brush.camera.frame.y_of(aim.row)
  across = [Pixel { y }, Pixel { x: brush.camera.width(), y }]
  reach = aim.reach else {
    brush.line(across, 1.0, "rgb(255 140 120 / 0.22)")
    return
  }

  brush.line(across, 1.0, wet_yellow.css(0.25))
  if reaches.size % 2 == 1 and reaches.last() is some(begun) {
    dash = Dash { from: min(begun, reach), to: max(begun, reach) }
    paint.draw_dash(brush, site, dash, wet_yellow.css(0.6))
  }

  center = brush.camera.project(site.point(site.along(reach))) else return
  brush.halo(center, 26.0, wet_yellow, 0.22)
  brush.line([center - Pixel { x: 13.0 }, center + Pixel { x: 13.0 }], 1.0, "white")
  for side in [-1.0, 1.0] {
    tip = center + Pixel { x: 17.0 * side }
    base = tip + Pixel { x: 10.0 * side }
    brush.fill_pixels([tip, base + Pixel { y: 5.0 }, base - Pixel { y: 5.0 }], wet_yellow.css())
  }
}
