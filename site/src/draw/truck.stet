// The crew's truck, as it's seen from above.
import ../rules/road { eye_height, eye_offset }
import ./brush { Brush, Color, rgb }
import ./space { Point }

const amber = rgb(255, 170, 40)

// The truck is made of boxes, in meters. `back` and `front` are measured from the driver, and
// `bottom` and `top` from the asphalt. Each may cover those before it, for a camera that's behind.
table Block  | back: F64 | front: F64 | half_width: F64 | bottom: F64 | top: F64 | color: Color {
  hood       | 0.9       | 2.0        | 1.05            | 0.5         | 2.0      | rgb(170, 104, 26)
  windshield | 0.4       | 0.9        | 1.1             | 2.0         | 2.7      | rgb(18, 28, 48)
  cab        | -1.2      | 0.4        | 1.2             | 0.5         | 3.1      | rgb(190, 118, 28)
  bed        | -6.0      | -1.3       | 1.2             | 0.4         | 1.3      | rgb(52, 58, 74)
  front_tank | -3.4      | -1.7       | 0.8             | 1.3         | 2.3      | rgb(140, 148, 166)
  back_tank  | -5.5      | -3.8       | 0.8             | 1.3         | 2.3      | rgb(140, 148, 166)
}

pub fn draw(brush: Brush, opacity: F64) {
  for block in Block.all { draw_block(brush, block, opacity) }
  for side in [-0.8, 0.8] {
    beacon = place(side, 3.2, -0.3)
    pixel = brush.camera.project(beacon) else continue
    scale = brush.camera.scale_at(beacon)
    brush.halo(pixel, 3.5 * scale, amber, 0.16 * opacity)
    brush.disc(pixel, 0.18 * scale, rgb(255, 244, 214).css(opacity))
  }
}

// The truck straddles the center line, which is to the driver's left.
fn place(across: F64, height: F64, ahead: F64) -> Point {
  Point { right: across - eye_offset, up: height - eye_height, ahead }
}

fn draw_block(brush: Brush, block: Block, opacity: F64) {
  (left, right) = (-block.half_width, block.half_width)
  plan = [(left, block.back), (right, block.back), (right, block.front), (left, block.front)]
  roof = plan.map(((across, ahead)) => place(across, block.top, ahead))
  floor = plan.map(((across, ahead)) => place(across, block.bottom, ahead))
  for i in 0..4 {
    next = (i + 1) % 4
    brush.fill([floor[i], floor[next], roof[next], roof[i]], (block.color * 0.5).css(opacity))
  }

  brush.fill(roof, block.color.css(opacity))
}
