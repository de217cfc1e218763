// The surveyor's overlay, which sets her dashes beside the ones that were asked for.
import browser

import ../rules/score
import ../worksite { Worksite }
import ./brush { Brush, Color, rgb }
import ./crane
import ./labels { Label, Measure, Overlay }
import ./paint { crew_dashes, crew_white, wet_yellow }
import ./space { Point, mix }

const true_teal = rgb(94, 234, 212)
const crest_gray = rgb(160, 176, 200)

// Draws the true dashes in the lane to the right, each tied to the one that she painted for it.
pub fn draw_truth(brush: Brush, site: Worksite, reaches: [Int]) {
  legible = Overlay { camera: brush.camera, site }.meters_in(16.0)
  across = mix(1.0, max(1.7, legible), brush.camera.flatness)
  truth = score.true_dashes()
  for i, hers in score.dashes(reaches) {
    ribbon = swerve(site, truth[i].from, across, hers.from)
      + swerve(site, truth[i].to, across, hers.to).reversed()
    brush.fill(ribbon, true_teal.css(0.16))
  }

  for dash in truth {
    paint.draw_dash(brush, site, dash, true_teal.css(), across: across)
  }
}

// A path that follows the road from a place in the lane to a place on the center line.
fn swerve(site: Worksite, from: Int, across: F64, to: Int) -> List<Point> {
  List.filled_by(25, i => {
    share = F64(i) / 24.0
    site.point(mix(site.along(from), site.along(to), share), across: mix(across, 0.0, share))
  })
}

// Writes each dash's length beside it. This is for the view from overhead.
pub fn draw_lengths(brush: Brush, site: Worksite, reaches: [Int]) {
  overlay = Overlay { camera: brush.camera, site }
  for i, measure in overlay.lengths(reaches) {
    draw_measure(brush, measure, if i < crew_dashes.size { crew_white } else { wet_yellow })
  }

  draw_measure(brush, overlay.truth(), true_teal)
  if overlay.crest() is some(crest) { draw_measure(brush, crest, crest_gray) }
}

fn draw_measure(brush: Brush, measure: Measure, color: Color) {
  brush.line(measure.bracket, 1.5, color.css(0.8))
  brush.line(measure.leader, 1.5, color.css(0.8))
  if measure.label is some(label) { write(brush, label, color) }
}

fn write(brush: Brush, label: Label, color: Color) {
  pen = brush.pen
  pen.save()
  pen.translate(label.at.x, label.at.y)
  pen.rotate(label.angle)
  if crane.is_sideways(brush.camera.frame) {
    pen.font = "600 16px system-ui, sans-serif"
    pen.text_align = :center
    pen.text_baseline = if label.side == :left { :bottom } else { :top }
  } else {
    pen.font = "600 13px system-ui, sans-serif"
    pen.text_align = if label.side == :left { :right } else { :left }
    pen.text_baseline = :middle
  }

  pen.line_width = 4
  pen.stroke_style = "rgb(7 12 16 / 0.8)"
  pen.stroke_text(label.text, 0, 0)
  pen.fill_style = color.css()
  pen.fill_text(label.text, 0, 0)
  pen.restore()
}
