// The surveyor's overlay, which sets her dashes beside the ones that were asked for.
import browser

import ../rules/marks { mark_count }
import ../rules/score { Dash }
import ../wording
import ../worksite { Worksite }
import ./brush { Brush, Color, rgb }
import ./camera { Pixel }
import ./crane
import ./land
import ./paint { crew_dashes, crew_white, wet_yellow }
import ./space { Point, mix }

const true_teal = rgb(94, 234, 212)

// Draws the true dashes in the lane to the right, each tied to the one that she painted for it.
pub fn draw_truth(brush: Brush, site: Worksite, reaches: [Int]) {
  across = mix(1.0, max(1.7, meters_in(brush, site, 16.0)), brush.camera.flatness)
  truth = score.true_dashes()
  for i, hers in score.dashes(reaches) {
    ribbon = swerve(site, truth[i].from, across, hers.from)
      + swerve(site, truth[i].to, across, hers.to).reversed()
    brush.fill(ribbon, true_teal.css(0.16))
  }

  for dash in truth {
    paint.draw_dash(brush, site, dash, true_teal.css(), across: across)
  }
}

// A path that follows the road from a place in the lane to a place on the center line.
fn swerve(site: Worksite, from: Int, across: F64, to: Int) -> List<Point> {
  List.filled_by(25, i => {
    share = F64(i) / 24.0
    site.point(mix(site.along(from), site.along(to), share), across: mix(across, 0.0, share))
  })
}

// Writes each dash's length beside it. This is for the view from overhead.
pub fn draw_lengths(brush: Brush, site: Worksite, reaches: [Int]) {
  spacing = meters_in(brush, site, if crane.is_sideways(brush.camera.frame) { 62.0 } else { 19.0 })
  dashes = crew_dashes + score.dashes(reaches)
  middles = dashes.map(dash => site.along(dash.from + dash.length() / 2))
  last_shown = site.along(max(score.target(mark_count - 1), reaches.last() else 0))
  for i, label_along in spread_out(middles, spacing, last_shown) {
    color = if i < crew_dashes.size { crew_white } else { wet_yellow }
    draw_measure(
      brush,
      site,
      dashes[i],
      -1.0,
      wording.meters(dashes[i].length()),
      label_along,
      color,
    )
  }

  asked = Dash { from: score.target(0), to: score.target(mark_count - 1) }
  middle = site.along(asked.from + asked.length() / 2)
  caption = if crane.is_sideways(brush.camera.frame) { "Where they belong" } else { "Correct" }
  draw_measure(brush, site, asked, 1.0, caption, middle, true_teal)
  if site.crest() is some(crest) { draw_crest(brush, site, crest) }
}

// Moves labels apart where they're crowded, without pushing any past `limit`.
fn spread_out(take places: List<F64>, spacing: F64, limit: F64) -> List<F64> {
  var spread = places
  for i in 1..spread.size { spread[i] = max(spread[i], spread[i - 1] + spacing) }
  for i in 0..spread.size {
    spread[i] = min(spread[i], limit - F64(spread.size - 1 - i) * spacing)
  }

  spread
}

expect spread_out([0.0, 1.0, 20.0, 29.0, 30.0], 4.0, 30.0) == [0.0, 4.0, 20.0, 26.0, 30.0]

// How many meters a number of pixels covers.
fn meters_in(brush: Brush, site: Worksite, pixels: F64) -> F64 {
  pixels / brush.camera.scale_at(site.point(site.along(0)))
}

// A place that's some pixels off one side of the road, where -1 is the left.
fn beside(brush: Brush, site: Worksite, along: F64, side: F64, pixels: F64) -> Pixel? {
  edge = max(land.half_width + 0.7, meters_in(brush, site, 18.0))
  brush.camera.project(site.point(along, across: side * (edge + meters_in(brush, site, pixels))))
}

fn draw_measure(
  brush: Brush,
  site: Worksite,
  dash: Dash,
  side: F64,
  text: Str,
  label_along: F64,
  color: Color,
) {
  (from, to) = (site.along(dash.from), site.along(dash.to))
  spine = List.filled_by(13, i => (mix(from, to, F64(i) / 12.0), 12.0))
  bracket = [(from, 5.0)] + spine + [(to, 5.0)]
  leader = [((from + to) / 2.0, 12.0), (label_along, 22.0)]
  for path in [bracket, leader.list()] {
    pixels = path.filter_map(((along, out)) => beside(brush, site, along, side, out))
    brush.line(pixels, 1.5, color.css(0.8))
  }

  write(brush, site, label_along, side, text, color)
}

fn draw_crest(brush: Brush, site: Worksite, crest: F64) {
  color = rgb(160, 176, 200)
  brush.line(
    [-1.0, 1.0].filter_map(side => beside(brush, site, crest, side, 8.0 + 14.0 * side)),
    1.0,
    color.css(),
  )
  write(brush, site, crest, 1.0, "Crest", color)
}

// Writes text beside the road. It runs along a sideways road, and away from an upright one.
fn write(brush: Brush, site: Worksite, along: F64, side: F64, text: Str, color: Color) {
  at = beside(brush, site, along, side, 26.0) else return
  heading = (beside(brush, site, along + 1.0, side, 26.0) else return) - at
  pen = brush.pen
  pen.save()
  pen.translate(at.x, at.y)
  if crane.is_sideways(brush.camera.frame) {
    pen.rotate(heading.y.atan2(heading.x))
    pen.font = "600 16px system-ui, sans-serif"
    pen.text_align = :center
    pen.text_baseline = if side < 0.0 { :bottom } else { :top }
  } else {
    pen.font = "600 13px system-ui, sans-serif"
    pen.text_align = if side < 0.0 { :right } else { :left }
    pen.text_baseline = :middle
  }

  pen.line_width = 4
  pen.stroke_style = "rgb(7 12 16 / 0.8)"
  pen.stroke_text(text, 0, 0)
  pen.fill_style = color.css()
  pen.fill_text(text, 0, 0)
  pen.restore()
}
