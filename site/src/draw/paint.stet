// The paint on the road.
import ../rules/job { crew_length }
import ../rules/score { Dash, dash_length }
import ../worksite { Worksite }
import ./brush { Brush, Color, rgb }

pub const crew_white = rgb(240, 243, 248)
pub const wet_yellow = rgb(255, 197, 61)

pub const crew_dashes = [
  Dash { from: -crew_length, to: dash_length - crew_length },
  Dash { from: -dash_length, to: 0 },
]

// A dash is drawn wider than this when the camera is too high for it to show.
const half_width = 0.11

pub fn draw_dash(brush: Brush, site: Worksite, dash: Dash, style: Str, across: F64 = 0.0) {
  (from, to) = (site.along(dash.from), site.along(dash.to))
  legible = 3.0 * brush.camera.flatness / brush.camera.scale_at(site.point(from))
  half = max(half_width, legible)
  brush.fill(site.strip(from, to, across - half, across + half), style)
}

pub fn draw_crew_dashes(brush: Brush, site: Worksite) {
  for dash in crew_dashes { draw_dash(brush, site, dash, crew_white.css()) }
}

pub fn draw_her_dashes(brush: Brush, site: Worksite, reaches: [Int]) {
  for dash in score.dashes(reaches) { draw_dash(brush, site, dash, wet_yellow.css()) }
}
