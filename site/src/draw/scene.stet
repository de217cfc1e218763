// Draws the whole picture, from back to front.
import browser

import ../rules/frame { Frame }
import ../rules/marks { mark_count }
import ../rules/score
import ../worksite { Worksite }
import ./aim { Aim }
import ./brush { Brush }
import ./cab
import ./crane
import ./land
import ./measures
import ./paint
import ./sky
import ./space { ease }
import ./truck

// Everything that the picture shows, apart from the road itself.
pub data Scene {
  frame: Frame,
  lift: F64,
  reaches: List<Int>,
  aim: Aim?,
  gripped: Size?,
  is_measured: Bool,
}

pub fn draw(pen: CanvasRenderingContext2D, site: Worksite, scene: Scene) {
  farthest = max(score.target(mark_count - 1), scene.reaches.last() else 0)
  camera = crane.camera_at(scene.lift, scene.frame, site, site.along(farthest))
  brush = Brush { pen, camera }
  pen.line_cap = :round
  sky.draw(brush)
  land.draw(brush, site)

  // During the first rise, the answer is held back until the camera is nearly there.
  pen.global_alpha = if scene.is_measured { 1.0 } else { ease(scene.lift, 0.8, 1.0) }
  if scene.reaches.size == mark_count { measures.draw_truth(brush, site, scene.reaches) }
  pen.global_alpha = 1
  paint.draw_crew_dashes(brush, site)
  paint.draw_her_dashes(brush, site, scene.reaches)
  if scene.lift == 0.0 and not scene.is_measured {
    aim.draw_ticks(brush, site, scene.reaches, scene.gripped)
  }

  if scene.aim is some(aimed) { aim.draw_aim(brush, site, scene.reaches, aimed) }
  if scene.lift > 0.25 { truck.draw(brush, ease(scene.lift, 0.25, 0.4)) }
  if scene.lift < 0.15 { cab.draw(brush, scene.lift / 0.15) }
  if scene.lift > 0.85 and scene.reaches.size == mark_count {
    pen.global_alpha = ease(scene.lift, 0.85, 1.0)
    measures.draw_lengths(brush, site, scene.reaches)
    pen.global_alpha = 1
  }
}
