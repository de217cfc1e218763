// Draws the whole picture, from back to front.
import browser

import ../rules/frame { Frame }
import ../worksite { Worksite }
import ./aim { Aim }
import ./brush { Brush }
import ./cab
import ./camera { Camera }
import ./land
import ./paint
import ./sky

// Everything that the picture shows, apart from the road itself.
pub data Scene { frame: Frame, reaches: List<Int>, aim: Aim?, gripped: Size? }

pub fn draw(pen: CanvasRenderingContext2D, site: Worksite, scene: Scene) {
  brush = Brush { pen, camera: Camera.in_cab(scene.frame) }
  pen.line_cap = :round
  sky.draw(brush)
  land.draw(brush, site)
  paint.draw_crew_dashes(brush, site)
  paint.draw_her_dashes(brush, site, scene.reaches)
  aim.draw_ticks(brush, site, scene.reaches, scene.gripped)
  if scene.aim is some(aimed) { aim.draw_aim(brush, site, scene.reaches, aimed) }
  cab.draw(brush)
}
