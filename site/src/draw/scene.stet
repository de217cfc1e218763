// Draws the whole picture, from back to front.
import browser

import ../rules/frame { Frame }
import ../worksite { Worksite }
import ./brush { Brush }
import ./cab
import ./camera { Camera }
import ./land
import ./paint
import ./sky

// Everything that the picture shows, apart from the road itself.
pub data Scene { frame: Frame }

pub fn draw(pen: CanvasRenderingContext2D, site: Worksite, scene: Scene) {
  brush = Brush { pen, camera: Camera.in_cab(scene.frame) }
  pen.line_cap = :round
  sky.draw(brush)
  land.draw(brush, site)
  paint.draw_crew_dashes(brush, site)
  cab.draw(brush)
}
