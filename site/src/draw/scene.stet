// Draws the whole picture, from back to front.
import browser

import ../rules/frame { Frame }
import ../rules/marks { mark_count }
import ../worksite { Worksite }
import ./aim { Aim }
import ./brush { Brush }
import ./cab
import ./crane
import ./land
import ./measures
import ./paint
import ./props
import ./scenery { Prop }
import ./sky
import ./space { ease }
import ./truck

// Everything that the picture shows, apart from the road itself.
pub data Scene {
  frame: Frame,
  lift: F64,
  reaches: List<Int>,
  aim: Aim?,
  gripped: Size?,
  is_measured: Bool,
}

pub fn draw(pen: CanvasRenderingContext2D, site: Worksite, roadside: [Prop], scene: Scene) {
  last_shown = crane.last_shown_for(site, scene.reaches)
  brush = Brush { pen, camera: crane.camera_at(scene.lift, scene.frame, site, last_shown) }
  pen.line_cap = :round
  pen.line_join = :round
  draw_world(brush, site, roadside)

  // The paint comes after the props, so that not even a lamppost can hide a mark.
  draw_paint(brush, site, scene)
  if scene.lift > 0.25 { truck.draw(brush, ease(scene.lift, 0.25, 0.4)) }
  if scene.lift < 0.15 { cab.draw(brush, scene.lift / 0.15) }
  if scene.reaches.size == mark_count {
    brush.faded(
      ease(scene.lift, 0.85, 1.0),
      () => measures.draw_lengths(brush, site, scene.reaches),
    )
  }
}

fn draw_world(brush: Brush, site: Worksite, roadside: [Prop]) {
  sky.draw(brush)
  land.draw_fields(brush)
  if site.crest() is some(crest) {
    beyond = roadside.count(prop => prop.foot.ahead > site.point(crest).ahead)
    land.draw_mist(brush)
    land.draw_road(brush, site, crest, land.road_end)
    draw_props(brush, site, roadside[..beyond])
    land.draw_hill(brush, site, crest)
    land.draw_road(brush, site, land.road_start, crest)
    land.draw_headlights(brush, site)
    draw_props(brush, site, roadside[beyond..])
  } else {
    land.draw_road(brush, site, land.road_start, land.road_end)
    land.draw_mist(brush)
    land.draw_headlights(brush, site)
    draw_props(brush, site, roadside)
  }
}

fn draw_props(brush: Brush, site: Worksite, roadside: [Prop]) {
  for prop in roadside { props.draw_light(brush, site, prop) }
  for prop in roadside { props.draw(brush, site, prop) }
}

fn draw_paint(brush: Brush, site: Worksite, scene: Scene) {
  // During the first rise, the answer is held back until the camera is nearly there.
  if scene.reaches.size == mark_count {
    opacity = if scene.is_measured { 1.0 } else { ease(scene.lift, 0.8, 1.0) }
    brush.faded(opacity, () => measures.draw_truth(brush, site, scene.reaches))
  }

  paint.draw_crew_dashes(brush, site)
  paint.draw_her_dashes(brush, site, scene.reaches)
  if scene.lift > 0.0 or scene.is_measured { return }
  aim.draw_ticks(brush, site, scene.reaches, scene.gripped)
  if scene.aim is some(aimed) { aim.draw_aim(brush, site, scene.reaches, aimed) }
}
