// The canvas, which is redrawn whenever what it shows has changed.
import browser

import ./draw/aim { Aim }
import ./draw/scene { Scene }
import ./draw/scenery
import ./flight
import ./game
import ./keys
import ./painting
import ./rules/score { Reach }

// More than two device pixels to each CSS pixel costs frames, and barely shows.
const finest_ratio = 2.0

live roadside = scenery.arrange(game.site)

live reaches: List<Reach> = match game.phase {
  :revisiting(landings) => landings
  else => game.site.job.reaches(painting.placed)
}

live shown = Scene {
  frame: game.frame,
  lift: flight.lift,
  reaches: @reaches.map(reach => Int(reach)),
  aim: if painting.gripped is none { painting.aim.map(row => aim_on(row)) } else { none },
  gripped: painting.gripped,
  is_measured: game.phase is :reviewing(_, _) | :revisiting(_),
}

// The pointer that's painting.
var held_pointer: Int? = none

pub view Windshield() {
  task redraw {
    restart on @shown, game.site

    await next_draw()
    repaint(document.element("canvas#windshield"), @shown)
  }

  <canvas
    id="windshield"
    role="application"
    aria-label="The road. Aim with the up and down arrows, and press Space to mark."
    tabindex="0"
    autofocus
    on.keydown={keys.hear_on_road(event)}
    class.painting={game.is_painting}
    class.gripping={painting.gripped is not none}
    on.mount={
      follow_size(element)
      give_way_to_pinches()
    }
    on.pointerdown={press(event)}
    on.pointermove={if is_steering(event) { painting.point_at(row_under(event)) }}
    on.pointerup={release(event)}
    on.pointercancel={if @held_pointer == event.id { interrupt() }}
    on.pointerleave={if @held_pointer is none { painting.stop_aiming() }}
  ></canvas>
  <div
    id="marking-band"
    style.top="{game.marking_band.top}px"
    style.height="{game.marking_band.bottom - game.marking_band.top}px"
  ></div>
}

fn aim_on(row: Int) -> Aim {
  Aim { row, reach: painting.aimed_spot.map(spot => Int(game.site.job.reach(spot))) }
}

fn row_under(event: PointerEvent) -> Int {
  game.frame.row_at(event.y.round().to_int_clamped(-100_000, 100_000))
}

// A mouse aims as it hovers. A finger that isn't painting is part of a pinch.
fn is_steering(event: PointerEvent) -> Bool {
  if @held_pointer is none { not event.touch } else { @held_pointer == event.id }
}

fn press(event: PointerEvent) {
  if event.button != 0 or (@held_pointer is not none and @held_pointer != event.id) { return }
  @held_pointer = event.id
  painting.press(row_under(event), event.touch)
}

fn release(event: PointerEvent) {
  if @held_pointer != event.id { return }
  @held_pointer = none
  painting.release(row_under(event))
}

fn interrupt() {
  @held_pointer = none
  painting.cancel()
  painting.stop_aiming()
}

// Two fingers never paint, even if only one of them is on the road. A finger's touchstart comes
// after its pointerdown, so this also drops whatever the newest one has just begun.
fn give_way_to_pinches() {
  document.on_touchstart(event => if event.touches.size > 1 { interrupt() }, passive: true)
}

fn follow_size(canvas: HTMLCanvasElement) {
  game.resize(canvas.client_width, canvas.client_height)
  ResizeObserver(_ => game.resize(canvas.client_width, canvas.client_height)).observe(canvas)
}

fn repaint(canvas: HTMLCanvasElement, shown: Scene) {
  pen = canvas.get_context("2d") else return
  ratio = window.device_pixel_ratio.clamp(1.0, finest_ratio)
  width = (F64(shown.frame.width) * ratio).round().to_int_clamped()
  height = (F64(shown.frame.height) * ratio).round().to_int_clamped()
  if canvas.width != width { canvas.width = width }
  if canvas.height != height { canvas.height = height }
  pen.set_transform(ratio, 0, 0, ratio, 0, 0)
  scene.draw(pen, game.site, @roadside, shown)
}
