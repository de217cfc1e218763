// The canvas, which is redrawn whenever what it shows has changed.
import browser

import ./draw/scene { Scene }
import ./game

// More than two device pixels to each CSS pixel costs frames, and barely shows.
const finest_ratio = 2.0

pub view Windshield() {
  live shown = Scene { frame: game.frame }

  task redraw {
    restart on @shown, game.site

    await next_draw()
    repaint(document.element("canvas#windshield"), @shown)
  }

  <canvas id="windshield" role="img" aria-label="The road" on.mount={follow_size(element)}></canvas>
}

fn follow_size(canvas: HTMLCanvasElement) {
  game.resize(canvas.client_width, canvas.client_height)
  ResizeObserver(_ => game.resize(canvas.client_width, canvas.client_height)).observe(canvas)
}

fn repaint(canvas: HTMLCanvasElement, shown: Scene) {
  pen = canvas.get_context("2d") else return
  ratio = window.device_pixel_ratio.clamp(1.0, finest_ratio)
  width = (F64(shown.frame.width) * ratio).round().to_int_clamped()
  height = (F64(shown.frame.height) * ratio).round().to_int_clamped()
  if canvas.width != width { canvas.width = width }
  if canvas.height != height { canvas.height = height }
  pen.set_transform(ratio, 0, 0, ratio, 0, 0)
  scene.draw(pen, game.site, shown)
}
