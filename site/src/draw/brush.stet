// Draws shapes of the world on a canvas, as a camera sees them.
import browser
import math { tau }

import ./camera { Camera, Pixel }
import ./space { Point }

pub data Color { red: F64, green: F64, blue: F64 }
pub Color is vector

pub fn rgb(red: Int, green: Int, blue: Int) -> Color {
  Color { red: F64(red), green: F64(green), blue: F64(blue) }
}

pub fn Color.css(self, opacity: F64 = 1.0) -> Text {
  "rgb({@red.round()} {@green.round()} {@blue.round()} / {opacity.to_fixed(3)})"
}

pub fn Color.toward(self, other: Color, share: F64) -> Color { self + (other - self) * share }

pub data Brush { pen: CanvasRenderingContext2D, camera: Camera }

pub fn Brush.faded(self, opacity: F64, draw: fn()) {
  if opacity <= 0.0 { return }
  @pen.global_alpha = opacity
  draw()
  @pen.global_alpha = 1
}

fn Brush.trace(self, pixels: [Pixel]) {
  @pen.begin_path()
  for pixel in pixels { @pen.line_to(pixel.x, pixel.y) }
}

pub fn Brush.fill_pixels(self, pixels: [Pixel], style: Str) {
  @trace(pixels)
  @pen.fill_style = style
  @pen.fill()
}

pub fn Brush.fill(self, corners: [Point], style: Str) {
  @fill_pixels(@camera.outline(corners), style)
}

pub fn Brush.line(self, pixels: [Pixel], width: F64, style: Str) {
  @trace(pixels)
  @pen.line_width = width
  @pen.stroke_style = style
  @pen.stroke()
}

pub fn Brush.disc(self, center: Pixel, radius: F64, style: Str) {
  @pen.begin_path()
  @pen.arc(center.x, center.y, radius, 0, tau)
  @pen.fill_style = style
  @pen.fill()
}

// Fills the canvas's width between two heights, with a blend from one style to another.
pub fn Brush.band(self, top: F64, bottom: F64, top_style: Str, bottom_style: Str) {
  blend = @pen.create_linear_gradient(0, top, 0, bottom)
  blend.add_color_stop(0, top_style)
  blend.add_color_stop(1, bottom_style)
  @pen.fill_style = blend
  @pen.fill_rect(0, top, @camera.width(), bottom - top)
}

// An ellipse with two half axes. It's brightest at `peak`, which is a share of the first axis.
data Glow { center: Pixel, first: Pixel, second: Pixel, peak: F64 = 0.0 }

fn Brush.shine(self, glow: Glow, color: Color, strength: F64) {
  Glow { center, first, second, peak } = glow
  fade = @pen.create_radial_gradient(peak, 0, 0, 0, 0, 1)
  for (at, share) in [(0.0, 1.0), (0.25, 0.72), (0.5, 0.32), (0.75, 0.08), (1.0, 0.0)] {
    fade.add_color_stop(at, color.css(strength * share))
  }

  @pen.save()
  @pen.global_composite_operation = :lighter
  @pen.transform(first.x, first.y, second.x, second.y, center.x, center.y)
  @pen.fill_style = fade
  @pen.fill_rect(-1, -1, 2, 2)
  @pen.restore()
}

pub fn Brush.halo(self, center: Pixel, radius: F64, color: Color, strength: F64) {
  @shine(Glow { center, first: Pixel { x: radius }, second: Pixel { y: radius } }, color, strength)
}

// A pool of light on the ground, which runs from `near` to `far`.
pub fn Brush.pool(self, near: Point, far: Point, half_width: F64, color: Color, strength: F64) {
  middle = (near + far) / 2.0
  side = Point { right: half_width }
  ends = [near, far, middle - side, middle + side].filter_map(point => @camera.project(point))
  [back, front, left, right] = ends else return

  // Perspective squeezes the far half. The peak follows it, so that the light stays under its lamp.
  (near_scale, far_scale) = (@camera.scale_at(near), @camera.scale_at(far))
  peak = (near_scale - far_scale) / (near_scale + far_scale)
  (first, second) = ((front - back) / 2.0, (right - left) / 2.0)
  @shine(Glow { center: (back + front) / 2.0, first, second, peak }, color, strength)
}
