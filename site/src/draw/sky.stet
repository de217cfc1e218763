// The night sky, and the far hills under it.
import random

import ./brush { Brush, rgb }
import ./camera { Pixel }

pub const haze = rgb(44, 62, 96)

const zenith = rgb(6, 10, 26)
const moonlight = rgb(214, 226, 255)

pub fn draw(brush: Brush) {
  horizon = brush.camera.horizon()
  if horizon < 0.0 { return }

  top = min(0.0, horizon - 260.0 * brush.camera.frame.scale())
  brush.band(top, horizon + 1.0, zenith.css(), haze.css())
  draw_stars(brush)
  draw_moon(brush)
  draw_ridge(brush, 34.0, 1.0, rgb(30, 44, 74).css())
  draw_ridge(brush, 15.0, 4.0, rgb(22, 34, 58).css())
}

// A place in the sky, in pixels of the unzoomed picture from the middle of the horizon.
fn in_sky(brush: Brush, right: F64, up: F64) -> Pixel {
  origin = Pixel { x: brush.camera.center.x, y: brush.camera.horizon() }
  origin + Pixel { x: right, y: -up } * brush.camera.frame.scale()
}

fn draw_stars(brush: Brush) {
  var rng = random.new(7)
  for _ in 0..420 {
    up = 30.0 + 500.0 * rng.float()
    place = in_sky(brush, 2200.0 * (rng.float() - 0.5), up)
    brightness = rng.float().powi(3)
    opacity = (0.3 + 0.7 * brightness) * min(1.0, up / 110.0)
    brush.disc(place, 0.6 + 0.7 * brightness, moonlight.css(opacity))
  }
}

fn draw_moon(brush: Brush) {
  moon = in_sky(brush, 330.0, 92.0)
  radius = 13.0 * brush.camera.frame.scale()
  brush.halo(moon, 11.0 * radius, rgb(110, 140, 210), 0.3)
  brush.disc(moon, radius, moonlight.css())
  for (right, down, size) in [(-0.3, -0.25, 0.26), (0.35, 0.2, 0.2), (-0.1, 0.5, 0.13)] {
    brush.disc(moon + Pixel { x: right, y: down } * radius, size * radius, haze.css(0.16))
  }
}

fn draw_ridge(brush: Brush, height: F64, phase: F64, style: Str) {
  var outline: List<Pixel> = [in_sky(brush, -3000.0, -1.0)]
  for step in -200..=200 {
    x = 15.0 * F64(step)
    swell = 0.5 * (x / 210.0 + phase).sin() + 0.3 * (x / 83.0 + 2.0 * phase).sin()
    outline.push(in_sky(brush, x, height * (0.8 + swell + 0.06 * (x / 23.0).sin())))
  }

  outline.push(in_sky(brush, 3000.0, -1.0))
  brush.fill_pixels(outline, style)
}
