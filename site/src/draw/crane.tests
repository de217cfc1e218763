import ../worksite { old_site }

test "overhead, every meter of road is the same length, and all of it is clear of the bars" {
  frame = each(Frame(320, 620), Frame(720, 620), Frame(1920, 1080))
  site = old_site(each(0, 2, 3, 4))
  last_shown = each(42, 160)
  camera = camera_at(1.0, frame, site, F64(last_shown))
  pixels =
    List.filled_by(last_shown + 1, i => site.point(F64(i))).filter_map(p => camera.project(p))
  expect pixels.size == last_shown + 1
  meter = camera.scale_at(site.point(0.0))
  for i in 1..pixels.size {
    step = pixels[i] - pixels[i - 1]
    expect step.x.hypot(step.y).is_near(meter, meter / 100.0)
    expect 20.0 < pixels[i].x < camera.width() - 20.0
    expect 50.0 < pixels[i].y < camera.height() - panel_height(frame)
  }
}

test "the camera leaves the cab without a jump" {
  frame = Frame(1000, 700)
  site = old_site(0)
  pixel = camera_at(0.001, frame, site, 60.0).project(site.point(18.0)) else panic("it's ahead")
  expect pixel.x.is_near(475.0, 0.5) and pixel.y.is_near(391.0, 0.5)
}
