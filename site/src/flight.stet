// How high the camera is.

// This is 0 in the driver's seat, and 1 overhead.
pub var lift = 0.0

pub fn set_lift(share: F64) { @lift = share.clamp(0.0, 1.0) }

// Moves the camera steadily, over a time in milliseconds.
pub fn glide(to: F64, duration: F64) {
  if Window.matches_media("(prefers-reduced-motion: reduce)") {
    @lift = to

    // Without a pause, a double click would press the button that appears next.
    await sleep(400ms)
    return
  }

  from = @lift
  began = await Window.next_frame()
  loop {
    share = (await Window.next_frame() - began) / duration
    if share >= 1.0 { break }
    @lift = from + (to - from) * share
  }

  @lift = to
}
