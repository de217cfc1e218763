// The steps that take the game from one phase to the next.
import widgets/dialog

import ./flight
import ./game
import ./painting
import ./saved

pub action rise() {
  skip if running

  if not game.is_painting or not painting.placed.is_complete() { return }
  painting.cancel()
  painting.stop_aiming()
  landings = game.site.job.landings(painting.placed)
  is_logged = saved.record(game.site.stop, landings)
  is_dropped = not is_logged and not game.site.stop.is_warm_up
  game.enter(:rising(landings))
  await flight.glide(1.0, 3200.0)
  game.enter(:reviewing(landings, is_dropped))
}

// Comes down onto the next road from above, which shows her how evenly the crew's dashes lie.
pub action drive_on() {
  restart if running

  game.drive_to(saved.logbook.next_stop())
  painting.start_afresh()
  flight.set_lift(1.0)
  await flight.glide(0.0, 2200.0)
  game.enter(:painting)
  Window.focus("windshield")
}

pub action start_over() {
  skip if running

  detail = "This erases every road that you've painted, and goes back to the warm-up."
  if await dialog.confirm("Start over?", detail: detail, accept: "Erase", is_destructive: true) {
    rise.stop()
    saved.erase()
    drive_on()
  }
}
