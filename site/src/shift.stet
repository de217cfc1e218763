// The steps that take the game from one phase to the next.
import ./flight
import ./game
import ./painting
import ./rules/score { Landings }
import ./saved

pub action rise() {
  skip if running

  if not game.is_painting or not painting.placed.is_complete() { return }
  painting.cancel()
  painting.stop_aiming()
  landings = game.site.job.landings(painting.placed)

  // The logbook would take a practice, if another tab had started over and come back to its road.
  is_dropped = if game.is_on_old_road() { false } else { not log(landings) }
  game.enter(:rising(landings))
  await flight.glide(1.0, 3200.0)
  game.enter(:reviewing(landings, is_dropped))
}

// Returns false if the try should have counted, and didn't.
fn log(landings: Landings) -> Bool {
  saved.record(game.site.stop, landings) or game.site.stop.is_warm_up
}

pub fn drive_on() {
  game.drive_to(saved.logbook.next_stop())
  come_down()
}

// Leaves whatever she was doing, even a rise, for the first road of a logbook that's been erased.
pub fn start_over() {
  rise.stop()
  drive_on()
}

// Gives her the logged road that she's on, bare.
pub fn practice() {
  game.enter(:arriving)
  come_down()
}

pub fn practice_steeper() {
  game.steepen()
  practice()
}

// Comes down onto the road from above, which shows her how evenly the crew's dashes lie.
action come_down() {
  restart if running

  painting.start_afresh()
  flight.set_lift(1.0)
  await flight.glide(0.0, 2200.0)
  game.enter(:painting)
  Window.focus("windshield")
}
