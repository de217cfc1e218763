// The steps that take the game from one phase to the next.
import ./flight
import ./game
import ./painting

pub action rise() {
  skip if running

  if not game.is_painting or not painting.placed.is_complete() { return }
  painting.cancel()
  painting.stop_aiming()
  landings = game.site.job.landings(painting.placed)
  game.enter(:rising(landings))
  await flight.glide(1.0, 3200.0)
  game.enter(:reviewing(landings))
}
