// Leaving her work to look back at it, and returning to it as it was.
import ./game
import ./painting

// What had the focus when she opened the logbook, if it wasn't the visor's button.
var opener: Text? = none

pub live can_go_back = game.is_reading

pub fn open_logbook(from: Str? = none) {
  painting.cancel()
  painting.stop_aiming()
  @opener = from
  game.set_reading(true)
}

pub fn go_back() {
  game.set_reading(false)
  if game.is_painting { Window.focus("windshield") }
  if @opener.take() is some(id) { Window.focus(id) }
}
