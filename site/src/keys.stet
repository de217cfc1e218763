// The keyboard.
import widgets/shortcuts { Command }

import ./game
import ./painting
import ./shift

pub type Order = farther | nearer | much_farther | much_nearer | mark | undo | rise

// These work wherever the focus is.
live page_commands: List<Command<Order>> = [
  Command { id: :farther, label: "Aim farther", keys: "up" },
  Command { id: :nearer, label: "Aim nearer", keys: "down" },
  Command { id: :much_farther, label: "Aim much farther", keys: "shift+up" },
  Command { id: :much_nearer, label: "Aim much nearer", keys: "shift+down" },
  Command { id: :undo, label: "Undo", keys: "mod+z" },
  Command { id: :rise, label: "Rise overhead", keys: "r" },
]

// This works only on the road, since a button needs the key too.
live road_commands: List<Command<Order>> = [Command { id: :mark, label: "Mark", keys: "space" }]

pub live all_commands = @page_commands + @road_commands

var listener = shortcuts.Listener()

pub fn hear_on_page(event: KeyEvent) {
  if not game.is_painting { return }
  if @listener.press(event, @page_commands) is some(order) { obey(order) }
}

pub fn hear_on_road(event: KeyEvent) {
  // A key that's held down would spend all of her marks.
  if @listener.press(event, @road_commands) is some(order) and not event.repeat { obey(order) }
}

fn obey(order: Order) {
  Window.focus("windshield")

  // Unlike a pointer, a key can reach road that she has scrolled out of the window.
  Window.scroll_into_view("marking-band")
  match order {
    :farther => painting.nudge_aim(1)
    :nearer => painting.nudge_aim(-1)
    :much_farther => painting.nudge_aim(10)
    :much_nearer => painting.nudge_aim(-10)
    :mark => painting.mark_aim()
    :undo => painting.undo()
    :rise => shift.rise()
  }
}
