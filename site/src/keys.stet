// The keyboard.
import widgets/shortcuts { Command }

import ./detour
import ./game
import ./painting
import ./shift

pub type Shortcut = farther | nearer | much_farther | much_nearer | mark | undo | rise | back

// These work wherever the focus is.
live page_commands: List<Command<Shortcut>> = [
  Command { id: :farther, label: "Aim farther", keys: "up" },
  Command { id: :nearer, label: "Aim nearer", keys: "down" },
  Command { id: :much_farther, label: "Aim much farther", keys: "shift+up" },
  Command { id: :much_nearer, label: "Aim much nearer", keys: "shift+down" },
  Command { id: :undo, label: "Undo", keys: "mod+z" },
  Command { id: :rise, label: "Rise overhead", keys: "r" },
]

// This works only on the road, since a button needs the key too.
live road_commands: List<Command<Shortcut>> = [Command { id: :mark, label: "Mark", keys: "space" }]

// This works wherever there's a Back button, which can be 200 nights away by Tab.
live detour_commands: List<Command<Shortcut>> = [
  Command { id: :back, label: "Back", keys: "escape" },
]

pub live all_commands = @page_commands + @road_commands + @detour_commands

live usable_commands = (@page_commands + @detour_commands).filter(
  command => if command.id == :back { detour.can_go_back } else { game.is_painting }
)

var listener = shortcuts.Listener()

pub fn hear_on_page(event: KeyEvent) {
  if @listener.press(event, @usable_commands) is some(shortcut) { obey(shortcut) }
}

pub fn hear_on_road(event: KeyEvent) {
  // A key that's held down would spend all of her marks.
  if @listener.press(event, @road_commands) is some(shortcut) and not event.repeat {
    obey(shortcut)
  }
}

fn obey(shortcut: Shortcut) {
  if game.is_painting and shortcut != :back {
    Window.focus("windshield")

    // Unlike a pointer, a key can reach road that she has scrolled out of the window.
    Window.scroll_into_view("marking-band")
  }

  match shortcut {
    :farther => painting.nudge_aim(1)
    :nearer => painting.nudge_aim(-1)
    :much_farther => painting.nudge_aim(10)
    :much_nearer => painting.nudge_aim(-10)
    :mark => painting.mark_aim()
    :undo => painting.undo()
    :rise => shift.rise()
    :back => detour.go_back()
  }
}
