// Erasing the logbook, which she has to agree to.
import widgets/dialog

import ./saved
import ./shift

// "Erase" opens in the other half of the window from the press that asked for it, so pressing one
// spot again and again never reaches it. A key presses at the window's left edge.
var is_erase_on_left = false

pub action ask(press: PointerEvent) {
  skip if running

  @is_erase_on_left = press.client_x > F64(Window.size().0) / 2.0
  detail = "This erases every road that you've painted, and goes back to the warm-up."
  if await dialog.confirm("Start over?", detail: detail, accept: "Erase", is_destructive: true) {
    saved.erase()
    shift.start_over()
  }
}

// This shows nothing until she has been asked.
pub view EraseDialog() {
  <div class="erasing" class.erase-on-left={@is_erase_on_left}><dialog.ConfirmDialog/></div>
}
