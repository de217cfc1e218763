import widgets/dialog
import widgets/shortcuts

import ./erasing
import ./keys
import ./saved

pub view Help(on.close) {
  <dialog.Dialog aria-label="How to play" class="help" on.close={on.close()}>
    // With the focus on a button, a short window would open this scrolled to its end.
    <h2 tabindex="-1" autofocus>"How to play"</h2>
    <p>
      "The crew's dashes are 3 m long, with 3 m between them. Add four more that would match if you "
      "walked out with a tape measure."
    </p>
    <p>
      "Click where each dash begins and where it ends, or drag from one to the other. On a touch "
      "screen, slide a finger up beside the road, and lift it to mark. Once all four are down, you "
      "can drag any mark."
    </p>
    <p>
      "Each mark earns 100 points, less 10 for every meter that it's off, and a road's score is "
      "their average. Slipping by a pixel on a mark costs a point at most."
    </p>
    <shortcuts.Sheet commands={keys.all_commands}/>
    <footer>
      if not saved.logbook.is_blank() {
        <button
          on.click={
            erasing.ask(event)
            on.close()
          }
        >
          "Start over"
        </button>
      }
      <button class="primary" on.click={on.close()}>"Got it"</button>
    </footer>
  </dialog.Dialog>
}
