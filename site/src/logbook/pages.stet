// The logbook, lying open.
import ../saved
import ../sheet { Sheet }
import ./pooled { Pooled }

pub view Pages() {
  <Sheet class="logbook" aria-label="Your logbook">
    <h2>"Your logbook"</h2>
    <Pooled logbook={saved.logbook}/>
  </Sheet>
}
