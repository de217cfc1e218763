// The strip under the windshield, which says what to do next.
import icons { Icon }

import ./painting { Notice }
import ./shift
import ./rules/frame { Band }
import ./rules/marks { Marks, dash_count }

pub view Dashboard(band: Band) {
  <div class="foreground" style.top="{band.bottom}px">
    <footer class="dashboard">
      <div class="readout">
        <Tally count={painting.placed.spots.size}/>
        <p role="status" class.objection={painting.notice is not none}>
          if painting.notice is some(notice) {
            {objection(notice)}
          } else {
            {prompt(painting.placed)}
          }
        </p>
      </div>
      // Rising can't be undone, so its button mustn't appear where Undo has been.
      if painting.placed.is_complete() {
        <button class="primary" aria-label="Rise overhead" on.click={shift.rise()}>
          <Icon name={icons.arrow_up_from_line}/>
          <span>"Rise" <span class="wide-only">" overhead"</span></span>
        </button>
      }
      <button
        class="icon"
        aria-label="Undo"
        disabled={not painting.can_undo}
        on.click={painting.undo()}
      >
        <Icon name={icons.undo_2}/>
      </button>
    </footer>
  </div>
}

// The finished line in miniature: the crew's two dashes, and then hers, which fill as she marks.
view Tally(count: Int) {
  <div class="tally" aria-hidden="true">
    <span class="crew"></span>
    <span class="crew"></span>
    for dash in 0..dash_count {
      <span class.begun={count == 2 * dash + 1} class.done={count > 2 * dash + 1}></span>
    }
  </div>
}

fn prompt(marks: Marks) -> Text {
  if marks.is_complete() {
    return "All {dash_count} are down. Drag a mark to adjust it."
  }

  end = if marks.spots.size % 2 == 0 { "begins" } else { "ends" }
  "Mark where dash {marks.spots.size / 2 + 1} of {dash_count} {end}."
}

table objection(notice: Notice) -> Str {
  :off_the_road             => "You can't paint that far. Aim lower, on the road."
  :refused(:out_of_order)   => "Each mark goes beyond the last paint. Aim higher."
  :refused(:leaves_no_room) => "That leaves no road for your other marks. Aim lower."
  :refused(:all_placed)     => "That's all of the marks. You can still drag one."
}
