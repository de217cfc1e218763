// The verdict on one road, which is shown once the camera is overhead.
import ./detour
import ./flight
import ./game
import ./parts/figures { Figures }
import ./rules/score { Landings }
import ./saved
import ./shift
import ./wording

pub view Review(landings: Landings, is_dropped: Bool) {
  live notice: Text? = if is_dropped {
    "This try doesn't count, because your logbook changed in another tab."
  } else {
    none
  }

  <Verdict landings={landings} note={@notice} class.dropped={is_dropped}>
    if saved.logbook.night_just_ended() is some(night) {
      <button class="primary" autofocus on.click={game.enter(:reporting(night))}>
        "Clock off"
      </button>
    } else {
      <button class="primary" autofocus on.click={shift.drive_on()}>"Next road"</button>
    }
  </Verdict>
}

pub view Revisit(landings: Landings) {
  live is_allowed = saved.logbook.allows_practice()
  live note: Text? = if @is_allowed { none } else { "Finish tonight's roads first." }

  <Verdict landings={landings} note={@note} class="detour" tabindex="-1" autofocus>
    <button on.click={detour.go_back()}>"Back"</button>
    <button class="primary" disabled={not @is_allowed} on.click={shift.practice()}>
      "Practice this road"
    </button>
  </Verdict>
}

pub view PracticeReview(landings: Landings, counted: Landings) {
  live layout = game.site.stop.layout
  live note = wording.practice_note(@layout, score.score(landings), score.score(counted))

  <Verdict landings={landings} note={@note} class="detour" class.steepened={@layout.is_steepened()}>
    <button on.click={detour.go_back()}>"Back"</button>
    <button class="primary" autofocus on.click={shift.practice()}>"Try again"</button>
    if @layout.shape == :hill {
      <button disabled={game.site.steeper() is none} on.click={shift.practice_steeper()}>
        "Steeper"
      </button>
    }
  </Verdict>
}

view Verdict(landings: Landings, note: Str?, children: view(), ...section) {
  live height = (flight.lift * 100.0).round().to_int_clamped(0, 100)

  <section class="review" class.noted={note is not none} aria-label="How you did" ...>
    <div class="verdict" role="status">
      <h2>{wording.headline(landings)}</h2>
      <p>{wording.summary(landings)}</p>
      if note is some(text) { <p class="note">{text}</p> }
    </div>
    <Figures stretch={score.stretch(landings)} score={score.score(landings)}/>
    <div class="crane">
      <span>"Cab"</span>
      <input
        type="range"
        aria-label="Camera height"
        min="0"
        max="100"
        value={@height}
        on.input={flight.set_lift(F64(value) / 100.0)}
      />
      <span>"Overhead"</span>
    </div>
    <div class="next">children()</div>
  </section>
}
