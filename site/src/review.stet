// The verdict on one road, which is shown once the camera is overhead.
import ./flight
import ./game
import ./rules/score { Landings }
import ./saved
import ./shift
import ./wording

pub view Review(landings: Landings, is_dropped: Bool) {
  live height = (flight.lift * 100.0).round().to_int_clamped(0, 100)

  <section class="review" class.dropped={is_dropped} aria-label="How you did">
    <div class="verdict" role="status">
      <h2>{wording.headline(landings)}</h2>
      <p>{wording.summary(landings)}</p>
      if is_dropped {
        <p class="notice">"This try doesn't count, because your logbook changed in another tab."</p>
      }
    </div>
    <dl class="figures">
      <div><dt>"Stretch"</dt><dd>{wording.times(score.stretch(landings))}</dd></div>
      <div><dt>"Score"</dt><dd>"{score.score(landings)}"<small>"/100"</small></dd></div>
    </dl>
    <div class="crane">
      <span>"Cab"</span>
      <input
        type="range"
        aria-label="Camera height"
        min="0"
        max="100"
        value={@height}
        on.input={flight.set_lift(F64(value) / 100.0)}
      />
      <span>"Overhead"</span>
    </div>
    if saved.logbook.night_just_ended() is some(night) {
      <button class="primary" autofocus on.click={game.enter(:reporting(night))}>
        "Clock off"
      </button>
    } else {
      <button class="primary" autofocus on.click={shift.drive_on()}>"Next road"</button>
    }
  </section>
}
