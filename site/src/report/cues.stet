// Which cues helped her.
import ../detour
import ../parts/cue_card { CueCard, subject }
import ../rules/findings { Comparison, Cue, WholeNight }

fn verdict(cue: Cue, found: Comparison) -> Text {
  match found.effect() {
    :helped => "{subject(cue)} gained you {found.gain()} points."
    :hurt => "{subject(cue)} cost you {-found.gain()} points."
    :unclear => "{subject(cue)} made no clear difference."
  }
}

pub view Cues(roads: WholeNight) {
  <section>
    <h3>"What helped"</h3>
    <div class="cues">
      for cue in Cue.all {
        found = findings.compare(roads, cue)
        <CueCard cue={cue} title={verdict(cue, found)} effect={found.effect()} averages={found}/>
      }
    </div>
    <p>
      "Six roads are a small sample."
      if roads[0].stop.order == :straights_first {
        " The straights came first on this night, so what you gained by practice is counted for the "
        "bends and hills."
      }
      " "
      <button id="logbook-link" class="link" on.click={detour.open_logbook(is_by_link: true)}>
        "See what holds up in your logbook."
      </button>
    </p>
  </section>
}
