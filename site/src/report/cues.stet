// Which cues helped her.
import ../detour
import ../rules/findings { Average, Comparison, Cue, Effect, WholeNight }
import ../wording

pub table subject(cue: Cue) -> Str {
  :lampposts => "Lampposts"
  :bends     => "Bends"
  :hills     => "Hills"
}

// What to call the roads that have the cue, and those that they're compared with.
table groups(cue: Cue) -> (Str, Str) {
  :lampposts => ("Lit", "Unlit")
  :bends     => ("Bend", "Straight")
  :hills     => ("Hill", "Straight")
}

fn verdict(cue: Cue, found: Comparison) -> Text {
  match found.effect() {
    :helped => "{subject(cue)} gained you {found.gain()} points."
    :hurt => "{subject(cue)} cost you {-found.gain()} points."
    :unclear => "{subject(cue)} made no clear difference."
  }
}

pub view Cues(roads: WholeNight) {
  <section>
    <h3>"What helped"</h3>
    <div class="cues">
      for cue in Cue.all {
        found = findings.compare(roads, cue)
        <Card cue={cue} title={verdict(cue, found)} effect={found.effect()} averages={found}/>
      }
    </div>
    <p>
      "Six roads are a small sample."
      if roads[0].stop.order == :straights_first {
        " The straights came first on this night, so what you gained by practice is counted for the "
        "bends and hills."
      }
      " "
      <button id="logbook-link" class="link" on.click={detour.open_logbook(is_by_link: true)}>
        "See what holds up in your logbook."
      </button>
    </p>
  </section>
}

pub view Card(cue: Cue, title: Str, effect: Effect, averages: Comparison, children: view()) {
  <div class="cue {effect.name}">
    <h4>{title}</h4>
    <Bar label={groups(cue).0} average={averages.present}/>
    <Bar label={groups(cue).1} average={averages.absent}/>
    children()
  </div>
}

view Bar(label: Str, average: Average) {
  <div class="bar">
    <span>{label}</span>
    <div class="track"><div style.width="{average.score}%"></div></div>
    <span class="reading">"{average.score} pts, {wording.times(average.stretch)}"</span>
  </div>
}
