// Which cues helped her.
import ../rules/findings { Average, Comparison, Cue, Effect, WholeNight }
import ../wording

table subject(cue: Cue) -> Str {
  :lampposts => "Lampposts"
  :bends     => "Bends"
  :hills     => "Hills"
}

// What to call the roads that have the cue, and those that they're compared with.
table groups(cue: Cue) -> (Str, Str) {
  :lampposts => ("Lit", "Unlit")
  :bends     => ("Bend", "Straight")
  :hills     => ("Hill", "Straight")
}

fn verdict(cue: Cue, found: Comparison) -> Text {
  match found.effect() {
    :helped => "{subject(cue)} gained you {found.gain()} points."
    :hurt => "{subject(cue)} cost you {-found.gain()} points."
    :unclear => "{subject(cue)} made no clear difference."
  }
}

pub view Cues(roads: WholeNight) {
  <section>
    <h3>"What helped"</h3>
    <div class="cues">
      for cue in Cue.all {
        found = findings.compare(roads, cue)
        <div class="cue {found.effect().name}">
          <h4>{verdict(cue, found)}</h4>
          <Bar label={groups(cue).0} average={found.present}/>
          <Bar label={groups(cue).1} average={found.absent}/>
        </div>
      }
    </div>
    <p>
      "Six roads are a small sample."
      if roads[0].stop.order == :straights_first {
        " The straights came first on this night, so what you gained by practice is counted for the "
        "bends and hills."
      }
    </p>
  </section>
}

view Bar(label: Str, average: Average) {
  <div class="bar">
    <span>{label}</span>
    <div class="track"><div style.width="{average.score}%"></div></div>
    <span class="reading">"{average.score} pts, {wording.times(average.stretch)}"</span>
  </div>
}
