// A card that says what a cue did, over the averages of the roads with it and without.
import ../rules/findings { Average, Comparison, Cue, Effect }
import ../wording

pub table subject(cue: Cue) -> Str {
  :lampposts => "Lampposts"
  :bends     => "Bends"
  :hills     => "Hills"
}

// What to call the roads that have the cue, and those that they're compared with.
table groups(cue: Cue) -> (Str, Str) {
  :lampposts => ("Lit", "Unlit")
  :bends     => ("Bend", "Straight")
  :hills     => ("Hill", "Straight")
}

pub view CueCard(cue: Cue, title: Str, effect: Effect, averages: Comparison, children: view()) {
  <div class="cue {effect.name}">
    <h4>{title}</h4>
    <Bar label={groups(cue).0} average={averages.present}/>
    <Bar label={groups(cue).1} average={averages.absent}/>
    children()
  </div>
}

view Bar(label: Str, average: Average) {
  <div class="bar">
    <span>{label}</span>
    <div class="track"><div style.width="{average.score}%"></div></div>
    <span class="reading">"{average.score} pts, {wording.times(average.stretch)}"</span>
  </div>
}
