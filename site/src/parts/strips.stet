// A night's roads side by side, straightened out and drawn to one scale.
import ../detour
import ../draw/paint { crew_dashes }
import ../rules/logbook { PaintedRoad }
import ../rules/job { crew_length }
import ../rules/marks { mark_count }
import ../rules/score { Dash }
import ../wording

// This many centimeters of bare road show at each end.
const margin = 150

pub view Strips(roads: List<PaintedRoad>) {
  live longest = roads.map(road => Int(road.landings[mark_count - 1])).max() else 0
  live shown = max(@longest, score.job_length)

  <ul>
    <li class="truth lane">
      <span class="name">"Evenly spaced"</span>
      <Strip dashes={score.true_dashes()} shown={@shown}/>
    </li>
    for road in roads key road.stop.number {
      <li>
        <button id="road-{road.stop.number}" class="plain lane" on.click={detour.revisit(road)}>
          <span class="name">{wording.road_name(road.stop)}</span>
          <Strip dashes={score.dashes(road.landings)} shown={@shown}/>
          <span class="stretch">{wording.times(score.stretch(road.landings))}</span>
          <span class="points">"{score.score(road.landings)} pts"</span>
        </button>
      </li>
    }
  </ul>
  <p>"Choose a road to see it again."</p>
}

// The drawing's units are centimeters from the end of the crew's paint.
view Strip(dashes: List<Dash>, shown: Int) {
  live lengths = dashes.map(dash => wording.length_text(dash.length())).join(", ")

  <svg
    viewBox="{-crew_length - margin} 0 {crew_length + shown + 2 * margin} 26"
    preserveAspectRatio="none"
    role="img"
    aria-label="Dashes of {@lengths}"
  >
    for dash in crew_dashes key dash.from {
      <rect class="crew" x={dash.from} y="10" width={dash.length()} height="6"/>
    }
    for dash in dashes key dash.from {
      <rect class="dash" x={dash.from} y="10" width={dash.length()} height="6"/>
    }
  </svg>
}
