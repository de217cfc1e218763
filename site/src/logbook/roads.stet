// Every night that she has begun, newest first.
import icons { Icon }

import ../detour
import ../parts/strips { Strips }
import ../rules/findings
import ../rules/logbook { PaintedRoad }
import ../rules/route { roads_per_night }
import ../wording

pub view YourRoads(roads: List<PaintedRoad>) {
  <section>
    <h3>"Your roads"</h3>
    <ul class="nights">
      for night in reverse 0..roads.size.ceil_div(roads_per_night) {
        first = night * roads_per_night
        <Night night={night} roads={roads[first..min(first + roads_per_night, roads.size)]}/>
      }
    </ul>
  </section>
}

view Night(night: Size, roads: List<PaintedRoad>) {
  var is_open = detour.landmark is some(:strip(road)) and road / roads_per_night == night

  <li>
    <button class="plain night" aria-expanded={@is_open} on.click={@is_open = not @is_open}>
      <Icon name={icons.chevron_right}/>
      <b>"Night {night + 1}"</b>
      " "
      <span>{summary(roads)}</span>
    </button>
    if @is_open { <div class="strips"><Strips roads={roads}/></div> }
  </li>
}

fn summary(roads: [PaintedRoad]) -> Text {
  if roads.size < roads_per_night { return "{roads.size} of {roads_per_night} roads" }
  overall = findings.average(roads)
  "{overall.score} pts, {wording.times(overall.stretch)}"
}
