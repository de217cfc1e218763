// A word from the foreman, which hangs in the sky until she makes her first mark.
import ./rules/road { Shape }
import ./rules/route { Stop }

pub view Briefing(stop: Stop) {
  <div class="briefing">
    if stop.number == 0 {
      <h2>"The crew painted two dashes. You paint four more."</h2>
      <p>"Match their length and gaps, then see it from above."</p>
    } else {
      <h2>{title(stop.layout.shape)}</h2>
      if stop.is_lit {
        <p>"The lampposts are evenly spaced, and may help."</p>
      } else {
        <p>"No lampposts here. It's just you and the headlights."</p>
      }
    }
    <p class="cramped">"Turn your phone upright, or scroll down to see the crew's dashes."</p>
  </div>
}

table title(shape: Shape) -> Str {
  :straight => "Dead straight, and dead level."
  :bend     => "Follow the bend. The dashes are still 3 m."
  :hill     => "Uphill. All four fit well before the crest."
}
