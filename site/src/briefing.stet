// A word from the foreman, which shows until she makes her first mark.
import ./rules/frame { Band, dashboard_height }
import ./rules/road { Shape }
import ./rules/route { Stop }

// It hangs in the sky if there are this many pixels above the road. In a small window a hill leaves
// fewer, and it goes beside the crew's dashes.
const least_sky = 132

pub view Briefing(stop: Stop, band: Band) {
  <div
    class="briefing"
    class.low={band.top < least_sky}
    style.--band-top="{band.top}px"
    style.--band-bottom="{band.bottom}px"
    style.--dashboard-height="{dashboard_height}px"
  >
    if stop.is_warm_up {
      <h2>"The crew painted two dashes. You paint four more."</h2>
      <p>"Match their length and gaps, then see it from above. This warm-up doesn't count."</p>
    } else {
      <h2>{title(stop.layout.shape)}</h2>
      if stop.is_lit {
        <p>"The lampposts are evenly spaced, and may help."</p>
      } else {
        <p>"No lampposts here. It's just you and the headlights."</p>
      }
    }
  </div>
}

table title(shape: Shape) -> Str {
  :straight => "Dead straight, and dead level."
  :bend     => "Follow the bend. The dashes are still 3 m."
  :hill     => "Uphill. All four fit well before the crest."
}
