// Her usual lengths from near to far, against a line at 3 m.
import widgets/tabs

import ../rules/logbook { PaintedRoad }
import ../rules/score { dash_length }
import ../rules/spacing { Kind, roads_of_kind }
import ../wording

table kind_name(kind: Kind) -> Str {
  :any_road  => "All"
  :lit       => "Lit"
  :unlit     => "Unlit"
  :straights => "Straights"
  :bends     => "Bends"
  :hills     => "Hills"
}

fn length_name(mark: Size) -> Text {
  "{if mark % 2 == 0 { "gap" } else { "dash" }} {mark / 2 + 1}"
}

// Her choice outlasts a visit to one of her roads.
var chosen = Kind.any_road

pub view NearToFar(roads: List<PaintedRoad>) {
  live counts = Kind.all.map(kind => roads_of_kind(roads, kind).size)

  // Starting over can take away every road of the kind that she chose.
  live shown = if @counts[Int(@chosen)] > 0 { @chosen } else { Kind.any_road }

  <section>
    <h3>"Near to far"</h3>
    <tabs.Tabs
      id="kinds"
      class="kinds"
      aria-label="Roads to chart"
      items={Kind.all}
      selected={@shown}
      disabled={Kind.all.map(kind => Int(kind)).filter(i => @counts[i] == 0)}
      on.select={@chosen = value}
    >
      view label(kind) {
        "{kind_name(kind)} " <small>"{@counts[Int(kind)].with_noun("road", "roads")}"</small>
      }
    </tabs.Tabs>
    <tabs.Panel id="kinds">
      <Chart lengths={spacing.medians(roads_of_kind(roads, @shown))}/>
    </tabs.Panel>
  </section>
}

view Chart(lengths: List<Int>) {
  live longest = max(2 * dash_length, lengths.max() else 0)
  fn percent(length: Int) -> F64 { 100.0 * F64(length) / F64(@longest) }

  <p class="slip" role="status">
    if spacing.first_slip(lengths) is some(mark) {
      "Your spacing first slips at {length_name(mark)}, which you make "
      "{wording.length_text(lengths[mark])}."
    } else {
      "Your spacing holds all the way out."
    }
  </p>
  <div class="chart">
    <ol>
      for mark, length in lengths key mark {
        <li class.slips={not score.is_close(length)}>
          <span class="name">{length_name(mark)}</span>
          <div class="length" style.width="{percent(length)}%"></div>
          <span class="reading">{wording.length_text(length)}</span>
        </li>
      }
    </ol>
    <div class="scale">
      <div class="target" style.left="{percent(dash_length)}%">
        {wording.length_text(dash_length)}
      </div>
    </div>
  </div>
}
