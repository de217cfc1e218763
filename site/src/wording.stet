// How the page puts figures into words.
import ./rules/marks { mark_count }
import ./rules/road { Layout, Shape }
import ./rules/route { Stop, roads_per_night }
import ./rules/score { Landings, is_close }

// Rounds centimeters to a tenth of a meter.
pub fn length_text(centimeters: Int) -> Text {
  tenths = (centimeters + 5) / 10
  if tenths % 10 == 0 { "{tenths / 10} m" } else { "{tenths / 10}.{tenths % 10} m" }
}

pub fn times(ratio: F64) -> Text { "×{ratio.to_fixed(if ratio < 0.1 { 2 } else { 1 })}" }

table shape_name(shape: Shape) -> Str {
  :straight => "Straight"
  :bend     => "Bend"
  :hill     => "Hill"
}

pub fn road_name(stop: Stop) -> Text {
  shape = if stop.layout.is_steepened() { "Steeper hill" } else { shape_name(stop.layout.shape) }
  "{shape}, {if stop.is_lit { "lampposts" } else { "unlit" }}"
}

pub fn whereabouts(stop: Stop) -> Text {
  if stop.is_warm_up { return "Warm-up" }
  "Road {stop.number % roads_per_night + 1} of {roads_per_night} · {road_name(stop)}"
}

pub fn place_in_logbook(stop: Stop) -> Text {
  (night, road) = (stop.number / roads_per_night, stop.number % roads_per_night)
  "Night {night + 1}, road {road + 1} · {road_name(stop)}"
}

pub fn practice_note(layout: Layout, points: Int, counted: Int) -> Text {
  hill = if layout.is_steepened() { " with the top at {layout.summit} m" } else { "" }
  "Practice: {points}{hill}, against {counted} when it counted."
}

// Something that's about as long as this many centimeters.
table likeness(length: Int) -> Str {
  ..50       => "a shoe"
  50..120    => "a skateboard"
  120..300   => "a bicycle"
  300..540   => "a car"
  540..900   => "a delivery van"
  900..1500  => "a city bus"
  1500..2100 => "a bowling lane"
  2100..2700 => "a tennis court"
  2700..4000 => "a blue whale"
  4000..6000 => "an Olympic pool"
  6000..8500 => "a jumbo jet"
  else       => "a football field"
}

pub fn headline(landings: Landings) -> Text {
  // She's never praised for a road that has a bad dash or gap, or mocked for one that has none.
  claim result.starts_with("Every dash") == (every dash in 0..4 {
    score.length_error(landings, dash) <= 60 and score.gap_error(landings, dash) <= 60
  })

  // The harm to rule out is praise beside a poor score.
  claim if result.starts_with("Every dash") { score.score(landings) >= 70 }

  worst = score.worst_dash(landings)
  length = score.dashes(landings)[worst].length()
  if not is_close(length) {
    return "Dash {worst + 1} is {length_text(length)} long, the size of {likeness(length)}."
  }

  next_dash = score.worst_gap(landings)
  gap = score.gap_before(landings, next_dash)
  if not is_close(gap) {
    return "The gap before dash {next_dash + 1} is {length_text(gap)} long."
  }

  "Every dash is close to 3 m long."
}

pub fn summary(landings: Landings) -> Text {
  used = length_text(landings[mark_count - 1])
  "You used {used} of road for a {length_text(score.job_length)} job. "
    + perception(score.stretch(landings), score.score(landings))
}

// Someone who paints twice as far as she means to sees the road at half of its length.
pub fn perception(stretch: F64, points: Int) -> Text {
  // Her eye is praised exactly when the whole is the right length, and her marks are within about a
  // meter on average.
  claim result.starts_with("You saw") == (0.95 <= stretch <= 1.05 and points >= 90)

  // It's left unjudged exactly when she used under a quarter of the road that the job needed.
  claim result.starts_with("Your marks were too bunched") == (stretch < 0.25)

  if stretch < 0.25 { return "Your marks were too bunched to judge your eye." }
  if 0.95 <= stretch <= 1.05 {
    if points < 90 { return "Overall, your errors canceled out." }
    return "You saw the distance as it is."
  }

  "To your eye, 10 m out there looked like {(10.0 / stretch).to_fixed(1)} m."
}
