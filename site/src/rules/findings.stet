// What a night's six roads say about her eye.
import ./logbook { Logbook, PaintedRoad, logged_roads }
import ./marks { mark_count }
import ./road { Shape }
import ./route { Order, roads_per_night }
import ./score

// Scores that are closer than this could easily be luck.
const clear_difference = 5

// Where in a night the two roads of a shape come.
table places(order: Order, shape: Shape) -> (Size, Size) {
  :straights_first | :straight => (0, 1)
  :straights_first | :bend     => (2, 3)
  :straights_first | :hill     => (4, 5)
  :out_and_back    | :bend     => (0, 5)
  :out_and_back    | :straight => (1, 4)
  :out_and_back    | :hill     => (2, 3)
}

// A night is two straights, two bends and two hills, and one road of each pair is lit.
pub type WholeNight = List<PaintedRoad>
  where it.size == 6 and has_pair(it, :straight) and has_pair(it, :bend) and has_pair(it, :hill)

fn has_pair(roads: [PaintedRoad], shape: Shape) -> Bool {
  require roads.size == 6

  (early, late) = places(roads[0].stop.order, shape)
  (first, second) = (roads[early].stop, roads[late].stop)
  first.layout.shape == shape and second.layout.shape == shape and first.is_lit != second.is_lit
}

// Nights are numbered from 0.
pub fn roads_of(logbook: Logbook, night: Size) -> WholeNight {
  require night < logbook.finished_nights()
  claim every i, road in result {
    identical(road.stop, route.stop(6 * night + i, logbook.order_of(night)))
      and road.landings == logbook.roads[6 * night + i]
  }

  first = night * roads_per_night
  roads = logged_roads(logbook, first, first + roads_per_night)

  // Without this step, it would only be checked at run time.
  prove WholeNight.of(roads) is not none
  roads
}

pub data Average { score: Int, stretch: F64 }

pub spec fn points(road: PaintedRoad) -> Int { score.score(road.landings) }
spec fn length(road: PaintedRoad) -> Int { road.landings[7] }

// The score is the whole number nearest to the roads' mean, with a half rounded up. The stretch is
// all the road that she used, over the 24 m that each job needed.
pub spec fn is_average_of(found: Average, roads: [PaintedRoad]) -> Bool {
  -roads.size < 2 * (found.score * roads.size - roads.sum(points)) <= roads.size
    and found.stretch == F64(roads.sum(length)) / F64(2400 * roads.size)
}

pub fn average(roads: [PaintedRoad]) -> Average {
  require not roads.is_empty()
  claim is_average_of(result, roads)

  total = roads.sum(road => score.score(road.landings))
  used = roads.sum(road => Int(road.landings[mark_count - 1]))
  Average {
    score: (2 * total + roads.size) / (2 * roads.size),
    stretch: F64(used) / F64(roads.size * score.job_length),
  }
}

pub type Cue = lampposts | bends | hills
pub type Effect = helped | hurt | unclear

pub data Comparison { present: Average, absent: Average }

// The claims go by these four, which find a night's roads by their places in it. `contenders` looks
// at each road's shape and light instead, so that one slip can't change both.
spec fn pair(night: WholeNight, shape: Shape) -> [PaintedRoad] {
  (early, late) = places(night[0].stop.order, shape)
  [night[early], night[late]]
}

// The lit or the unlit road of a pair.
spec fn one_of(night: WholeNight, shape: Shape, is_lit: Bool) -> PaintedRoad {
  (early, late) = places(night[0].stop.order, shape)
  night[if night[early].stop.is_lit == is_lit { early } else { late }]
}

spec fn one_of_each_shape(night: WholeNight, is_lit: Bool) -> [PaintedRoad] {
  [one_of(night, :straight, is_lit), one_of(night, :bend, is_lit), one_of(night, :hill, is_lit)]
}

// The roads of a night that have a cue, or in the same order, those that they're matched with.
pub spec fn side(night: WholeNight, cue: Cue, has_cue: Bool) -> [PaintedRoad] {
  if cue == :lampposts { return one_of_each_shape(night, has_cue) }
  shape: Shape = if not has_cue { :straight } else if cue == :bends { :bend } else { :hill }
  [one_of(night, shape, true), one_of(night, shape, false)]
}

// The roads that a cue is judged by, both in a night's report and over several nights.
pub fn contenders(night: WholeNight, cue: Cue, has_cue: Bool) -> List<PaintedRoad> {
  claim identical(result, side(night, cue, has_cue))

  match cue {
    :lampposts => Shape.all.map(shape => road_with(night, shape, has_cue))
    :bends if has_cue => in_both_lights(night, :bend)
    :hills if has_cue => in_both_lights(night, :hill)
    else => in_both_lights(night, :straight)
  }
}

fn in_both_lights(night: WholeNight, shape: Shape) -> List<PaintedRoad> {
  [road_with(night, shape, true), road_with(night, shape, false)]
}

fn road_with(night: WholeNight, shape: Shape, is_lit: Bool) -> PaintedRoad {
  claim identical(result, one_of(night, shape, is_lit))

  found: read PaintedRoad? =
    night.first_where(road => road.stop.layout.shape == shape and road.stop.is_lit == is_lit)

  // A claim says nothing about a call that panics, so this shows that none does.
  prove found is not none
  found else panic("a night has every kind of road")
}

// Lit roads are compared with unlit ones, and bends and hills with the straight roads.
pub fn compare(night: WholeNight, cue: Cue) -> Comparison {
  claim is_average_of(result.present, match cue {
    :lampposts => one_of_each_shape(night, true)
    :bends => pair(night, :bend)
    :hills => pair(night, :hill)
  })

  claim is_average_of(result.absent, match cue {
    :lampposts => one_of_each_shape(night, false)
    :bends | :hills => pair(night, :straight)
  })

  Comparison {
    present: average(contenders(night, cue, true)),
    absent: average(contenders(night, cue, false)),
  }
}

pub fn Comparison.gain(self) -> Int {
  claim @absent.score + result == @present.score

  @present.score - @absent.score
}

pub fn Comparison.effect(self) -> Effect {
  claim (result == :helped) == (@present.score >= @absent.score + 5)
  claim (result == :hurt) == (@present.score <= @absent.score - 5)

  if @gain().abs() < clear_difference { return :unclear }
  if @gain() > 0 { :helped } else { :hurt }
}

// The harm to rule out is a cue that gets the credit for another. If only the shape of a road
// mattered to her, the lampposts gain her nothing.
pub proof fn lampposts_get_no_credit_for_shapes(night: WholeNight) {
  require every shape: Shape {
    points(pair(night, shape)[0]) == points(pair(night, shape)[1])
  }

  claim compare(night, :lampposts).gain() == 0
}

// And if only the lampposts mattered, neither do bends or hills.
pub proof fn shapes_get_no_credit_for_lampposts(night: WholeNight, lit: Int, unlit: Int) {
  require every road in night {
    points(road) == if road.stop.is_lit { lit } else { unlit }
  }

  claim compare(night, :bends).gain() == 0 and compare(night, :hills).gain() == 0
}

// Nor, in the new order, does a cue get the credit for steady practice, or the blame for tiring.
pub proof fn cues_get_no_credit_for_practice(logbook: Logbook, night: Size, step: Int) {
  require night < logbook.finished_nights() and logbook.order_of(night) == :out_and_back

  spec roads = roads_of(logbook, night)

  require every i in 1..6 { points(roads[i]) == points(roads[i - 1]) + step }

  claim compare(roads, :bends).gain() == 0 and compare(roads, :hills).gain() == 0
  claim if step.abs() <= 10 { compare(roads, :lampposts).effect() == :unclear }

  // The lit roads' total is one step from the unlit roads', so their averages are a third of one
  // apart.
  spec lead =
    one_of_each_shape(roads, true).sum(points) - one_of_each_shape(roads, false).sum(points)
  prove roads[0].stop.is_lit == roads[3].stop.is_lit
    and roads[0].stop.is_lit == roads[4].stop.is_lit
  prove lead == step or lead == -step
}
