// What a night's six roads say about her eye.
import ./logbook { Logbook }
import ./marks { mark_count }
import ./road { Shape }
import ./route { Stop, roads_per_night }
import ./score { Landings }

// Scores that are closer than this could easily be luck.
const clear_difference = 5

pub data PaintedRoad { stop: Stop, landings: Landings }

// A night is two straights, two bends and two hills, and one road of each pair is lit.
pub type WholeNight = List<PaintedRoad>
  where it.size == 6
    and is_pair(it[0].stop, it[1].stop, :straight)
    and is_pair(it[2].stop, it[3].stop, :bend)
    and is_pair(it[4].stop, it[5].stop, :hill)

fn is_pair(first: Stop, second: Stop, shape: Shape) -> Bool {
  first.layout.shape == shape and second.layout.shape == shape and first.is_lit != second.is_lit
}

// Nights are numbered from 0.
pub fn roads_of(logbook: Logbook, night: Size) -> WholeNight {
  require night < logbook.finished_nights()
  claim every i, road in result {
    identical(road.stop, route.stop(6 * night + i))
      and road.landings == logbook.roads[6 * night + i]
  }

  first = night * roads_per_night
  roads = List.filled_by(roads_per_night, i => PaintedRoad {
    stop: route.stop(first + i),
    landings: logbook.roads[first + i],
  })

  // Without this step, it would only be checked at run time.
  prove WholeNight.of(roads) is not none
  roads
}

pub data Average { score: Int, stretch: F64 }

spec fn points(road: PaintedRoad) -> Int { score.score(road.landings) }
spec fn length(road: PaintedRoad) -> Int { road.landings[7] }

// The score is the whole number nearest to the roads' mean, with a half rounded up. The stretch is
// all the road that she used, over the 24 m that each job needed.
spec fn is_average_of(found: Average, roads: [PaintedRoad]) -> Bool {
  -roads.size < 2 * (found.score * roads.size - roads.sum(points)) <= roads.size
    and found.stretch == F64(roads.sum(length)) / F64(2400 * roads.size)
}

pub fn average(roads: [PaintedRoad]) -> Average {
  require not roads.is_empty()
  claim is_average_of(result, roads)

  total = roads.sum(road => score.score(road.landings))
  used = roads.sum(road => Int(road.landings[mark_count - 1]))
  Average {
    score: (2 * total + roads.size) / (2 * roads.size),
    stretch: F64(used) / F64(roads.size * score.target(mark_count - 1)),
  }
}

pub type Cue = lampposts | bends | hills
pub type Effect = helped | hurt | unclear

pub data Comparison { present: Average, absent: Average }

// The lit or the unlit road of each pair.
spec fn one_of_each_shape(night: WholeNight, is_lit: Bool) -> [PaintedRoad] {
  [0, 2, 4].map(i => if night[i].stop.is_lit == is_lit { night[i] } else { night[i + 1] })
}

// Lit roads are compared with unlit ones, and bends and hills with the straight roads.
pub fn compare(night: WholeNight, cue: Cue) -> Comparison {
  claim is_average_of(result.present, match cue {
    :lampposts => one_of_each_shape(night, true)
    :bends => night[2..4]
    :hills => night[4..6]
  })

  claim is_average_of(result.absent, match cue {
    :lampposts => one_of_each_shape(night, false)
    :bends | :hills => night[0..2]
  })

  present = night.filter(road => match cue {
    :lampposts => road.stop.is_lit
    :bends => road.stop.layout.shape == :bend
    :hills => road.stop.layout.shape == :hill
  })

  absent = night.filter(road => match cue {
    :lampposts => not road.stop.is_lit
    :bends | :hills => road.stop.layout.shape == :straight
  })

  Comparison { present: average(present), absent: average(absent) }
}

pub fn Comparison.gain(self) -> Int {
  claim @absent.score + result == @present.score

  @present.score - @absent.score
}

pub fn Comparison.effect(self) -> Effect {
  claim (result == :helped) == (@present.score >= @absent.score + 5)
  claim (result == :hurt) == (@present.score <= @absent.score - 5)

  if @gain().abs() < clear_difference { return :unclear }
  if @gain() > 0 { :helped } else { :hurt }
}

// The harm to rule out is a cue that gets the credit for another. If only the shape of a road
// mattered to her, the lampposts gain her nothing.
pub proof fn lampposts_get_no_credit_for_shapes(night: WholeNight) {
  require every i in [0, 2, 4] { points(night[i]) == points(night[i + 1]) }
  claim compare(night, :lampposts).gain() == 0
}

// And if only the lampposts mattered, neither do bends or hills.
pub proof fn shapes_get_no_credit_for_lampposts(night: WholeNight, lit: Int, unlit: Int) {
  require every road in night {
    points(road) == if road.stop.is_lit { lit } else { unlit }
  }

  claim compare(night, :bends).gain() == 0 and compare(night, :hills).gain() == 0
}

// Nor does a cue get the credit for practice, or the blame for tiredness, so long as it's steady.
pub proof fn cues_get_no_credit_for_practice(logbook: Logbook, night: Size, step: Int) {
  require night < logbook.finished_nights()

  spec roads = roads_of(logbook, night)

  require every i in 1..6 { points(roads[i]) == points(roads[i - 1]) + step }

  claim compare(roads, :bends).gain() == 0 and compare(roads, :hills).gain() == 0
  claim if step.abs() <= 10 { compare(roads, :lampposts).effect() == :unclear }
}
