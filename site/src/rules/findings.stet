// What a night's six roads say about her eye.
import ./logbook { Logbook }
import ./route { Stop, roads_per_night }
import ./score { Landings }

// Scores that are closer than this could easily be luck.
const clear_difference = 5

pub data PaintedRoad { stop: Stop, landings: Landings }

// Nights are numbered from 0.
pub fn roads_of(logbook: Logbook, night: Size) -> List<PaintedRoad> {
  require night < logbook.finished_nights()

  first = night * roads_per_night
  List.filled_by(roads_per_night, i => PaintedRoad {
    stop: route.stop(first + i),
    landings: logbook.roads[first + i],
  })
}

pub data Average { score: Int, stretch: F64 }

pub fn average(roads: [PaintedRoad]) -> Average {
  require not roads.is_empty()

  total = roads.sum(road => score.score(road.landings))
  Average {
    score: (2 * total + roads.size) / (2 * roads.size),
    stretch: roads.sum(road => score.stretch(road.landings)) / F64(roads.size),
  }
}

pub type Cue = lampposts | bends | hills
pub type Effect = helped | hurt | unclear

pub data Comparison { present: Average, absent: Average }

// Lit roads are compared with unlit ones, and bends and hills with the straight roads.
pub fn compare(night: [PaintedRoad], cue: Cue) -> Comparison {
  present = night.filter(road => match cue {
    :lampposts => road.stop.is_lit
    :bends => road.stop.layout.shape == :bend
    :hills => road.stop.layout.shape == :hill
  })

  absent = night.filter(road => match cue {
    :lampposts => not road.stop.is_lit
    :bends | :hills => road.stop.layout.shape == :straight
  })

  Comparison { present: average(present), absent: average(absent) }
}

pub fn Comparison.gain(self) -> Int { @present.score - @absent.score }

pub fn Comparison.effect(self) -> Effect {
  if @gain().abs() < clear_difference { return :unclear }
  if @gain() > 0 { :helped } else { :hurt }
}
