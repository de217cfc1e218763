// What holds up over several nights.
import ./findings { Comparison, Cue, PaintedRoad, WholeNight, is_average_of, one_of, points }
import ./logbook { Logbook }
import ./road { Shape }
import ./score

// It takes this many nights to say that a cue makes little difference.
const enough_nights = 4

// The finished nights in the new order. The old order credits practice to the bends and hills.
pub fn pooled_nights(logbook: Logbook) -> List<WholeNight> {
  spec first = logbook.roads.size / 6 - result.size
  claim first >= 0
  claim every night in 0..logbook.roads.size / 6 {
    (logbook.order_of(night) == :out_and_back) == (night >= first)
  }

  claim every i, night in result { identical(night, findings.roads_of(logbook, first + i)) }

  skipped = min(logbook.first_new_night(), logbook.finished_nights())
  List.filled_by(logbook.finished_nights() - skipped, i => findings.roads_of(logbook, skipped + i))
}

// This counts an unfinished night in the old order too, since finishing it won't add it to the
// pool.
pub fn nights_left_out(logbook: Logbook) -> Size {
  claim every night: Size {
    (night < result)
      == (6 * night < logbook.roads.size and logbook.order_of(night) == :straights_first)
  }

  min(logbook.first_new_night(), logbook.begun_nights())
}

// Two roads of one night, which differ in just the cue.
data Matchup { present: PaintedRoad, absent: PaintedRoad }

fn Matchup.margin(self) -> Int {
  score.score(@present.landings) - score.score(@absent.landings)
}

fn road_with(night: WholeNight, shape: Shape, is_lit: Bool) -> PaintedRoad {
  claim night.has(result) and result.stop.layout.shape == shape and result.stop.is_lit == is_lit
  claim identical(result, one_of(night, shape, is_lit))

  night.first_where(road => road.stop.layout.shape == shape and road.stop.is_lit == is_lit)
    else panic("a night has every kind of road")
}

fn by_light(night: WholeNight, shape: Shape) -> Matchup {
  Matchup { present: road_with(night, shape, true), absent: road_with(night, shape, false) }
}

fn by_shape(night: WholeNight, shape: Shape, is_lit: Bool) -> Matchup {
  Matchup { present: road_with(night, shape, is_lit), absent: road_with(night, :straight, is_lit) }
}

fn matchups_in(night: WholeNight, cue: Cue) -> List<Matchup> {
  match cue {
    :lampposts => [by_light(night, :straight), by_light(night, :bend), by_light(night, :hill)]
    :bends => [by_shape(night, :bend, true), by_shape(night, :bend, false)]
    :hills => [by_shape(night, :hill, true), by_shape(night, :hill, false)]
  }
}

pub data Evidence { nights: Size, wins: Size, losses: Size, ties: Size, averages: Comparison }

pub fn weigh(nights: [WholeNight], cue: Cue) -> Evidence {
  require not nights.is_empty()

  // Each road on either side is in exactly one matchup.
  matchups = nights.flat_map(night => matchups_in(night, cue))
  Evidence {
    nights: nights.size,
    wins: matchups.count(matchup => matchup.margin() > 0),
    losses: matchups.count(matchup => matchup.margin() < 0),
    ties: matchups.count(matchup => matchup.margin() == 0),
    averages: Comparison {
      present: findings.average(matchups.map(matchup => matchup.present)),
      absent: findings.average(matchups.map(matchup => matchup.absent)),
    },
  }
}

pub type Conclusion = helps | throws_off | little_difference | too_early

pub fn Evidence.conclusion(self) -> Conclusion {
  spec is_clear = (@wins - @losses) * (@wins - @losses) > 4 * (@wins + @losses)
  spec higher_by = @averages.present.score - @averages.absent.score
  claim (result == :helps) == (is_clear and @wins > @losses and higher_by >= 5)
  claim (result == :throws_off) == (is_clear and @losses > @wins and higher_by <= -5)
  claim (result == :little_difference) == (@nights >= 4 and -5 < higher_by < 5)

  match @averages.effect() {
    :helped if clearly_leads(@wins, @losses) => :helps
    :hurt if clearly_leads(@losses, @wins) => :throws_off
    :unclear if @nights >= enough_nights => :little_difference
    else => :too_early
  }
}

// Tossing a coin for each matchup would seldom give such a lead.
fn clearly_leads(ahead: Int, behind: Int) -> Bool {
  ahead > behind and (ahead - behind) * (ahead - behind) > 4 * (ahead + behind)
}
