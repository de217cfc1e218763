// What holds up over several nights.
import ./findings { Average, Comparison, Cue, WholeNight, contenders, is_average_of, points, side }
import ./logbook { Logbook }
import ./score

// It takes this many nights to say that a cue makes little difference.
const enough_nights = 4

// The finished nights in the new order. The old order credits practice to the bends and hills.
pub fn pooled_nights(logbook: Logbook) -> List<WholeNight> {
  spec first = logbook.roads.size / 6 - result.size
  claim first >= 0
  claim every night in 0..logbook.roads.size / 6 {
    (logbook.order_of(night) == :out_and_back) == (night >= first)
  }

  claim every i, night in result { identical(night, findings.roads_of(logbook, first + i)) }

  skipped = min(logbook.first_new_night(), logbook.finished_nights())
  List.filled_by(logbook.finished_nights() - skipped, i => findings.roads_of(logbook, skipped + i))
}

// This counts an unfinished night in the old order too, since finishing it won't add it to the
// pool.
pub fn nights_left_out(logbook: Logbook) -> Size {
  claim every night: Size {
    (night < result)
      == (6 * night < logbook.roads.size and logbook.order_of(night) == :straights_first)
  }

  min(logbook.first_new_night(), logbook.begun_nights())
}

// What the cue gained her in each of a night's matchups.
spec fn margins(night: WholeNight, cue: Cue) -> [Int] {
  (present, absent) = (side(night, cue, true), side(night, cue, false))
  first_two = [points(present[0]) - points(absent[0]), points(present[1]) - points(absent[1])]
  if cue == :lampposts { first_two + [points(present[2]) - points(absent[2])] } else { first_two }
}

spec fn won(night: WholeNight, cue: Cue) -> Int { margins(night, cue).count(it => it > 0) }
spec fn lost(night: WholeNight, cue: Cue) -> Int { margins(night, cue).count(it => it < 0) }
spec fn tied(night: WholeNight, cue: Cue) -> Int { margins(night, cue).count(it => it == 0) }

pub proof fn a_matchup_differs_in_just_the_cue(night: WholeNight, cue: Cue, i: Size) {
  require i < side(night, cue, true).size

  spec present = side(night, cue, true)[i].stop
  spec absent = side(night, cue, false)[i].stop
  spec shapes = (present.layout.shape, absent.layout.shape)
  claim match cue {
    :lampposts => present.is_lit and not absent.is_lit and shapes.0 == shapes.1
    :bends => present.is_lit == absent.is_lit and shapes == (:bend, :straight)
    :hills => present.is_lit == absent.is_lit and shapes == (:hill, :straight)
  }
}

data Tally { wins: Size, losses: Size, ties: Size }

fn tally(night: WholeNight, cue: Cue) -> Tally {
  claim result.wins == won(night, cue) and result.losses == lost(night, cue)
  claim result.ties == tied(night, cue)

  (present, absent) = (contenders(night, cue, true), contenders(night, cue, false))
  gains = List.filled_by(
    present.size,
    i => score.score(present[i].landings) - score.score(absent[i].landings),
  )

  Tally {
    wins: gains.count(gain => gain > 0),
    losses: gains.count(gain => gain < 0),
    ties: gains.count(gain => gain == 0),
  }
}

fn pooled_average(nights: [WholeNight], cue: Cue, has_cue: Bool) -> Average {
  require not nights.is_empty()
  claim is_average_of(result, nights.flat_map(night => side(night, cue, has_cue)))

  findings.average(nights.flat_map(night => contenders(night, cue, has_cue)))
}

pub data Evidence { nights: Size, wins: Size, losses: Size, ties: Size, averages: Comparison }

pub fn weigh(nights: [WholeNight], cue: Cue) -> Evidence {
  require not nights.is_empty()
  claim result.nights == nights.size
  claim result.wins == nights.sum(night => won(night, cue))
  claim result.losses == nights.sum(night => lost(night, cue))
  claim result.ties == nights.sum(night => tied(night, cue))
  claim is_average_of(result.averages.present, nights.flat_map(night => side(night, cue, true)))
  claim is_average_of(result.averages.absent, nights.flat_map(night => side(night, cue, false)))

  Evidence {
    nights: nights.size,
    wins: nights.sum(night => tally(night, cue).wins),
    losses: nights.sum(night => tally(night, cue).losses),
    ties: nights.sum(night => tally(night, cue).ties),
    averages: Comparison {
      present: pooled_average(nights, cue, true),
      absent: pooled_average(nights, cue, false),
    },
  }
}

pub type Conclusion = helps | throws_off | little_difference | too_early

pub fn Evidence.conclusion(self) -> Conclusion {
  spec is_clear = (@wins - @losses) * (@wins - @losses) > 4 * (@wins + @losses)
  spec higher_by = @averages.present.score - @averages.absent.score
  claim (result == :helps) == (is_clear and @wins > @losses and higher_by >= 5)
  claim (result == :throws_off) == (is_clear and @losses > @wins and higher_by <= -5)
  claim (result == :little_difference) == (@nights >= 4 and -5 < higher_by < 5)

  match @averages.effect() {
    :helped if clearly_leads(@wins, @losses) => :helps
    :hurt if clearly_leads(@losses, @wins) => :throws_off
    :unclear if @nights >= enough_nights => :little_difference
    else => :too_early
  }
}

// Tossing a coin for each matchup would seldom give such a lead.
fn clearly_leads(ahead: Int, behind: Int) -> Bool {
  ahead > behind and (ahead - behind) * (ahead - behind) > 4 * (ahead + behind)
}

// The harm to rule out is telling her that a cue matters on the strength of one night.
pub proof fn one_night_shows_nothing(logbook: Logbook, cue: Cue) {
  spec nights = pooled_nights(logbook)

  require nights.size == 1

  claim weigh(nights, cue).conclusion() == :too_early

  // Even a clean sweep of a night's matchups is no clear lead.
  prove 0 <= won(nights[0], cue) <= 3 and 0 <= lost(nights[0], cue) <= 3
  prove weigh(nights, cue).wins <= 3 and weigh(nights, cue).losses <= 3
}

// Or because she's getting better or worse, however fast. The step needn't carry over from one
// night to the next.
pub proof fn steady_change_shows_nothing(logbook: Logbook, cue: Cue, step: Int) {
  spec nights = pooled_nights(logbook)

  require not nights.is_empty()
  require every night in nights {
    every i in 1..6 { points(night[i]) == points(night[i - 1]) + step }
  }

  claim weigh(nights, cue).conclusion() is :too_early | :little_difference

  spec first = logbook.roads.size / 6 - nights.size
  prove every i, night in nights {
    won(night, cue) - lost(night, cue) == lead(first + i, cue, step)
  } by {
    steady_lead(logbook, first + i, cue, step)
  }

  leads_cancel(nights, first, cue, step)
}

// With a steady change, the later road wins every matchup, or else the earlier does. A bend or a
// hill is the later in one of its two. A lit road is in two of three on one night, and in one on
// the next.
spec fn lead(night: Int, cue: Cue, step: Int) -> Int {
  if cue != :lampposts or step == 0 { return 0 }
  if (step > 0) == (night % 2 == 1) { 1 } else { -1 }
}

proof fn steady_lead(logbook: Logbook, number: Size, cue: Cue, step: Int) {
  require number < logbook.finished_nights() and logbook.order_of(number) == :out_and_back

  spec night = findings.roads_of(logbook, number)

  require every i in 1..6 { points(night[i]) == points(night[i - 1]) + step }

  claim won(night, cue) - lost(night, cue) == lead(number, cue, step)
}

proof fn leads_cancel(nights: [WholeNight], first: Size, cue: Cue, step: Int) {
  require every i, night in nights {
    won(night, cue) - lost(night, cue) == lead(first + i, cue, step)
  }

  claim nights.sum(night => won(night, cue)) - nights.sum(night => lost(night, cue))
    == if nights.size % 2 == 0 { 0 } else { lead(first, cue, step) }

  if not nights.is_empty() { leads_cancel(nights[..nights.size - 1], first, cue, step) }
}
