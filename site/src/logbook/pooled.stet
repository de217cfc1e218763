// Which cues help her, over all of her nights.
import ../report/cues { Card, subject }
import ../rules/evidence { Conclusion }
import ../rules/findings { Cue, Effect }
import ../rules/logbook { Logbook }

fn sentence(cue: Cue, conclusion: Conclusion) -> Text {
  claim result.ends_with("help you.") == (conclusion == :helps)
  claim result.ends_with("throw you off.") == (conclusion == :throws_off)

  match conclusion {
    :helps => "{subject(cue)} help you."
    :throws_off => "{subject(cue)} throw you off."
    :little_difference => "{subject(cue)} make little difference."
    :too_early => "{subject(cue)}: too early to tell."
  }
}

table tone(conclusion: Conclusion) -> Effect {
  :helps      => :helped
  :throws_off => :hurt
  else        => :unclear
}

pub view Pooled(logbook: Logbook) {
  live nights = evidence.pooled_nights(logbook)
  live left_out = evidence.nights_left_out(logbook)

  <section class="pooled">
    <h3>"What holds up"</h3>
    <p class="pool">
      if @nights.is_empty() {
        "Finish a night to see what holds up."
      } else {
        "{@nights.size.with_noun("night is", "nights are")} pooled."
      }
      if @left_out > 0 {
        " {@left_out.with_noun("night", "nights")} in the old order, with the straights first, "
        if @left_out == 1 { "is left out." } else { "are left out." }
      }
    </p>
    if not @nights.is_empty() {
      <div class="cues">
        for cue in Cue.all {
          found = evidence.weigh(@nights, cue)
          <Card
            cue={cue}
            title={sentence(cue, found.conclusion())}
            effect={tone(found.conclusion())}
            averages={found.averages}
          >
            <p class="matchups">
              "Won, lost and tied: " <b>"{found.wins}–{found.losses}–{found.ties}"</b>
            </p>
          </Card>
        }
      </div>
      <p class="aside">
        "A cue wins when a road that has it outscores that night's matching road without it."
      </p>
    }
  </section>
}
