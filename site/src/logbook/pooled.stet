// Which cues help her, over all of her nights.
import ../parts/cue_card { CueCard, subject }
import ../rules/evidence { Conclusion }
import ../rules/findings { Cue, Effect }
import ../rules/logbook { Logbook }

fn sentence(cue: Cue, conclusion: Conclusion) -> Text {
  claim result.ends_with("help you.") == (conclusion == :helps)
  claim result.ends_with("throw you off.") == (conclusion == :throws_off)

  match conclusion {
    :helps => "{subject(cue)} help you."
    :throws_off => "{subject(cue)} throw you off."
    :little_difference => "{subject(cue)} make little difference."
    :too_early => "{subject(cue)}: too early to tell."
  }
}

table tone(conclusion: Conclusion) -> Effect {
  :helps      => :helped
  :throws_off => :hurt
  else        => :unclear
}

// Bends and hills have the same places in every night. The lampposts change theirs.
table could_be_her_form(cue: Cue, conclusion: Conclusion) -> Bool {
  :bends or :hills | :helps or :throws_off => true
  _                | _                     => false
}

pub view Pooled(logbook: Logbook) {
  live nights = evidence.pooled_nights(logbook)
  live left_out = evidence.nights_left_out(logbook)

  <section class="pooled">
    <h3>"What holds up"</h3>
    <p class="pool">
      if @nights.is_empty() {
        "Finish a night to see what holds up."
      } else {
        "{@nights.size.with_noun("night is", "nights are")} pooled."
      }
      if @left_out > 0 {
        " {@left_out.with_noun("night", "nights")} in the old order, with the straights first, "
        if @left_out == 1 { "is left out." } else { "are left out." }
      }
    </p>
    if not @nights.is_empty() {
      weighed = Cue.all.map(cue => (cue, evidence.weigh(@nights, cue)))
      <div class="cues">
        for (cue, found) in weighed key cue {
          <CueCard
            cue={cue}
            title={sentence(cue, found.conclusion())}
            effect={tone(found.conclusion())}
            averages={found.averages}
          >
            <p class="matchups">
              "Won, lost and tied: " <b>"{found.wins}–{found.losses}–{found.ties}"</b>
            </p>
          </CueCard>
        }
      </div>
      if weighed.any(((cue, found)) => could_be_her_form(cue, found.conclusion())) {
        <p class="caution">
          "Bends open and close each night, and hills come in the middle, so a cold start or a "
          "tired finish can look the same."
        </p>
      }
      <p class="aside">
        "A cue wins when a road that has it outscores that night's matching road without it."
      </p>
    }
  </section>
}
