// The end of a night: how far she stretched the road, and what helped.
import ../erasing
import ../parts/figures { Figures }
import ../parts/sheet { Sheet }
import ../parts/strips { Strips }
import ../rules/findings
import ../saved
import ../shift
import ../wording
import ./cues { Cues }
import ./nights { Nights }

pub view Report(night: Size) {
  // Another tab may have cleared the logbook since this one opened the report.
  live is_logged = night < saved.logbook.finished_nights()

  <Sheet class="report" aria-label="The night's report">
    if @is_logged {
      <Findings night={night} roads={findings.roads_of(saved.logbook, night)}/>
    }
    <footer>
      <button class="primary" on.click={shift.drive_on()}>"Work another night"</button>
      <button on.click={erasing.ask(event)}>"Hand over to a friend"</button>
    </footer>
    if saved.logbook.finished_nights() > 1 { <Nights logbook={saved.logbook}/> }
  </Sheet>
}

view Findings(night: Size, roads: findings.WholeNight) {
  live overall = findings.average(roads)

  <header>
    <hgroup>
      <p>"Night {night + 1}, clocking off"</p>
      <h2>{wording.perception(@overall.stretch, @overall.score)}</h2>
    </hgroup>
    <Figures stretch={@overall.stretch} score={@overall.score}/>
  </header>
  <section>
    <h3>"Your roads, from above"</h3>
    <Strips roads={roads}/>
  </section>
  <Cues roads={roads}/>
}
