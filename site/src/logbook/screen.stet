// The logbook, lying open.
import ../parts/sheet { Sheet }
import ../rules/logbook { logged_roads }
import ../saved
import ./chart { NearToFar }
import ./pooled { Pooled }
import ./roads { YourRoads }

pub view LogbookScreen() {
  live roads = logged_roads(saved.logbook, 0, saved.logbook.roads.size)

  <Sheet class="logbook" aria-label="Your logbook">
    <h2>"Your logbook"</h2>
    <Pooled logbook={saved.logbook}/>
    // Another tab may have erased the logbook since she opened it.
    if not @roads.is_empty() {
      <NearToFar roads={@roads}/>
      <YourRoads roads={@roads}/>
    }
  </Sheet>
}
