import widgets/dialog

import ./briefing { Briefing }
import ./dashboard { Dashboard }
import ./detour
import ./draft
import ./erasing { EraseDialog }
import ./game
import ./help { Help }
import ./keys
import ./logbook/screen { LogbookScreen }
import ./painting
import ./report/report { Report }
import ./review { PracticeReview, Review, Revisit }
import ./saved
import ./visor { Visor }
import ./windshield { Windshield }

// Her logbook is never erased unless she has agreed to that.
claim before saved.erase() { dialog.confirm returned true }

// Every other write to it goes through saved.amend, which keeps each road that's logged.
claim never uses Storage.set except [saved.erase, saved.amend, draft.keep]

// Neither the logbook nor her draft is written to while she revisits or practices a road.
claim before saved.record(_, _) { game.is_on_old_road() returned false }
claim before draft.keep(_, _) { game.is_on_old_road() returned false }

view Page() {
  var is_helping = false

  // A short window scrolls, and follows the focus down to a button. Each screen begins at its top,
  // unless she has come back to a place on it.
  task scroll_to_top {
    restart on game.phase, game.is_reading

    await next_draw()
    Window.scroll("html", 0, 0)
    match detour.take_landmark() {
      some(:logbook_link) => Window.focus("logbook-link")
      some(:strip(road)) => Window.focus("road-{road}")
      none => return
    }
  }

  <main class="stage dark" on.keydown={keys.hear_on_page(event)}>
    <Windshield/>
    <Visor on.help={@is_helping = true}/>
    if game.is_reading { <LogbookScreen/> } else { <PhaseScreen/> }
    if @is_helping { <Help on.close={@is_helping = false}/> }
    <EraseDialog/>
  </main>
}

view PhaseScreen() {
  match game.phase {
    :arriving => <p class="sr-only" role="status">"Driving to the next road"</p>
    :painting => {
      if painting.placed.spots.is_empty() {
        <Briefing stop={game.site.stop} band={game.marking_band}/>
      }
      <Dashboard band={game.marking_band}/>
    }
    :rising(_) => <p class="sr-only" role="status">"Rising overhead"</p>
    :reviewing(landings, is_dropped) => {
      if game.place.visit() is some(visit) {
        <PracticeReview landings={landings} counted={visit.counted.landings}/>
      } else {
        <Review landings={landings} is_dropped={is_dropped}/>
      }
    }
    :reporting(night) => <Report night={night}/>
    :revisiting(landings) => <Revisit landings={landings}/>
  }
}
