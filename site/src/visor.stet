// The bar along the top.
import icons { Icon }

import ./detour
import ./game
import ./saved
import ./wording

live whereabouts = match game.phase {
  :revisiting(_) => wording.place_in_logbook(game.site.stop)
  _ if game.is_practicing => "Practice · {wording.road_name(game.site.stop)}"
  else => wording.whereabouts(game.site.stop)
}

// A verdict has a Back button of its own.
live has_back = game.is_reading or (game.is_practicing and game.phase is not :reviewing(_, _))

pub view Visor(on.help) {
  <header class="visor" class.on-old-road={game.is_on_old_road() and not game.is_reading}>
    if @has_back {
      <button class="ghost captioned" disabled={not detour.can_go_back} on.click={detour.go_back()}>
        <Icon name={icons.arrow_left}/>
        "Back"
      </button>
    }
    <h1>"Paint the Lane Lines"</h1>
    <p class="scroll-hint">
      "Scroll down for more" <span class="sideways">", or turn your phone upright"</span>
    </p>
    if saved.is_lost and game.site.stop.is_warm_up {
      <p class="lost" role="alert">"Your saved logbook couldn't be read, so this is a new one."</p>
    }
    if not game.is_reading {
      if game.phase is not :reporting(_) {
        <p class="whereabouts">{@whereabouts}</p>
      }
      if not saved.logbook.roads.is_empty() {
        <button
          class="ghost captioned"
          disabled={game.is_camera_moving}
          on.click={detour.open_logbook()}
        >
          <Icon name={icons.book_open}/>
          "Logbook"
        </button>
      }
    }
    <button class="icon ghost" aria-label="How to play" on.click={on.help()}>
      <Icon name={icons.circle_help}/>
    </button>
  </header>
}
