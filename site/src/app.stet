import icons { Icon }

import ./dashboard { Dashboard }
import ./game
import ./help { Help }
import ./keys
import ./windshield { Windshield }

view Page() {
  var is_helping = false

  <main class="stage dark" on.keydown={keys.hear_on_page(event)}>
    <Windshield/>
    <header class="visor">
      <h1>"Paint the Lane Lines"</h1>
      <button class="icon ghost" aria-label="How to play" on.click={@is_helping = true}>
        <Icon name={icons.circle_help}/>
      </button>
    </header>
    if game.is_painting { <Dashboard/> }
    if @is_helping { <Help on.close={@is_helping = false}/> }
  </main>
}
