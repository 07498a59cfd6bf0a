// The pause, which is also where the game is explained in full.
import icons { Icon }
import widgets/shortcuts
import ../game
import ../ghost
import ../keys
import ../replay
import ./button { Button }
import ./route_map { Mark }
import ./stone { Stone }

pub view Pause() {
  <Stone title_id="pause-title" motto="Festina lente" title="Paused" on.close={game.resume()}>
    <ul>
      <li>
        <b>"Hold a lever and its pressure builds."</b>
        " Tap it for a little. The keys are ← ↓ →, or A S D, and Space brakes too."
      </li>
      <li>
        <b>"Jolts break jars."</b>
        " Taut chains and touching wagons are both safe. The harm comes in rushing from one to the other."
        " The map marks a snatch "
        <Mark cause={:snatch}/>
        " and a run-in "
        <Mark cause={:run_in}/> "."
      </li>
      <li>
        <b>"Stop the marked wagon between the banners,"</b>
        " and keep it there for a second. If you overshoot, reverse."
        " The porters make each wine delivery up to 12 jars, from wagons that no station wants."
      </li>
      <li>
        <b>"There are three wreaths to win:"</b>
        " for time, for breakage, and for no upsets. An upset is a toppled senator or a snapped chain."
      </li>
    </ul>
    <div class="keys"><shortcuts.Sheet commands={keys.commands}/></div>
    view buttons() {
      <Button class="primary" on.press={game.resume()}>"Carry on"</Button>
      if replay.is_offered { <Button on.press={replay.open()}>"Watch it again"</Button> }
      <Button on.press={game.start(game.route)}>"Start over"</Button>
      <Button on.press={game.show_menu()}>"All lines"</Button>
      <Button role="switch" aria-checked={ghost.is_shown} on.press={ghost.toggle()}>
        <Icon name={if ghost.is_shown { icons.toggle_right } else { icons.toggle_left }}/>
        "Ghost"
      </Button>
    }
  </Stone>
}
