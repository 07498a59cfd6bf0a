// What the driver has in front of them.
must not panic

import icons { Icon }
import ../game
import ../replay
import ../screen
import ../sound
import ./button { Button }
import ./footplate { Footplate }
import ./orders { Orders }
import ./race { Race }
import ./readouts { Readouts }
import ./replay_bar { ReplayBar, ReplayNotes }
import ./route_map { RouteMap }
import ./save_notice { SaveNotice }
import ./slack_gauge { SlackGauge }

pub view Cab() {
  <header class="panel">
    <h1>{game.journey.line.name}</h1>
    <RouteMap/>
    <Readouts/>
    // A stone has a notice of its own, and nothing behind one can be pressed.
    if screen.current is not (:pause | :tablet) { <SaveNotice/> }
    <div class="tools">
      <Button
        class="ghost icon"
        role="switch"
        aria-label="Sound"
        aria-checked={sound.is_on}
        on.press={sound.toggle()}
      >
        <Icon name={if sound.is_on { icons.volume_2 } else { icons.volume_x }}/>
      </Button>
      <Button
        class="ghost icon"
        aria-label="Pause"
        style.visibility={if replay.is_on { "hidden" } else { "visible" }}
        disabled={game.phase == :arrived}
        on.press={game.pause()}
      >
        <Icon name={icons.pause}/>
      </Button>
    </div>
  </header>
  if replay.is_on {
    <ReplayNotes/>
  } else if screen.current != :tablet {
    <div class="notices">
      <Orders/>
      <Race/>
    </div>
  }
  <footer class="panel">
    <SlackGauge/>
    <Footplate/>
    if replay.is_on { <ReplayBar/> }
  </footer>
}
