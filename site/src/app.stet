// The Aqueduct Express. The rules are in rules/, the canvas is drawn by scene/, and what lies over
// it is in views/.

// `must not panic` can't go here, since Stet's sheet of shortcuts in the pause doesn't meet it.
// It's in the other views, and covers all that they import.
must only panic explicitly

import icons { Icon }
import widgets/shortcuts
import ./game
import ./keys
import ./presses
import ./replay
import ./screen
import ./sound
import ./views/button { Button }
import ./views/footplate { Footplate }
import ./views/menu { Menu }
import ./views/orders { Orders }
import ./views/pause { Pause }
import ./views/race { Race }
import ./views/readouts { Readouts }
import ./views/replay_bar { ReplayBar, ReplayNotes }
import ./views/route_map { RouteMap }
import ./views/save_notice { SaveNotice }
import ./views/slack_gauge { SlackGauge }
import ./views/stage { Stage }
import ./views/tablet { Tablet }

// Every screen's shortcuts go through the one function, so its claim covers them all.
claim never uses shortcuts.Listener.press except [keys.try_shortcuts]

// The pause or the tablet is up, and nothing behind it can be pressed.
live is_behind_stone = screen.current is (:pause | :tablet)

view Page() {
  <main
    class="light"
    on.mount={keys.watch_held_keys()}
    on.keydown={keys.press(event)}
    on.pointerup={presses.note_lift(event)}
  >
    <Stage/>
    if screen.current == :menu { <Menu/> } else { <Cab/> }
    if screen.current == :pause { <Pause/> }
    if screen.current == :tablet { <Tablet/> }
  </main>
}

// What the driver has in front of them.
view Cab() {
  <header class="panel">
    <h1>{game.journey.line.name}</h1>
    <RouteMap/>
    <Readouts/>
    if not @is_behind_stone { <SaveNotice/> }
    <div class="tools">
      <Button
        class="ghost icon"
        role="switch"
        aria-label="Sound"
        aria-checked={sound.is_on}
        on.press={sound.toggle()}
      >
        <Icon name={if sound.is_on { icons.volume_2 } else { icons.volume_x }}/>
      </Button>
      <Button
        class="ghost icon"
        aria-label="Pause"
        style.visibility={if replay.is_on { "hidden" } else { "visible" }}
        disabled={game.phase == :arrived}
        on.press={game.pause()}
      >
        <Icon name={icons.pause}/>
      </Button>
    </div>
  </header>
  if replay.is_on {
    <ReplayNotes/>
  } else if game.phase != :carved {
    <div class="notices">
      <Orders/>
      <Race/>
    </div>
  }
  <footer class="panel">
    <SlackGauge/>
    <Footplate/>
    if replay.is_on { <ReplayBar/> }
  </footer>
}
