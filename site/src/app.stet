// The Aqueduct Express. The rules are in rules/, the canvas is drawn by scene/, and what lies over
// it is in views/.

// `must not panic` can't go here, since Stet's sheet of shortcuts in the pause doesn't meet it.
// It's in the other views, and covers all that they import.
must only panic explicitly

import browser
import icons { Icon }
import widgets/shortcuts
import ./commands
import ./controls
import ./game
import ./replay
import ./sound
import ./views/button { Button }
import ./views/footplate { Footplate }
import ./views/menu { Menu }
import ./views/orders { Orders }
import ./views/pause { Pause }
import ./views/race { Race }
import ./views/readouts { Readouts }
import ./views/replay_bar { ReplayBar, ReplayNotes }
import ./views/route_map { RouteMap }
import ./views/save_notice { SaveNotice }
import ./views/slack_gauge { SlackGauge }
import ./views/stage { Stage }
import ./views/tablet { Tablet }

// Every screen's shortcuts go through the one function, so its claim covers them all.
claim never uses shortcuts.Listener.press except [commands.press]

// The pause or the tablet is up, and nothing behind it can be pressed.
live is_behind_stone = (game.is_paused or game.phase == :carved) and not replay.is_on

view Page() {
  <main
    class="light"
    on.mount={keep_keys_to_levers()}
    on.keydown={press(event)}
    on.keyup={controls.let_go(:key(event.code))}
    on.pointerup={controls.note_lift(event)}
  >
    <Stage/>
    if game.phase == :choosing { <Menu/> } else { <Cab/> }
    if @is_behind_stone {
      if game.is_paused { <Pause/> } else { <Tablet/> }
    }
  </main>
}

// What the driver has in front of them.
view Cab() {
  <header class="panel">
    <h1>{game.journey.line.name}</h1>
    <RouteMap/>
    <Readouts/>
    if not @is_behind_stone { <SaveNotice/> }
    <div class="tools">
      <Button
        class="ghost icon"
        role="switch"
        aria-label="Sound"
        aria-checked={sound.is_on}
        on.press={sound.toggle()}
      >
        <Icon name={if sound.is_on { icons.volume_2 } else { icons.volume_x }}/>
      </Button>
      <Button
        class="ghost icon"
        aria-label="Pause"
        style.visibility={if replay.is_on { "hidden" } else { "visible" }}
        disabled={game.phase == :arrived}
        on.press={game.pause()}
      >
        <Icon name={icons.pause}/>
      </Button>
    </div>
  </header>
  if replay.is_on {
    <ReplayNotes/>
  } else if game.phase != :carved {
    <div class="notices">
      <Orders/>
      <Race/>
    </div>
  }
  <footer class="panel">
    <SlackGauge/>
    <Footplate/>
    if replay.is_on { <ReplayBar/> }
  </footer>
}

fn press(event: KeyEvent) {
  if replay.is_on { return commands.press(event, among: commands.in_replay) }
  if not game.is_at_the_levers { return commands.press(event, among: commands.anywhere) }

  is_plain = not (event.ctrl or event.alt or event.meta)
  if is_plain and controls.lever_for_key(event.code) is some(lever) {
    event.prevent_default()
    game.pull(:key(event.code), lever)
  } else {
    commands.press(event)
  }
}

// A key that went down as a lever does nothing else until it's let go. A dialog keeps its keys from
// the page, so these listen at the window, ahead of whatever has the focus.
fn keep_keys_to_levers() {
  window.on_keydown(event => {
    // This is a fresh press, so the last was let go, perhaps in another window.
    if not event.repeat { controls.forget_key(event.code) }
    if controls.went_down_as_lever(event.code) {
      event.prevent_default()
      if not game.is_at_the_levers { event.stop_propagation() }
    }
  }, capture: true)

  window.on_keyup(event => {
    // Some browsers click a button as Space comes up, whatever became of its going down.
    if controls.went_down_as_lever(event.code) { event.prevent_default() }
    controls.forget_key(event.code)
  }, capture: true)
}
