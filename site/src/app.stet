// The Aqueduct Express. The rules are in rules/, the canvas is drawn by scene/, and what lies over
// it is in views/.
import ./controls
import ./game
import ./views/footplate { Footplate }
import ./views/menu { Menu }
import ./views/orders { Orders }
import ./views/readouts { Readouts }
import ./views/route_map { RouteMap }
import ./views/slack_gauge { SlackGauge }
import ./views/stage { Stage }
import ./views/tablet { Tablet }

view Page() {
  <main on.keydown={press(event)} on.keyup={controls.let_go(:key(event.code))}>
    <Stage/>
    if game.phase == :choosing { <Menu/> } else { <Cab/> }
    if game.phase == :carved { <Tablet/> }
  </main>
}

// What the driver has in front of them.
view Cab() {
  <header class="panel">
    <h1>{game.journey.line.name}</h1>
    <RouteMap/>
    <Readouts/>
  </header>
  <Orders/>
  <footer class="panel">
    <SlackGauge/>
    <Footplate/>
  </footer>
}

fn press(event: KeyEvent) {
  if game.phase == :choosing or event.ctrl or event.alt or event.meta { return }
  lever = controls.lever_for_key(event.code) else return
  event.prevent_default()
  game.pull(:key(event.code), lever)
}
