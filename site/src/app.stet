// The Aqueduct Express. The rules are in rules/, the canvas is drawn by scene/, and what lies over
// it is in views/.
import ./controls
import ./game
import ./views/footplate { Footplate }
import ./views/orders { Orders }
import ./views/readouts { Readouts }
import ./views/route_map { RouteMap }
import ./views/slack_gauge { SlackGauge }
import ./views/stage { Stage }
import ./views/tablet { Tablet }

view Page() {
  <main on.keydown={press(event)} on.keyup={controls.let_go(:key(event.code))}>
    <Stage/>
    <header class="panel">
      <h1>{game.journey.line.name}</h1>
      <RouteMap/>
      <Readouts/>
    </header>
    <Orders/>
    <footer class="panel">
      <SlackGauge/>
      <Footplate/>
    </footer>
    if game.phase == :carved { <Tablet/> }
  </main>
}

fn press(event: KeyEvent) {
  if event.ctrl or event.alt or event.meta { return }
  lever = controls.lever_for_key(event.code) else return
  event.prevent_default()
  game.pull(:key(event.code), lever)
}
