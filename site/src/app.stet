// The Aqueduct Express. The rules are in rules/, the canvas is drawn by scene/, and what lies over
// it is in views/.

// `must not panic` can't go here, since Stet's sheet of shortcuts in the pause doesn't meet it.
// It's in the other views, and covers all that they import.
must only panic explicitly

import widgets/shortcuts
import ./keys
import ./presses
import ./screen
import ./views/cab { Cab }
import ./views/menu { Menu }
import ./views/pause { Pause }
import ./views/stage { Stage }
import ./views/tablet { Tablet }

// Every screen's shortcuts go through the one function, so its claim covers them all.
claim never uses shortcuts.Listener.press except [keys.try_shortcuts]

view Page() {
  <main
    class="light"
    on.mount={keys.watch_held_keys()}
    on.keydown={keys.press(event)}
    on.pointerup={presses.note_lift(event)}
  >
    <Stage/>
    if screen.current == :menu { <Menu/> } else { <Cab/> }
    if screen.current == :pause { <Pause/> }
    if screen.current == :tablet { <Tablet/> }
  </main>
}
