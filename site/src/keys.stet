// What each key does, on each screen. A lever's key is held, and a shortcut is pressed once.
//
// Any other key is left to whatever has the focus. So Esc closes the tablet, Space and Enter work a
// button away from the levers, and ← and → move the replay's slider.
import browser
import widgets/shortcuts
import ./controls { Lever }
import ./game
import ./ghost
import ./replay
import ./screen { Screen }
import ./sound

// These go by the key's place on the keyboard. They pull a lever only on the screen `:levers`.
table lever_for_key(code: Str) -> Lever? {
  "ArrowLeft" or "KeyA"            => :astern
  "ArrowDown" or "KeyS" or "Space" => :brake
  "ArrowRight" or "KeyD"           => :ahead
  else                             => none
}

pub type Command = pause | restart | whistle | mute | ghost

// These go by the letter that's typed.
pub const commands: List<shortcuts.Command<Command>> = [
  shortcuts.Command { id: :pause, label: "Pause", keys: "escape" },
  shortcuts.Command { id: :restart, label: "Start over", keys: "r" },
  shortcuts.Command { id: :whistle, label: "Whistle", keys: "w" },
  shortcuts.Command { id: :mute, label: "Sound on or off", keys: "m" },
  shortcuts.Command { id: :ghost, label: "Ghost on or off", keys: "g" },
]

table works_on(place: Screen, command: Command) -> Bool {
  :levers or :pause | _                           => true
  :replay           | :pause or :restart or :mute => true
  :tablet           | :restart or :mute           => true
  _                 | :ghost                      => true
  _                 | _                           => false
}

const commands_on = Screen.all.map(place => commands.filter(command => works_on(place, command.id)))

fn run(command: Command) {
  match command {
    :pause if screen.current == :replay => replay.close()
    :pause if screen.current == :pause => game.resume()
    :pause => game.pause()
    :restart => {
      replay.close()
      game.start(game.route)
    }
    :whistle => sound.whistle()
    :mute => sound.toggle()
    :ghost => ghost.toggle()
  }
}

var listener = shortcuts.Listener()

// The keys that have pulled a lever, and are still down. This outlasts a pause or a journey.
var lever_keys = Set<Text>()

// The page passes on each key that goes down. So does a dialog, since it keeps them from the page.
pub fn press(event: KeyEvent) {
  is_plain = not (event.ctrl or event.alt or event.meta)
  if is_plain and game.is_at_the_levers and lever_for_key(event.code) is some(lever) {
    event.prevent_default()
    pull(event.code, lever)
  } else {
    try_shortcuts(event, commands_on[Int(screen.current)])
  }
}

pub fn try_shortcuts(event: KeyEvent, among: [shortcuts.Command<Command>]) {
  // A key in a lever's place is never taken for a shortcut, whatever letter it types.
  claim before shortcuts.Listener.press(_, key, _) { lever_for_key(key.code) is none }

  // The browser closes a dialog at each repeat of Esc, even one that was held before it opened.
  if event.repeat and event.key == "Escape" { event.prevent_default() }
  if event.repeat or lever_for_key(event.code) is not none { return }
  if @listener.press(event, among) is some(command) { run(command) }
}

// Enter holds the lever that has the focus. It mustn't click the button too, since that would pass
// for a bare click.
pub fn press_enter_on(lever: Lever, event: KeyEvent) {
  event.prevent_default()

  // A repeat may be from the Enter that closed a dialog, and gave this button the focus back.
  if not event.repeat and game.is_at_the_levers { pull(event.code, lever) }
}

fn pull(code: Str, lever: Lever) {
  game.pull(:key(code), lever)
  _ = @lever_keys.add(code)
}

// A key that went down as a lever does nothing else until it's let go. These listen at the window,
// ahead of whatever has the focus.
pub fn watch_held_keys() {
  window.on_keydown(event => {
    // This is a fresh press, so the last was let go, perhaps in another window.
    if not event.repeat { _ = @lever_keys.swap_remove(event.code) }
    if @lever_keys.has(event.code) {
      event.prevent_default()
      if not game.is_at_the_levers { event.stop_propagation() }
    }
  }, capture: true)

  window.on_keyup(event => {
    // Some browsers click a button as Space comes up, whatever became of its going down.
    if @lever_keys.has(event.code) { event.prevent_default() }
    _ = @lever_keys.swap_remove(event.code)
    controls.let_go(:key(event.code))
  }, capture: true)
}
