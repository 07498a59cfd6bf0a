// The keys that are pressed once, unlike the levers' keys, which are held.
import widgets/shortcuts
import ./controls
import ./game
import ./ghost
import ./replay
import ./sound

pub type Command = pause | restart | whistle | mute | ghost

pub const all: List<shortcuts.Command<Command>> = [
  shortcuts.Command { id: :pause, label: "Pause", keys: "escape" },
  shortcuts.Command { id: :restart, label: "Start over", keys: "r" },
  shortcuts.Command { id: :whistle, label: "Whistle", keys: "w" },
  shortcuts.Command { id: :mute, label: "Sound on or off", keys: "m" },
  shortcuts.Command { id: :ghost, label: "Ghost on or off", keys: "g" },
]

// Esc is left to the tablet, which closes.
pub const on_tablet = all.filter(command => command.id is (:restart | :mute | :ghost))

// There Esc goes back.
pub const in_replay = all.filter(command => command.id != :whistle)

// These work at the menu too, and while the porters cheer.
pub const anywhere = all.filter(command => command.id == :ghost)

var listener = shortcuts.Listener()

// The browser closes a dialog at each repeat of Esc, even one that was held before it opened.
fn ignore_held_escape(event: KeyEvent) {
  if event.repeat and event.key == "Escape" { event.prevent_default() }
}

pub fn press(event: KeyEvent, among: [shortcuts.Command<Command>] = all) {
  // A key in a lever's place is never taken for a shortcut, whatever letter it types.
  claim before shortcuts.Listener.press(_, key, _) { controls.lever_for_key(key.code) is none }

  ignore_held_escape(event)
  if event.repeat or controls.lever_for_key(event.code) is not none { return }
  command = @listener.press(event, among) else return
  match command {
    :pause if replay.is_on => replay.close()
    :pause => if game.is_paused { game.resume() } else { game.pause() }
    :restart => {
      replay.close()
      game.start(game.route)
    }
    :whistle => sound.whistle()
    :mute => sound.toggle()
    :ghost => ghost.toggle()
  }
}
