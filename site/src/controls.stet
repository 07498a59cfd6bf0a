// Which levers are being held, and by what.
import ./rules/levers { Levers }

pub table Lever | label: Str | key_name: Str {
  astern        | "Reverse"  | "←"
  brake         | "Brake"    | "↓"
  ahead         | "Steam"    | "→"
}

// A key is known by its place on the keyboard, which Shift can't change while it's down.
pub type Holder = key(Text) | pointer(Int) | bare_click(Lever)

// Two things may hold one lever, and it stays over until both let go.
var held = Map<Holder, Lever>()

pub live levers = Levers {
  ahead: is_held(:ahead),
  astern: is_held(:astern),
  brake: is_held(:brake),
}

pub fn Lever.is_in(self, setting: Levers) -> Bool {
  match self {
    :astern => setting.astern
    :brake => setting.brake
    :ahead => setting.ahead
  }
}

fn is_held(lever: Lever) -> Bool { @held.any((_, other) => other == lever) }

pub fn hold(holder: Holder, lever: Lever) { @held[holder] = lever }

pub fn let_go(holder: Holder) { _ = @held.swap_remove(holder) }

pub fn let_go_of_all() { @held = Map() }
