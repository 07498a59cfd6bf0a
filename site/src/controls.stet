// Which levers are being held, and by what.
import ./rules/levers { Levers }

pub table Lever | label: Str | key_name: Str {
  astern        | "Reverse"  | "←"
  brake         | "Brake"    | "↓"
  ahead         | "Steam"    | "→"
}

// A key is known by its place on the keyboard, which Shift can't change while it's down.
pub type Holder = key(Text) | pointer(Int) | bare_click(Lever)

// Two things may hold one lever, and it stays over until both let go.
var held = Map<Holder, Lever>()

pub live levers = Levers {
  ahead: is_held(:ahead),
  astern: is_held(:astern),
  brake: is_held(:brake),
}

pub fn Lever.is_in(self, setting: Levers) -> Bool {
  match self {
    :astern => setting.astern
    :brake => setting.brake
    :ahead => setting.ahead
  }
}

fn is_held(lever: Lever) -> Bool { @held.any((_, other) => other == lever) }

pub fn hold(holder: Holder, lever: Lever) { @held[holder] = lever }

pub fn let_go(holder: Holder) { _ = @held.swap_remove(holder) }

pub fn let_go_of_all() { @held = Map() }

// The latest press on the menu, the pause or the tablet, any of which may give way to the levers.
var covering_press: PointerEvent? = none

const double_press_ms = 500.0
const double_press_pixels = 30.0

pub fn note_covering_press(event: PointerEvent) { @covering_press = event }

// Stet drops the click of such a press, but a lever has been pulled by then.
pub fn is_rest_of_double_press(event: PointerEvent) -> Bool {
  first = @covering_press else return false
  apart = (event.client_x - first.client_x).hypot(event.client_y - first.client_y)
  event.time_stamp - first.time_stamp < double_press_ms and apart < double_press_pixels
}

// When a pointer was last lifted, anywhere on the page, unless a lever has since had its click.
var lifted_at: F64? = none

pub fn note_lift(event: PointerEvent) { @lifted_at = event.time_stamp }

// A screen reader or voice control sends a click with no press before it. Most give it no count.
pub fn is_bare(click: PointerEvent) -> Bool {
  lifted = @lifted_at.take() else return true
  click.click_count == 0 or click.time_stamp - lifted > double_press_ms
}
