// What a press of the mouse or a finger does, where that's more than a click of a button.
import browser
import ./controls { Lever }
import ./game

// One lever's button passes its events on to these.
pub helper on_lever(lever: Lever) {
  pub fn press(event: PointerEvent) {
    if event.button == 0 and not is_rest_of_double_press(event) {
      game.pull(:pointer(event.id), lever)
    }
  }

  pub fn lift(event: PointerEvent) { controls.let_go(:pointer(event.id)) }

  // A tap clicks whatever is under it as it ends, which by then may be the pause or the tablet.
  pub fn end_touch(event: BasicEvent) {
    if not game.is_at_the_levers { event.prevent_default() }
  }

  pub fn click(event: PointerEvent) {
    if is_bare(event) { hold_briefly() }
  }

  action hold_briefly() {
    restart if running

    game.pull(:bare_click(lever), lever)
    await sleep(250ms)
    controls.let_go(:bare_click(lever))
  }
}

// The latest press on the menu, the pause or the tablet, any of which may give way to the levers.
var covering_press: PointerEvent? = none

const double_press_ms = 500.0
const double_press_pixels = 30.0

pub fn note_covering_press(event: PointerEvent) { @covering_press = event }

// Stet drops the click of such a press, but a lever has been pulled by then.
fn is_rest_of_double_press(event: PointerEvent) -> Bool {
  first = @covering_press else return false
  apart = (event.client_x - first.client_x).hypot(event.client_y - first.client_y)
  event.time_stamp - first.time_stamp < double_press_ms and apart < double_press_pixels
}

// When a pointer was last lifted, anywhere on the page, unless a lever has since had its click.
var lifted_at: F64? = none

pub fn note_lift(event: PointerEvent) { @lifted_at = event.time_stamp }

// A screen reader or voice control sends a click with no press before it. Most give it no count.
fn is_bare(click: PointerEvent) -> Bool {
  lifted = @lifted_at.take() else return true
  click.click_count == 0 or click.time_stamp - lifted > double_press_ms
}

// Whether a second finger has lifted from the button that it came down on. Its events go there even
// once it has slid off.
pub fn is_second_fingers_tap(lift: PointerEvent) -> Bool {
  lift.touch
    and browser.event_of(lift.handle)?.as<browser.PointerEvent>()?.is_primary == false
    and 0.0 <= lift.x <= lift.width
    and 0.0 <= lift.y <= lift.height
}
