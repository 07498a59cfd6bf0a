// A button that a second finger can press while the first is on a lever. The browser makes no click
// of such a tap.
must not panic

import browser

pub view Button(children: view(), on.press, ...button) {
  <button
    ...
    on.click={on.press()}
    on.pointerup={if is_second_finger(event) and is_inside(event) { on.press() }}
  >
    children()
  </button>
}

fn is_second_finger(event: PointerEvent) -> Bool {
  event.touch and browser.event_of(event.handle)?.as<browser.PointerEvent>()?.is_primary == false
}

// A finger's events go to where it came down, even once it has slid off.
fn is_inside(event: PointerEvent) -> Bool {
  0.0 <= event.x <= event.width and 0.0 <= event.y <= event.height
}
