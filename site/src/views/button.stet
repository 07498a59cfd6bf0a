// A button that a second finger can press while the first is on a lever. The browser makes no click
// of such a tap.
must not panic

import ../presses

pub view Button(children: view(), on.press, ...button) {
  <button
    ...
    on.click={on.press()}
    on.pointerup={if presses.is_second_fingers_tap(event) { on.press() }}
  >
    children()
  </button>
}
