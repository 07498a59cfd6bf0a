// The three levers, each of which shows the pressure behind it.
must not panic

import ../controls { Lever }
import ../keys
import ../presses
import ../replay
import ../rules/levers { Pressure, full }
import ../shown

pub view Footplate() {
  <div class="footplate" role="group" aria-label="Levers">
    for lever in Lever.all { <LeverButton lever={lever}/> }
  </div>
}

view LeverButton(lever: Lever) {
  live percent = level_of(lever, shown.journey.pressure) * 100 / full
  live pointer = presses.on_lever(lever)

  <button
    class="plain lever lever-{lever.name}"
    aria-label={lever.label}
    aria-pressed={lever.is_in(shown.levers)}
    disabled={replay.is_on}
    on.pointerdown={@pointer.press(event)}
    // With this handler, the button hears the pointer lift even if it has slid off.
    on.pointermove={}
    on.pointerup={@pointer.lift(event)}
    on.pointercancel={@pointer.lift(event)}
    on.touchend={@pointer.end_touch(event)}
    on.click={@pointer.click(event)}
    on.keydown.enter={keys.press_enter_on(lever, event)}
    on.contextmenu.prevent={}
  >
    <span class="level" style.width="{@percent}%"></span>
    <kbd>{lever.key_name}</kbd>
    <b>{lever.label}</b>
    <small>"{@percent}%"</small>
  </button>
}

fn level_of(lever: Lever, pressure: Pressure) -> Int {
  match lever {
    :astern => max(-pressure.steam, 0)
    :brake => pressure.brake
    :ahead => max(pressure.steam, 0)
  }
}
