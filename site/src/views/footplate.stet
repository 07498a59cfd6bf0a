// The three levers, each of which shows the pressure behind it.
must not panic

import ../controls { Lever }
import ../game
import ../keys
import ../replay
import ../rules/levers { Pressure, full }

pub view Footplate() {
  <div class="footplate" role="group" aria-label="Levers">
    for lever in Lever.all { <LeverButton lever={lever}/> }
  </div>
}

view LeverButton(lever: Lever) {
  live percent = level_of(lever, replay.journey.pressure) * 100 / full

  action hold_briefly() {
    restart if running

    game.pull(:bare_click(lever), lever)
    await sleep(250ms)
    controls.let_go(:bare_click(lever))
  }

  <button
    class="plain lever lever-{lever.name}"
    aria-label={lever.label}
    aria-pressed={lever.is_in(replay.levers)}
    disabled={replay.is_on}
    on.pointerdown={
      if event.button == 0 and not controls.is_rest_of_double_press(event) {
        game.pull(:pointer(event.id), lever)
      }
    }
    // With this handler, the button hears the pointer lift even if it has slid off.
    on.pointermove={}
    on.pointerup={controls.let_go(:pointer(event.id))}
    on.pointercancel={controls.let_go(:pointer(event.id))}
    // A tap clicks whatever is under it as it ends, which by then may be the pause or the tablet.
    on.touchend={if not game.is_at_the_levers { event.prevent_default() }}
    on.keydown.enter={keys.press_enter_on(lever, event)}
    on.click={if controls.is_bare(event) { hold_briefly() }}
    on.contextmenu.prevent={}
  >
    <span class="level" style.width="{@percent}%"></span>
    <kbd>{lever.key_name}</kbd>
    <b>{lever.label}</b>
    <small>"{@percent}%"</small>
  </button>
}

fn level_of(lever: Lever, pressure: Pressure) -> Int {
  match lever {
    :astern => max(-pressure.steam, 0)
    :brake => pressure.brake
    :ahead => max(pressure.steam, 0)
  }
}
