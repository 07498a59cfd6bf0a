// The replay's controls.
must not panic

import icons { Icon }
import ../account { account_of, heading_of }
import ../game
import ../numerals { clock }
import ../replay { Pace }
import ../rules/units { ticks_a_second }
import ./button { Button }
import ./route_map { Mark }

pub view ReplayBar() {
  // The focus doesn't start on a control, so that the levers' keys do nothing.
  <div class="replay" role="group" aria-label="Replay" tabindex="-1" autofocus>
    <Button
      class="ghost icon"
      aria-label={if replay.is_playing { "Stop" } else { "Play" }}
      on.press={replay.stop_or_play()}
    >
      <Icon name={if replay.is_playing { icons.pause } else { icons.play }}/>
    </Button>
    <Slider/>
    <div class="paces" role="group" aria-label="Speed">
      for pace in Pace.all {
        <Button
          class="ghost"
          aria-label={pace.name_in_full}
          aria-pressed={replay.pace == pace}
          on.press={replay.set_pace(pace)}
        >
          {pace.label}
        </Button>
      }
    </div>
    <Button class="primary" on.press={replay.close()}>"Back"</Button>
  </div>
}

// Its own step is a tick, which the arrows keep while Shift is held. Otherwise they go a second.
view Slider() {
  <input
    type="range"
    aria-label="Moment"
    aria-valuetext={clock(replay.moment / ticks_a_second)}
    min="0"
    max={game.log.tape.length}
    value={replay.moment}
    on.input={replay.slide_to(value)}
    on.keydown.left.prevent={replay.slide_to(replay.moment - ticks_a_second)}
    on.keydown.right.prevent={replay.slide_to(replay.moment + ticks_a_second)}
    on.pointerdown={if event.button == 0 { replay.hold(true) }}
    on.pointerup={replay.hold(false)}
    on.pointercancel={replay.hold(false)}
  />
}

// The mishaps to pick from, and what the replay has to say. These take the place of the orders.
pub view ReplayNotes() {
  <div class="notes">
    <div class="mishaps" role="group" aria-label="Mishaps">
      for i, mishap in game.mishaps key i {
        <Button
          class="small"
          aria-pressed={replay.picked?.first() == mishap.first()}
          on.press={replay.pick(mishap)}
        >
          <Mark cause={mishap.first().cause}/>
          {heading_of(mishap)}
        </Button>
      }
      if game.mishaps.is_empty() { <p>"There were no mishaps."</p> }
    </div>
    <div class="said" role="status">
      if replay.picked is some(mishap) {
        <p id="account"><b>"{heading_of(mishap)}."</b> " {account_of(mishap)}"</p>
      }
      if replay.is_at_end and game.log.is_cut_short() {
        <p id="cut-short">
          "The replay ends here, since only a journey's first 20 minutes are kept."
        </p>
      }
    </div>
  </div>
}
