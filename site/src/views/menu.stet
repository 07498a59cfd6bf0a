// The first screen, which says what the game is and offers its lines.
must not panic

import ../game
import ../numerals { clock, roman }
import ../presses
import ../records
import ../rules/lines { Route, line_of }
import ../sound
import ./laurel { Laurel }
import ./route_map { Profile }
import ./save_notice { SaveNotice }

pub view Menu() {
  <hgroup>
    <h1>"The Aqueduct Express"</h1>
    <p>
      "Only the engine has a brake. Ease the slack in and out of the chains, stop the right wagon at "
      "each platform, and spare the wine and the senators."
    </p>
  </hgroup>
  <SaveNotice/>
  <h2 id="choose">"Choose a line to drive"</h2>
  <ol aria-labelledby="choose" on.pointerdown={presses.note_covering_press(event)}>
    for route in Route.all { <li><LineCard route={route}/></li> }
  </ol>
}

view LineCard(route: Route) {
  live line = line_of(route)
  live best = records.best_on(route)
  live wreaths = @best?.wreaths else 0

  <button
    class="plain line"
    aria-label="Drive the {@line.name}"
    aria-describedby="about-{route.name} best-{route.name}"
    autofocus={route == records.first_undriven()}
    on.click={
      sound.wake()
      game.start(route)
    }
  >
    <b><span>{roman(Int(route) + 1)}</span> {@line.name}</b>
    <span class="hills"><Profile track={@line.track}/></span>
    <span class="about" id="about-{route.name}">{@line.about}</span>
    <span class="best" id="best-{route.name}">
      for n in 0..3 { <Laurel is_won={n < @wreaths}/> }
      <span class="sr-only">{@wreaths.with_noun("wreath", "wreaths")}</span>
      <small>
        if @best is some(best) {
          "{clock(best.seconds)}, {best.broken} broken"
        } else {
          "Not yet driven"
        }
      </small>
    </span>
  </button>
}
