// Whose ghost the player races, and whether it's shown.
import storage
import ./game
import ./replay
import ./rules/lines { Route, line_of }
import ./rules/rival { Ghost, Rival }

live hidden = storage.slot("ghost-hidden", false)

pub live is_shown = not @hidden.value
pub live seen: Ghost? = if @is_shown and not replay.is_on { game.ghost } else { none }

pub fn toggle() { @hidden.set(@is_shown) }

// Finding a rival takes a whole journey's ticks, so the last is kept for starting over.
data Choice { route: Route, rival: Rival }

var last_choice: Choice? = none

pub fn choose(route: Route) -> Ghost {
  line = line_of(route)
  if @last_choice is some(last) and last.route == route { return Ghost(last.rival, line) }

  rival = Rival.of_old_hand(line)
  @last_choice = Choice { route, rival }
  Ghost(rival, line)
}
