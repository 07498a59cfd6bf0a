// Whose ghost the player races, and whether it's shown.
import storage
import ./game
import ./records
import ./replay
import ./rules/best { Best }
import ./rules/lines { Route, line_of }
import ./rules/rival { Rival }
import ./rules/tape { Tape }
import ./saving

live hidden = storage.slot("ghost-hidden", false, shows_notice: false)

pub live is_shown = not @hidden.value
pub live seen: Rival? = if @is_shown and not replay.is_on { game.ghost } else { none }

pub fn toggle() {
  @hidden.set(@is_shown)
  saving.note(:ghost_switch, not @hidden.has_failed)
}

// Finding a rival takes a whole journey's ticks, so the last is kept for starting over.
var last_choice: (Grounds, Rival)? = none

// All that the choice of a rival depends on.
data Grounds { route: Route, record: Best?, tape: Tape? }

pub fn choose(route: Route) -> Rival {
  grounds = Grounds { route, record: records.best_on(route), tape: records.tape_on(route) }
  rival = if @last_choice is some((same, last)) and same == grounds {
    last
  } else {
    rival_for(grounds)
  }

  @last_choice = (grounds, rival)
  rival
}

fn rival_for(grounds: Grounds) -> Rival {
  line = line_of(grounds.route)
  (some(record), some(tape)) = (grounds.record, grounds.tape) else return Rival.of_computer(line)
  Rival.of_best(line, tape, record) else Rival.of_computer(line)
}
