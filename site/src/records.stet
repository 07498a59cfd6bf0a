// Each line's best journey, kept in the browser.
import crc
import json { Json }
import storage
import ./rules/best { Best, better_of }
import ./rules/lines { Route }
import ./rules/tape { Tape }
import ./saving

// These are keyed by the route's name.
data Records { lines: Map<Text, Best> = Map() }
Records is Json

live saved = storage.slot("records", Records {}, shows_notice: false)

pub fn best_on(route: Route) -> Best? { @saved.value.lines.get(route.name) }

// `tape` is none if the journey was too long to keep.
pub fn enter(route: Route, latest: Best, tape: Tape?) {
  is_replaced = @saved.change(it => {
    earlier = copy it.lines.get(route.name)
    best = better_of(earlier, latest)
    it.lines[route.name] = best
    earlier != best
  })

  saving.note(:records, not @saved.has_failed)

  // If there's no room for the tape, the record stands, and the computer's driver is its ghost.
  if is_replaced and not @saved.has_failed {
    text = tape.map(whole => json.encode(sealed(whole)))
    saving.note(:best_journey, Storage.set(:local, tape_key(route), text))
  }
}

// A tape with one move changed may still give the record's figures, so it has a checksum.
data Sealed { tape: Tape, checksum: u32 }
Sealed is Json { is_saved = true }

fn sealed(tape: Tape) -> Sealed { Sealed { tape, checksum: crc.crc32(0, json.encode(tape)) } }

// Each tape has a key of its own, so that a damaged one can't take a record or another tape with
// it.
fn tape_key(route: Route) -> Text { "journey/{route.name}" }

// The tape that was kept with a line's record, unless it's missing or damaged.
pub fn tape_on(route: Route) -> Tape? {
  found = try json.try_decode<Sealed>(try Storage.get(:local, tape_key(route)))
  if found == sealed(found.tape) { found.tape } else { none }
}

pub fn first_undriven() -> Route? { Route.all.first_where(route => best_on(route) is none) }
