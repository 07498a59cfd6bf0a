// What the browser wouldn't save. Stet's own notice of that lies over the levers, so each slot
// says `shows_notice: false`, and each save is noted here.

pub type Kept = sound | ghost_switch | records | best_journey

// The player is told for as long as there are any.
var failures = Set<Kept>()

pub live has_failed = not @failures.is_empty()

pub fn note(kept: Kept, is_saved: Bool) {
  if is_saved { _ = @failures.swap_remove(kept) } else { _ = @failures.add(kept) }
}

pub fn dismiss() { @failures = Set() }
