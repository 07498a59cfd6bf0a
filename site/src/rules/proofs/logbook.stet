part of logbook

proof fn same_tape_same_history(first: Logbook, again: Logbook) {
  require identical(again.history[0], first.history[0]) and follows(again.history, first.tape)
  require again.journey.ticks <= first.tape.length
  require again.journey.ticks == first.tape.length or again.journey.is_over()
  claim identical(again.history, first.history)

  // The same levers take the same moment to the same next one.
  prove every tick, moment in again.history { identical(moment, first.history[tick]) }

  // Nor can the second end sooner, since a journey that's over never ticks again.
  spec end = again.journey.ticks
  prove if end < first.tape.length {
    identical(first.history[end + 1], ticked(again.journey, first.tape.levers_at(end)))
  }
}
