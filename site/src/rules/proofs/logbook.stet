part of logbook

proof fn same_tape_same_history(first: Logbook, again: Logbook) {
  require identical(again.history[0], first.history[0]) and follows(again.history, first.tape)
  require again.journey.ticks <= first.tape.length
  require again.journey.ticks == first.tape.length or again.journey.is_over()
  claim identical(again.history, first.history)

  prove every tick, moment in again.history { identical(moment, first.history[tick]) } by {
    same_levers_same_journey(again.history, first.history, first.tape, tick)
  }

  spec end = again.journey.ticks
  prove if end < first.tape.length {
    identical(first.history[end + 1], ticked(again.journey, first.tape.levers_at(end)))
  }
}

proof fn same_levers_same_journey(one: [Journey], other: [Journey], tape: Tape, tick: Int) {
  require 0 <= tick < one.size and tick < other.size and identical(one[0], other[0])
  require follows(one, tape) and follows(other, tape)
  claim identical(one[tick], other[tick])

  if tick > 0 { same_levers_same_journey(one, other, tape, tick - 1) }
}
