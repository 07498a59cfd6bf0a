// A finished journey to race against, and the ghost that drives it again.
import ./best { Best }
import ./journey { Journey }
import ./lines { Line }
import ./old_hand
import ./tally { tally_of }
import ./tape { Tape, longest_tape }
import ./units { tick_ms }

pub table Driver | label: Str {
  player         | "your best journey"
  computer       | "the computer's driver"
}

// `finish` is its journey at the end of its tape.
pub data Rival { driver: Driver, tape: Tape, finish: Journey }

pub fn Rival.of_old_hand(line: Line) -> Rival {
  log = old_hand.log_of(line, longest_tape * tick_ms)
  Rival { driver: :computer, tape: log.tape, finish: log.journey }
}

// It's none unless the tape ends just as it finishes the line, and with the record's figures.
pub fn Rival.of_best(line: Line, tape: Tape, record: Best) -> Rival? {
  var journey = Journey(line)
  tape.play(edit journey, tape.length)
  is_whole = journey.is_over() and journey.ticks == tape.length
  if not is_whole or Best.of(tally_of(journey), line) != record { return none }

  Rival { driver: :player, tape, finish: journey }
}

pub type Ghost { pub readonly rival: Frozen<Rival>, pub readonly journey: Journey }

pub fn Ghost.new(rival: Rival, line: Line) -> Ghost {
  Ghost { rival: Frozen.of(rival), journey: Journey(line) }
}

// It goes by the player's clock, and stays where it finished.
pub fn Ghost.keep_up(edit self, ticks: Size) {
  @rival.tape.play(edit @journey, min(ticks, @rival.tape.length))
}
