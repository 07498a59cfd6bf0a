// A finished journey to race against, which is played back as a ghost.
import ./best { Best }
import ./computer_driver
import ./journey { Journey }
import ./lines { Line }
import ./logbook { Logbook, Playback }
import ./older_records { tally_without_fetching }
import ./tally { tally_of }
import ./tape { Tape, longest_tape }
import ./units { tick_ms }

pub table Driver | label: Str {
  player         | "your best journey"
  computer       | "the computer's driver"
}

pub data Rival { driver: Driver, playback: Playback }

pub fn Rival.of_computer(line: Line) -> Rival {
  Rival {
    driver: :computer,
    playback: Playback(computer_driver.log_of(line, longest_tape * tick_ms)),
  }
}

// It's none unless the tape ends just as it finishes the line, and with the record's figures. A
// record that an older version saved may have the figures without fetching.
pub fn Rival.of_best(line: Line, tape: Tape, record: Best) -> Rival? {
  spec driven = Logbook.of_tape(line, tape)
  spec is_the_record = driven.journey.is_over()
    and driven.journey.ticks == tape.length
    and (Best.of(tally_of(driven.journey), line) == record
      or Best.of(tally_without_fetching(driven.journey), line) == record)
  claim (result is not none) == is_the_record
  claim if result is some(rival) {
    rival.driver == :player and identical(rival.playback.log.value, driven)
  }

  log = Logbook.of_tape(line, tape)
  is_whole = log.journey.is_over() and log.journey.ticks == tape.length
  tallies = [tally_of(log.journey), tally_without_fetching(log.journey)]
  if not is_whole or not tallies.any(tally => Best.of(tally, line) == record) { return none }

  Rival { driver: :player, playback: Playback(log) }
}

pub fn Rival.finish(self) -> read Journey { @playback.log.journey }
