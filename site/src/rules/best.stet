// The best that a player has done on one line.
import json { Json }
import ./lines { Line }
import ./tally { Tally }

pub type Count = Int where it >= 0

pub data Best { wreaths: Count, broken: Count, seconds: Count } where wreaths <= 3
pub Best is Json

pub fn Best.of(tally: Tally, line: Line) -> Best {
  claim result.wreaths == tally.wreaths(line).size and result.broken == tally.broken
  claim result.seconds * 1_000 <= tally.ms < (result.seconds + 1) * 1_000

  Best { wreaths: tally.wreaths(line).size, broken: tally.broken, seconds: tally.seconds() }
}

// More wreaths win. Then less breakage does, and then less time.
fn Best.beats(self, other: Best) -> Bool {
  (-@wreaths, @broken, @seconds) < (-other.wreaths, other.broken, other.seconds)
}

pub fn better_of(kept: Best?, latest: Best) -> Best {
  // A later journey never costs a player a wreath.
  claim result.wreaths >= latest.wreaths
  claim if kept is some(earlier) { result.wreaths >= earlier.wreaths }
  claim result == latest or result == kept

  // Of two with as many wreaths, it has the less breakage, and failing that the less time.
  claim if kept is some(earlier) and earlier.wreaths == latest.wreaths {
    result.broken == min(earlier.broken, latest.broken)
      and (earlier.broken != latest.broken
        or result.seconds == min(earlier.seconds, latest.seconds))
  }

  if kept is some(earlier) and not latest.beats(earlier) { earlier } else { latest }
}

test "wreaths count first, then breakage, then time" {
  kept = Best { wreaths: 2, broken: 5, seconds: 80 }
  expect Best { wreaths: 3, broken: 9, seconds: 99 }.beats(kept)
  expect Best { wreaths: 2, broken: 4, seconds: 99 }.beats(kept)
  expect Best { ..kept, seconds: 79 }.beats(kept)
  expect not kept.beats(kept)
  expect better_of(kept, Best { wreaths: 1, broken: 0, seconds: 10 }) == kept
}
