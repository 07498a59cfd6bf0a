// Turns the milliseconds of frames into the rules' whole ticks.
import ./rules/units { tick_ms }

// It keeps the time that has passed, but doesn't yet make a whole tick.
pub type Ticker { leftover_ms: F64 = 0.0 }

pub fn Ticker.new() -> Ticker { Ticker {} }

// Lets this much more time pass, and returns how many ticks that completes.
pub fn Ticker.advance(edit self, ms: F64) -> Int {
  ticks = ((@leftover_ms + ms) / F64(tick_ms)).floor().to_int_clamped(0, 1_000)
  @leftover_ms += ms - F64(ticks * tick_ms)
  ticks
}

test "what's left over from one frame counts toward the next" {
  var ticker = Ticker(), ticks = List<Int>()
  for ms in [12.0, 2.0, 1.0, 0.0, 19.5, 0.5] { ticks.push(ticker.advance(ms)) }
  expect ticks == [2, 0, 1, 0, 3, 1]
}
