// How the levers stood at each tick of a journey. The rules have no chance in them, so that's all
// it takes to drive the journey again.
import json { Json }
import ./levers { Levers }
import ./units { ticks_a_second }

pub const longest_tape = 20 * 60 * ticks_a_second
pub type TapeTick = Int where 0 <= it <= longest_tape

// The three levers, with a bit for each.
type Setting = Int where 0 <= it < 8

fn setting_of(levers: Levers) -> Setting {
  claim levers_of(result) == levers

  (if levers.ahead { 1 } else { 0 })
    + (if levers.astern { 2 } else { 0 })
    + (if levers.brake { 4 } else { 0 })
}

fn levers_of(setting: Setting) -> Levers {
  Levers { ahead: setting % 2 == 1, astern: setting / 2 % 2 == 1, brake: setting >= 4 }
}

// Each move is a tick at which the levers changed, and how they stood from then on.
pub type Tape { moves: List<(TapeTick, Setting)> = [], pub readonly length: TapeTick = 0 }
  claim every i in 1..@moves.size { @moves[i - 1].0 < @moves[i].0 }
  claim every move in @moves { move.0 < @length }

pub Tape is Json

pub fn Tape.new() -> Tape { Tape {} }

// The levers that took the clock on from this tick.
pub fn Tape.levers_at(self, tick: Int) -> Levers {
  made = @moves.partition_point(move => move.0 <= tick)
  if made == 0 { Levers {} } else { levers_of(@moves[made - 1].1) }
}

pub fn Tape.add(edit self, levers: Levers) {
  require @length < longest_tape
  claim @length == old @length + 1 and @levers_at(old @length) == levers
  claim every tick in 0..old @length { @levers_at(tick) == (old self).levers_at(tick) }

  if levers != @levers_at(@length) { @moves.push((@length, setting_of(levers))) }
  @length += 1
}

pub proof fn reads_back(tape: Tape) {
  claim identical(json.try_decode<Tape>(json.encode(tape)), some(tape))
}
