// What the canvas and the instruments show, which is the replay while there is one, and otherwise
// the game.
import ./controls
import ./game
import ./replay
import ./rules/levers { Levers }
import ./rules/units { ticks_a_second }

pub live journey = replay.playback?.journey else game.journey
pub live levers: Levers = replay.playback?.levers() else controls.levers

// How often what's shown has jumped, to a new journey and to another moment of the same one.
// Whatever compares one frame with the last starts afresh when this changes.
pub data Cuts { to_journey: Int = 0, to_moment: Int = 0 }

pub var cuts = Cuts {}

pub fn cut_to_journey() { @cuts.to_journey = @cuts.to_journey +% 1 }

pub fn cut_to_moment() { @cuts.to_moment = @cuts.to_moment +% 1 }

// Lets a frame's time pass, and returns how many seconds of the journey that showed.
pub fn advance(ms: F64) -> F64 {
  ticks = if replay.is_on { replay.advance(ms) } else { game.advance(ms) }
  F64(ticks) / F64(ticks_a_second)
}
