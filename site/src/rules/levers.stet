// The engine's controls. The driver holds a lever over, and the pressure behind it builds by
// degrees, so a tap gives a little and a long hold gives it all.

pub const full = 1_000

pub type Steam = Int where -full <= it <= full
pub type Level = Int where 0 <= it <= full

// The levers that the driver is holding.
pub data Levers { ahead: Bool = false, astern: Bool = false, brake: Bool = false }

// Steam is negative in reverse.
pub data Pressure { steam: Steam = 0, brake: Level = 0 }

// These are changes in one tick.
const rise = 2
const fall = 4

pub fn Pressure.after_tick(self, levers: Levers) -> Pressure {
  // Pressure never builds unless its lever is held.
  claim if not levers.ahead { result.steam <= max(@steam, 0) }
  claim if not levers.astern { result.steam >= min(@steam, 0) }
  claim if levers.brake { result.brake >= @brake } else { result.brake <= @brake }

  // It does build while the lever is held, and falls away once it's let go.
  claim if levers.brake {
    result.brake > @brake or result.brake == full
  } else {
    result.brake < @brake or result.brake == 0
  }

  claim if levers.ahead and not levers.astern { result.steam > @steam or result.steam == full }
  claim if levers.astern and not levers.ahead { result.steam < @steam or result.steam == -full }
  claim if levers.ahead == levers.astern { result.steam.abs() < @steam.abs() or result.steam == 0 }

  ahead = eased(max(@steam, 0), levers.ahead and not levers.astern and @steam >= 0)
  astern = eased(max(-@steam, 0), levers.astern and not levers.ahead and @steam <= 0)
  Pressure { steam: ahead - astern, brake: eased(@brake, levers.brake) }
}

fn eased(level: Level, is_held: Bool) -> Level {
  if is_held { min(level + rise, full) } else { max(level - fall, 0) }
}
