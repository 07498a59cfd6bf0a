// The rules count in whole numbers, so that they can be proved and every run can be repeated.
// Lengths are in micrometers, speeds in micrometers a second, accelerations in millimeters a second
// squared, masses in kilograms and forces in newtons.

pub const meter = 1_000_000
pub const centimeter = 10_000

pub const tick_ms = 5
pub const ticks_a_second = 200

// A line may be a hundred times as long as any is today, and no sum in the rules overflows. The
// lines are constants, so one that was longer wouldn't build.
pub const longest_line = 100_000 * meter

// How far something is along a line. Knots and stations are placed in whole meters.
pub type Place = Int where 0 <= it <= longest_line
pub type WholeMeters = Int where 0 <= it <= longest_line / meter

// Nothing limits how long a journey lasts, so its counts stop here rather than overflow. The clock
// gets there first, after 158 years.
pub const counter_limit = 1_000_000_000_000
pub type Counter = Int where 0 <= it <= counter_limit

pub fn counted(count: Counter, more: Size) -> Counter {
  claim result == if count + more <= counter_limit { count + more } else { counter_limit }

  min(count + more, counter_limit)
}

pub fn in_meters(length: Int) -> F64 { F64(length) / F64(meter) }
