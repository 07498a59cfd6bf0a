// The rules count in whole numbers, so that they can be proved and every run can be repeated.
// Lengths are in micrometers, speeds in micrometers a second, accelerations in millimeters a second
// squared, masses in kilograms and forces in newtons.

pub const meter = 1_000_000
pub const centimeter = 10_000

pub const tick_ms = 5
pub const ticks_a_second = 200

pub fn in_meters(length: Int) -> F64 { F64(length) / F64(meter) }
