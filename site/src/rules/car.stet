// One vehicle of the train, which is the engine or a wagon.
import ./coupling { buffer_travel }
import ./jars { Jars }
import ./levers { Pressure, Steam, full }
import ./track { Downhill }
import ./units { Counter, Place, centimeter, counted, meter, tick_ms, ticks_a_second }

// From buffer to buffer.
pub const car_length = 460 * centimeter

// The least distance between the middles of two neighbors.
pub const closest = car_length - buffer_travel

pub const top_speed = 24 * meter
pub type Speed = Int where -top_speed <= it <= top_speed

pub table Kind | tare: Int | freight: Int | jars: u8 | label: Str {
  engine       | 9_000     | 0            | 0        | "engine"
  wine         | 2_400     | 700          | 12       | "wine"
  senators     | 2_600     | 400          | 0        | "senators"
  marble       | 2_600     | 3_400        | 0        | "marble"
}

// A senator falls off his bench at a greater jolt than this, and takes a while to get back on.
pub const dignified_jolt = 23_000
pub const sprawl_ticks = 2 * ticks_a_second

// The engine pulls its hardest from a stand, and not at all once it's at its free speed.
pub const engine_pull = 75_000
const free_speed = 19 * meter
pub const brake_force = 60_000
pub const rolling_friction = 60

// The acceleration that a car's couplings give it. They're proved to stay within this.
pub type Tug = Int where -1_000_000_000_000 <= it <= 1_000_000_000_000

pub data Car {
  // The engine is 0, and the wagons count from 1.
  number: Int,
  kind: Kind,
  // Where its middle is.
  at: Place,
  jars: Jars,
  speed: Speed = 0,
  // Whether it's chained to the car ahead.
  is_chained: Bool = true,
  is_unloaded: Bool = false,
  // The jolt that it took in the latest tick.
  jolt: Size = 0,
  tumbles: Counter = 0,
  ticks_sprawled: Size = 0,
}

// How many of its jars have broken, and of its senators have toppled.
pub fn Car.casualties(self) -> Int { @jars.broken + @tumbles }

pub type Mass = Int where 0 < it <= Kind.engine.tare

pub fn Car.mass(self) -> Mass {
  claim result == if @is_unloaded { @kind.tare } else { @kind.tare + @kind.freight }

  @kind.tare + (if @is_unloaded { 0 } else { @kind.freight })
}

// Its speed after one tick, where `downhill` and `tug` are the accelerations that the slope and its
// couplings give it.
pub fn Car.next_speed(self, downhill: Downhill, tug: Tug, pressure: Pressure) -> Speed {
  spec rolling = slowed(@speed + (downhill + tug) * tick_ms, rolling_friction * tick_ms)

  // Only the engine has steam or a brake.
  claim if @kind != :engine or pressure == Pressure {} { result == rolling }

  // The brake only ever slows it, and steam only sends it the way that the lever says.
  claim if pressure.steam == 0 { min(rolling, 0) <= result <= max(rolling, 0) }
  claim if pressure.brake == 0 and pressure.steam > 0 { result >= rolling }
  claim if pressure.brake == 0 and pressure.steam < 0 { result <= rolling }

  is_engine = @kind == :engine
  drive = if is_engine { steam_force(pressure.steam, @speed) * 1_000 / @mass() } else { 0 }
  braking = if is_engine { brake_force * pressure.brake / full * 1_000 / @mass() } else { 0 }
  slowed(@speed + (downhill + tug + drive) * tick_ms, (rolling_friction + braking) * tick_ms)
}

// The brake only ever slows the engine, even while it has steam up.
pub proof fn brake_only_slows(car: Car, downhill: Downhill, tug: Tug, pressure: Pressure) {
  unbraked = car.next_speed(downhill, tug, Pressure { ..pressure, brake: 0 })
  claim min(unbraked, 0) <= car.next_speed(downhill, tug, pressure) <= max(unbraked, 0)
}

pub fn steam_force(steam: Steam, speed: Speed) -> Int {
  speed_that_way = (if steam >= 0 { speed } else { -speed }).clamp(0, free_speed)
  engine_pull * steam / full * (free_speed - speed_that_way) / free_speed
}

// Friction can stop a car, but never sends it the other way.
pub fn slowed(speed: Int, loss: Size) -> Speed {
  claim min(speed, 0) <= result <= max(speed, 0)
  claim result.abs() == min(max(speed.abs() - loss, 0), top_speed)

  if speed > 0 { (speed - loss).clamp(0, top_speed) } else { (speed + loss).clamp(-top_speed, 0) }
}

// The car after its load has taken a jolt.
pub fn Car.jolted(self, jolt: Size) -> Car {
  has_senators = @kind == :senators and not @is_unloaded
  does_tumble = has_senators and jolt > dignified_jolt and @ticks_sprawled == 0
  Car {
    ..self,
    jolt,
    jars: @jars.shaken(jolt),
    tumbles: if does_tumble { counted(@tumbles, 1) } else { @tumbles },
    ticks_sprawled: if does_tumble { sprawl_ticks } else { max(@ticks_sprawled - 1, 0) },
  }
}
