// The computer's driver, who is careful, and has only the player's levers. He drives behind the
// menu, and is the ghost until the player has one. The tests use him to show that each line's
// wreaths can be won. He thinks in meters and seconds.
import ./car { Car, brake_force, steam_force }
import ./journey { Journey }
import ./levers { Levers, full }
import ./lines { Line }
import ./logbook { Logbook }
import ./units { in_meters }

// He moves the levers ten times a second, which is about as fast as a person can tap.
const reaction_ticks = 20

const cruising_speed = 6.0
const slowing_rate = 0.8
const eagerness = 0.6
const foresight = 1.2
const gentle_start = 0.6

// Drives for a tenth of a second.
pub fn drive(edit journey: Journey) {
  levers = levers_for(journey)
  for _ in 0..reaction_ticks { journey.tick(levers) }
}

// His journey on this line, up to that many milliseconds, or its end if that comes first.
pub fn log_of(line: Line, ms: Int) -> Logbook {
  var log = Logbook(line)
  while log.journey.ms() < ms and not log.journey.is_over() {
    levers = levers_for(log.journey)
    for _ in 0..reaction_ticks { log.tick(levers) }
  }

  log
}

pub fn levers_for(journey: Journey) -> Levers {
  stop = journey.next_stop() else return Levers { brake: true }
  cars = journey.train.cars
  speed = average(cars, car => in_meters(car.speed))
  distance = in_meters(journey.distance_to(stop.station)) - speed * foresight
  downhill = average(cars, car => F64(journey.line.track.downhill(car.at)) / 1_000.0)
  force = (wanted_acceleration(cars, speed, distance) - downhill) * mass_of(cars)

  if force * speed < 0.0 and speed.abs() > 0.2 {
    return Levers { brake: F64(brake_force * journey.pressure.brake / full) < force.abs() }
  }

  pull = F64(steam_force(journey.pressure.steam, cars[0].speed))
  Levers { ahead: force > max(pull, 0.0), astern: force < min(pull, 0.0) }
}

fn wanted_acceleration(cars: [Car], speed: F64, distance: F64) -> F64 {
  require cars.size > 0

  stopping_speed = min((2.0 * slowing_rate * distance.abs()).sqrt(), distance.abs() / 2.0)
  change = (min(cruising_speed, stopping_speed) * distance.sign() - speed) * eagerness

  // Until the last wagon is rolling there's slack to take up, and that has to be done gently.
  is_rolling = in_meters(cars[cars.size - 1].speed).abs() > 1.5
  if is_rolling { change } else { change.clamp(-gentle_start, gentle_start) }
}

fn average(cars: [Car], of: fn(Car) -> F64) -> F64 {
  cars.map(car => of(car) * F64(car.mass())).sum() / mass_of(cars)
}

fn mass_of(cars: [Car]) -> F64 { F64(cars.sum(car => car.mass())) }
