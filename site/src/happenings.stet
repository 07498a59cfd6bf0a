// What there is to see and hear between two moments of a journey.
import ./rules/jars { JarCount }
import ./rules/journey { Journey }
import ./rules/levers { full }
import ./rules/units { centimeter, in_meters }

// Each is about one car, or the coupling ahead of it. A speed is in meters a second.
pub type Happening =
  | snatch(car: Int, speed: F64)
  | bump(car: Int, speed: F64)
  | snap(car: Int)
  | rehook(car: Int)
  | breakage(car: Int, jars: JarCount)
  | tumble(car: Int)
  // A station has one delivery, from the wagon that it wants, and a fetch from each spare one.
  | delivery(car: Int, jars: Int)
  | fetch(car: Int, jars: Int)
  | chuff(strength: F64)

pub fn Happening.car(self) -> Int {
  match self {
    :snatch(car, _) | :bump(car, _) | :breakage(car, _) => car
    :delivery(car, _) | :fetch(car, _) => car
    :snap(car) | :rehook(car) | :tumble(car) => car
    :chuff(_) => 0
  }
}

// The engine chuffs four times for each turn of its wheels.
const chuff_spacing = 126 * centimeter

pub fn between(before: Journey, after: Journey) -> List<Happening> {
  require before.train.cars.size == after.train.cars.size
  claim every happening in result { 0 <= happening.car() < after.train.cars.size }

  var found = List<Happening>()
  for i, car in after.train.cars {
    was = before.train.cars[i]
    if at_coupling(before, after, i) is some(happening) { found.push(happening) }
    if car.jars.broken > was.jars.broken {
      found.push(:breakage(i, car.jars.broken - was.jars.broken))
    }

    if car.tumbles > was.tumbles { found.push(:tumble(i)) }
    given = car.jars.delivered - was.jars.delivered
    if car.is_unloaded and not was.is_unloaded {
      found.push(:delivery(i, given))
    } else if given > 0 {
      found.push(:fetch(i, given))
    }
  }

  has_turned = before.train.cars[0].at / chuff_spacing != after.train.cars[0].at / chuff_spacing
  if has_turned and after.pressure.steam != 0 {
    found.push(:chuff(F64(after.pressure.steam.abs()) / F64(full)))
  }

  found
}

fn at_coupling(before: Journey, after: Journey, i: Int) -> Happening? {
  require 0 <= i < before.train.cars.size and before.train.cars.size == after.train.cars.size

  (was, now) = (before.train.coupling(i), after.train.coupling(i))
  if was.is_chained != now.is_chained {
    return if now.is_chained { :rehook(i) } else { :snap(i) }
  }

  if was.grip() == now.grip() { return none }

  speed = in_meters(was.parting_speed.abs())
  match now.grip() {
    :taut => :snatch(i, speed)
    :touching => :bump(i, speed)
    :slack | :parted => none
  }
}
