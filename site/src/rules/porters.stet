// The porters' work at a station. They wait for the wagon that it wants to stand at the platform,
// and hand over its load, made up to a dozen if that's wine.
import ./car { Car }
import ./lines { Station }
import ./train { Train }
import ./units { Counter, centimeter, meter, ticks_a_second }

const dozen = 12

// The jars that one station gets.
pub type Delivery = Int where 0 <= it <= dozen

// A wagon is at a platform if its middle is this near to the platform's.
pub const platform_reach = 3 * meter

// The porters can work on a wagon that's no faster than this, and they need it for this long.
pub const walking_pace = 60 * centimeter
pub const unloading_ticks = ticks_a_second

// `served_at` is what the clock read as it was served, and `jars` is how many it was handed.
pub data Stop {
  station: Station,
  ticks_worked: Int = 0,
  served_at: Counter? = none,
  jars: Delivery = 0,
}

pub fn Stop.is_served(self) -> Bool { @ticks_worked >= unloading_ticks }

// One tick of the porters' work. If the wagon slips away from them, they have to begin again.
pub fn work(edit stop: Stop, edit train: Train, stations: [Station], now: Counter) {
  require 0 <= stop.station.wagon < train.cars.size

  if stop.is_served() { return }

  wagon = train.cars[stop.station.wagon]
  is_at_platform = (wagon.at - stop.station.x * meter).abs() <= platform_reach
  is_standing = is_at_platform and wagon.speed.abs() <= walking_pace
  stop.ticks_worked = if is_standing { stop.ticks_worked + 1 } else { 0 }
  if stop.is_served() {
    stop.served_at = now
    stop.jars = deliver(edit train, stop.station.wagon, stations)
  }
}

// Unloads the wanted wagon, and fetches any jars that it's short of from the spare wagons.
fn deliver(edit train: Train, wanted: Int, stations: [Station]) -> Delivery {
  require 0 <= wanted < train.cars.size
  claim terminates

  spec before = old train.cars

  // Nothing moves or breaks, and only the wanted wagon gets lighter.
  claim only_loads_differ(before, train.cars) and train.end == old train.end
  claim every i, car in train.cars { car.is_unloaded == (before[i].is_unloaded or i == wanted) }

  // The station gets just what leaves the wagons.
  claim result == delivered_by(train.cars) - delivered_by(before)
  claim result >= before[wanted].jars.aboard

  // Any other wagon that gives is a spare one in reach, and those before it have been emptied.
  claim every i, car in train.cars {
    i == wanted or car.jars == before[i].jars or has_its_turn(train.cars, stations, wanted, i)
  }

  claim is_made_up(train.cars, stations, wanted, result)

  var jars: Delivery = train.cars[wanted].jars.aboard
  train.unload(wanted)
  if train.cars[wanted].kind != :wine { return jars }

  while jars < dozen {
    invariant jars == delivered_by(train.cars) - delivered_by(before)

    spare = nearest_spare(train, wanted, stations) else break
    count = min(dozen - jars, train.cars[spare].jars.aboard)
    train.hand_over(spare, count)
    jars += count
  }

  jars
}

// The spare wagon that the porters go to next, if any that they can reach has a jar left.
fn nearest_spare(train: Train, wanted: Int, stations: [Station]) -> Int? {
  require 0 <= wanted < train.cars.size
  claim match result {
    some(i) => {
      0 <= i < train.cars.size
        and train.cars[i].jars.aboard > 0
        and is_at_call(train.cars, stations, wanted, i)
    }
    none => true
  }

  claim every i, car in train.cars {
    if car.jars.aboard > 0 and is_at_call(train.cars, stations, wanted, i) {
      result is some(nearest) and not comes_before(wanted, i, nearest)
    }
  }

  for distance in 0..train.cars.size {
    if can_give(train, wanted - distance, wanted, stations) { return wanted - distance }
    if can_give(train, wanted + distance, wanted, stations) { return wanted + distance }
  }

  none
}

fn can_give(train: Train, i: Int, wanted: Int, stations: [Station]) -> Bool {
  require 0 <= wanted < train.cars.size

  car = train.cars.get(i) else return false
  car.jars.aboard > 0
    and not stations.any(station => station.wagon == i)
    and train.cars[min(i, wanted) + 1..=max(i, wanted)].all(other => other.is_chained)
}

// What follows is for the claims, and is never run. Don't merge it with the code above.

pub spec fn delivered_by(cars: [Car]) -> Int { cars.sum(car => car.jars.delivered) }

pub spec fn only_loads_differ(before: [Car], cars: [Car]) -> Bool {
  cars.size == before.size and every i, car in cars {
    car == Car { ..before[i], jars: car.jars, is_unloaded: car.is_unloaded }
      and car.jars.broken == before[i].jars.broken
      and car.jars.aboard <= before[i].jars.aboard
  }
}

pub spec fn is_spare(car: Car, stations: [Station]) -> Bool {
  car.kind == :wine and every station in stations { station.wagon != car.number }
}

// Car i is a spare wagon, with no snapped chain between it and the wanted one.
spec fn is_at_call(cars: [Car], stations: [Station], wanted: Int, i: Int) -> Bool {
  require 0 <= i < cars.size

  is_spare(cars[i], stations)
    and every j, car in cars { car.is_chained or not (i < j <= wanted or wanted < j <= i) }
}

// The nearer comes first, and of two that are equally near, the one nearer the engine.
spec fn comes_before(wanted: Int, i: Int, j: Int) -> Bool {
  (i - wanted).abs() < (j - wanted).abs() or ((i - wanted).abs() == (j - wanted).abs() and i < j)
}

// Car i is at the call of a wine wagon, and none that comes before it has a jar left.
spec fn has_its_turn(cars: [Car], stations: [Station], wanted: Int, i: Int) -> Bool {
  require 0 <= wanted < cars.size and 0 <= i < cars.size

  cars[wanted].kind == :wine and is_at_call(cars, stations, wanted, i) and every j, other in cars {
    if comes_before(wanted, j, i) and is_at_call(cars, stations, wanted, j) {
      other.jars.aboard == 0
    }
  }
}

// Wine comes to a dozen unless there's no jar left to fetch. Anything else comes with no jars.
spec fn is_made_up(cars: [Car], stations: [Station], wanted: Int, jars: Int) -> Bool {
  require 0 <= wanted < cars.size

  if cars[wanted].kind != :wine { return jars == 0 }
  jars == 12
    or (jars < 12 and every i, car in cars {
      car.jars.aboard == 0 or not is_at_call(cars, stations, wanted, i)
    })
}

spec fn stands_at(car: Car, station: Station) -> Bool {
  (car.at - station.x * meter).abs() <= platform_reach and car.speed.abs() <= walking_pace
}

// `next` is the stop after one tick's work on these cars. The porters count the ticks for which
// their wagon has stood there without a break. Its time and its jars change as it's served, and
// never again.
pub spec fn is_worked(stop: Stop, next: Stop, cars: [Car], now: Counter) -> Bool {
  require 0 <= stop.station.wagon < cars.size

  if stop.is_served() { return next == stop }
  is_standing = stands_at(cars[stop.station.wagon], stop.station)
  next.station == stop.station
    and next.ticks_worked == (if is_standing { stop.ticks_worked + 1 } else { 0 })
    and if next.is_served() {
      next.served_at == some(now)
    } else {
      next.served_at == stop.served_at and next.jars == stop.jars
    }
}

// In these two, the work has taken the stops from `waiting` to `stops`, and left these `cars`.

// Each station that's just been served has been made up.
pub spec fn are_made_up(waiting: [Stop], stops: [Stop], cars: [Car], stations: [Station]) -> Bool {
  require stops.size == waiting.size
  require every stop in waiting { 0 <= stop.station.wagon < cars.size }

  every s, stop in waiting {
    if stops[s].is_served() and not stop.is_served() {
      is_made_up(cars, stations, stop.station.wagon, stops[s].jars)
    }
  }
}

// Jars leave a wagon whole only where it's wanted, and while it's standing at the platform, or as
// they're fetched in their turn for a station that's just been served.
pub spec fn take_only_in_turn(
  waiting: [Stop],
  stops: [Stop],
  before: [Car],
  cars: [Car],
  stations: [Station],
) -> Bool {
  require stops.size == waiting.size and cars.size == before.size
  require every stop in waiting { 0 <= stop.station.wagon < cars.size }

  every i, car in cars {
    car.jars.delivered == before[i].jars.delivered
      or is_wanted_here(car, waiting)
      or any s, stop in waiting {
        stops[s].is_served()
          and not stop.is_served()
          and has_its_turn(cars, stations, stop.station.wagon, i)
      }
  }
}

spec fn is_wanted_here(car: Car, stops: [Stop]) -> Bool {
  any stop in stops {
    stop.station.wagon == car.number and stands_at(car, stop.station)
  }
}
