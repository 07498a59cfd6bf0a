// What the driver is told: where to go next, and how.
import ./numerals { roman }
import ./rules/journey { Journey, platform_reach }
import ./rules/lines { Station }
import ./rules/units { in_meters }

pub type Mood = calm | urgent | good

pub data Advice { goal: Text, hint: Text, mood: Mood = :calm }

// In meters a second. The hills are rough on a train that's much faster than this.
const brisk_speed = 8.5

pub fn advice_for(journey: Journey) -> Advice {
  next = journey.next_stop() else return Advice {
    goal: "Every station is served",
    hint: "The mason is at work.",
    mood: :good,
  }

  if journey.stops.first_where(stop => stop.ticks_worked > 0 and not stop.is_served())
      is some(stop) {
    goal = "Unloading wagon {roman(stop.station.wagon)} at {stop.station.name}"
    return Advice { goal, hint: "Hold it still.", mood: :good }
  }

  if journey.train.cars.first_where(car => not car.is_chained) is some(lost) {
    goal = "The chain to wagon {roman(lost.number)} has snapped"
    return Advice { goal, hint: "Reverse gently until the buffers touch.", mood: :urgent }
  }

  approach(journey, next.station)
}

fn approach(journey: Journey, station: Station) -> Advice {
  require 0 <= station.wagon < journey.train.cars.size

  (wagon, distance) = (roman(station.wagon), journey.distance_to(station))
  if distance.abs() <= platform_reach {
    return Advice { goal: "Wagon {wagon} is at {station.name}", hint: "Stop here.", mood: :good }
  }

  meters = in_meters(distance.abs()).to_fixed(0)
  if distance < 0 {
    goal = "Wagon {wagon} is {meters} m past {station.name}"
    return Advice { goal, hint: "Reverse to the platform.", mood: :urgent }
  }

  (hint, mood) = coaching(journey, in_meters(distance))
  Advice { goal: "{station.name} wants wagon {wagon} · {meters} m", hint, mood }
}

fn coaching(journey: Journey, distance: F64) -> (Text, Mood) {
  cars = journey.train.cars
  (speed, tail_speed) = (in_meters(cars[0].speed), in_meters(cars[cars.size - 1].speed))
  if speed > 2.0 and distance < speed * speed / 2.0 + speed * 1.5 {
    ("Brake in short pulls. The wagons will run in on you.", :urgent)
  } else if speed > brisk_speed {
    ("That's fast for these hills. The jars like about 20 km/h.", :urgent)
  } else if distance < 20.0 {
    ("Creep up until its number is between the banners.", :calm)
  } else if tail_speed < 1.0 {
    ("Hold Steam in short bursts until the last wagon rolls.", :calm)
  } else {
    ("Keep an even pace: steam uphill, and brake downhill.", :calm)
  }
}
