// What the driver is told: where to go next, and how.
import ./errand { first_snap, last_joined, pressing_snap, stop_at_hand }
import ./numerals { roman }
import ./rules/journey { Journey }
import ./rules/porters { platform_reach }
import ./rules/lines { Station }
import ./rules/units { in_meters, meter }

pub type Mood = calm | urgent | good

// There's `news` for as long as a chain is snapped.
pub data Advice { goal: Text, hint: Text, news: Text? = none, mood: Mood = :calm }

// In meters a second. The hills are rough on a train that's much faster than this.
const brisk_speed = 8.5

pub fn advice_for(journey: Journey) -> Advice {
  claim (result.news is none) == every car in journey.train.cars { car.is_chained }

  orders = station_orders(journey)
  snap = first_snap(journey.train) else return orders
  snapped = "The chain to wagon {roman(snap.wagon)} has snapped"
  behind = "about {(snap.gap + meter / 2) / meter} m behind."
  news = "{snapped}. It's {behind}"

  // The driver isn't called away from a platform, or once the journey is over.
  if orders.mood == :good or pressing_snap(journey) is none { return Advice { ..orders, news } }

  hint = "Reverse gently until the buffers touch."
  if stop_at_hand(journey) is not none { return Advice { ..orders, hint, news, mood: :urgent } }
  Advice { goal: snapped, hint, news: "Wagon {roman(snap.wagon)} is {behind}", mood: :urgent }
}

fn station_orders(journey: Journey) -> Advice {
  next = journey.next_stop() else return Advice {
    goal: "Every station is served",
    hint: "The mason is at work.",
    mood: :good,
  }

  // The porters also unload a lost wagon, though its station isn't at hand.
  unloading = journey.stops.first_where(stop => stop.ticks_worked > 0 and not stop.is_served())
  stop = stop_at_hand(journey) else unloading else next
  if stop.ticks_worked > 0 {
    goal = "Unloading wagon {roman(stop.station.wagon)} at {stop.station.name}"
    return Advice { goal, hint: "Hold it still.", mood: :good }
  }

  approach(journey, stop.station)
}

fn approach(journey: Journey, station: Station) -> Advice {
  require 0 <= station.wagon < journey.train.cars.size

  (wagon, distance) = (roman(station.wagon), journey.distance_to(station))
  if distance.abs() <= platform_reach {
    return Advice { goal: "Wagon {wagon} is at {station.name}", hint: "Stop here.", mood: :good }
  }

  meters = in_meters(distance.abs()).to_fixed(0)
  if distance < 0 {
    goal = "Wagon {wagon} is {meters} m past {station.name}"
    return Advice { goal, hint: "Reverse to the platform.", mood: :urgent }
  }

  (hint, mood) = coaching(journey, in_meters(distance))
  Advice { goal: "{station.name} wants wagon {wagon} · {meters} m", hint, mood }
}

fn coaching(journey: Journey, distance: F64) -> (Text, Mood) {
  cars = journey.train.cars
  (speed, tail_speed) =
    (in_meters(cars[0].speed), in_meters(cars[last_joined(journey.train)].speed))
  if speed > 2.0 and distance < speed * speed / 2.0 + speed * 1.5 {
    ("Brake in short pulls. The wagons will run in on you.", :urgent)
  } else if speed > brisk_speed {
    ("That's fast for these hills. The jars like about 20 km/h.", :urgent)
  } else if distance < 20.0 {
    ("Creep up until its number is between the banners.", :calm)
  } else if tail_speed < 1.0 {
    ("Hold Steam in short bursts until the last wagon rolls.", :calm)
  } else {
    ("Keep an even pace: steam uphill, and brake downhill.", :calm)
  }
}
