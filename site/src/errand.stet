// What the driver should attend to. The orders, the marks on the wanted wagon and the camera all go
// by this, so that they agree.
import ./rules/car { car_length }
import ./rules/coupling { Gap }
import ./rules/journey { Journey }
import ./rules/porters { Stop, platform_reach }
import ./rules/train { Train }
import ./rules/units { meter }

const at_hand_reach = 40 * meter

// The chain ahead of `wagon` has snapped. The gap there is from buffer to buffer.
pub data Snap { wagon: Size, gap: Gap }

// The snap that's nearest the engine.
pub fn first_snap(train: Train) -> Snap? {
  claim match result {
    some(snap) => {
      0 < snap.wagon < train.cars.size
        and is_joined(train, snap.wagon - 1)
        and not train.cars[snap.wagon].is_chained
        and snap.gap == train.cars[snap.wagon - 1].at - train.cars[snap.wagon].at - car_length
    }
    none => every car in train.cars { car.is_chained }
  }

  wagon = try train.cars.find_where(car => not car.is_chained)
  Snap { wagon, gap: train.coupling(wagon).gap }
}

// The number of the last car that's still joined to the engine.
pub fn last_joined(train: Train) -> Int { (first_snap(train)?.wagon else train.cars.size) - 1 }

// No line has stations so close that two can be at hand, but it would be the nearer.
pub fn stop_at_hand(journey: Journey) -> Stop? {
  claim if result is some(stop) { journey.stops.has(stop) and is_at_hand(journey, stop) }
  claim every other in journey.stops {
    if is_at_hand(journey, other) {
      result is some(stop)
        and journey.distance_to(stop.station).abs() <= journey.distance_to(other.station).abs()
    }
  }

  last = last_joined(journey.train)
  open = journey.stops.filter(stop => not stop.is_served() and stop.station.wagon <= last)
  nearest = try open.min_by(stop => journey.distance_to(stop.station).abs())
  if journey.distance_to(nearest.station).abs() <= at_hand_reach { nearest } else { none }
}

pub fn wanted_stop(journey: Journey) -> Stop? {
  if stop_at_hand(journey) is some(stop) { stop } else { journey.next_stop() }
}

// The snap, unless there's a platform at hand that comes first.
pub fn pressing_snap(journey: Journey) -> Snap? {
  snap = try first_snap(journey.train)
  stop = stop_at_hand(journey) else return snap
  distance = journey.distance_to(stop.station).abs()
  if snap.gap < distance and distance > platform_reach { snap } else { none }
}

pub spec fn is_joined(train: Train, wagon: Int) -> Bool {
  0 <= wagon < train.cars.size and every i in 0..=wagon { train.cars[i].is_chained }
}

pub spec fn is_at_hand(journey: Journey, stop: Stop) -> Bool {
  not stop.is_served()
    and is_joined(journey.train, stop.station.wagon)
    and (journey.train.cars[stop.station.wagon].at - stop.station.x * meter).abs() <= 40 * meter
}
