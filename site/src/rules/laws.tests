// The laws are proved with the code's own constants and slopes, so a slip in one of those would be
// in both. Here each tick is checked against a model in plain meters, seconds and newtons, which
// has its own figures.
import ./car { Kind }
import ./computer_driver
import ./journey { Journey }
import ./levers { Levers }
import ./lines { Route, line_of }
import ./units { in_meters }

table kilograms(kind: Kind, is_unloaded: Bool) -> F64 {
  :engine              | _     => 9_000.0
  :wine                | false => 3_100.0
  :wine                | true  => 2_400.0
  :senators            | false => 3_000.0
  :marble              | false => 6_000.0
  :senators or :marble | true  => 2_600.0
}

// The pull on car i from the car ahead, or from a buffer stop.
fn newtons(train: Train, i: Int) -> F64 {
  (ahead, behind) = (train.cars.get(i - 1), train.cars.get(i))
  room = in_meters((ahead?.at else train.end) - (behind?.at else 0) - 4_600_000)
  parting = in_meters((ahead?.speed else 0) - (behind?.speed else 0))
  has_chain = ahead is not none and (behind?.is_chained else false)
  if room < 0.0 { return min(300_000.0 * room + 14_000.0 * parting, 0.0) }
  if has_chain and room > 0.75 {
    return max(300_000.0 * (room - 0.75) + 14_000.0 * parting, 0.0)
  }

  0.0
}

// A car's next speed if it doesn't crash, where its couplings give it `tugged` m/s².
fn modeled_speed(car: Car, tugged: F64, track: Track, pressure: Pressure) -> F64 {
  (x, speed) = (in_meters(car.at), in_meters(car.speed))
  var push = tugged + 9.81 * (track.height(x - 0.001) - track.height(x + 0.001)) / 0.002
  var drag = 0.06
  if car.number == 0 {
    steam = F64(pressure.steam) / 1_000.0
    push += 75_000.0 * steam * (1.0 - (speed * steam.sign() / 19.0).clamp(0.0, 1.0)) / 9_000.0
    drag += 60_000.0 * F64(pressure.brake) / 1_000.0 / 9_000.0
  }

  pushed = speed + push * 0.005
  pushed.sign() * (pushed.abs() - drag * 0.005).clamp(0.0, 24.0)
}

// The cars' next speeds, from those that they'd have with no crash. Cars that jam keep their
// momentum between them. A car is driven on by whichever run of cars behind it presses hardest, and
// held back by whichever run ahead gives way least, unless a buffer stop is in the way.
fn after_blows(train: Train, free: [F64]) -> List<F64> {
  count = train.cars.size

  // How much faster than the engine each car has to go, to close all the gaps between them.
  closing = train.cars.map(car => {
    (in_meters(train.cars[0].at - car.at) - 4.3 * F64(car.number)) / 0.005
  })

  most = (in_meters(train.end - train.cars[0].at) - 4.3) / 0.005
  least = (4.3 * F64(count) - in_meters(train.cars[0].at)) / 0.005
  List.filled_by(count, i => {
    var held = most
    for first in 0..=i {
      var driven = least, mass = 0.0, momentum = 0.0
      for last in first..count {
        weight = kilograms(train.cars[last].kind, train.cars[last].is_unloaded)
        mass += weight
        momentum += weight * (free[last] - closing[last])
        if last >= i { driven = max(driven, momentum / mass) }
      }

      held = min(held, driven)
    }

    held + closing[i]
  })
}

type Sight = crash | pileup | snap | rehook | unloading

// Takes one tick, checks each car against the model, and notes the rare things that happened.
fn checked_tick(edit journey: Journey, levers: Levers, edit seen: Set<Sight>) {
  if journey.is_over() { return }

  train = copy journey.train
  journey.tick(levers)
  tugs = train.cars.map(car => {
    (newtons(train, car.number) - newtons(train, car.number + 1))
      / kilograms(car.kind, car.is_unloaded)
  })

  free = train.cars.map(
    car => modeled_speed(car, tugs[car.number], journey.line.track, journey.pressure)
  )
  speeds = after_blows(train, free)
  for i, car in train.cars {
    (next, blow) = (journey.train.cars[i], speeds[i] - free[i])

    // The rules round accelerations to 1 mm/s². In a crash the speed comes from the place, which is
    // rounded to a micrometer, and again once the blow is shared.
    is_jammed = [i, i + 1].any(j => journey.train.coupling(j).gap == -300_000)
    rounding = if is_jammed { 0.000_45 } else { 0.000_03 }
    expect in_meters(next.speed).is_near(speeds[i], rounding)
    jolt = tugs[i].abs() + blow.abs() / 0.005
    expect (F64(next.jolt) / 1_000.0).is_near(jolt, rounding / 0.005)

    if car.is_chained and not next.is_chained { expect newtons(train, i) > 110_000.0 }
    if car.is_chained and next.is_chained { expect newtons(train, i) < 110_002.0 }

    if blow < -0.01 { seen.add(:crash) }
    if blow > 0.01 and next.at == 4_300_000 { seen.add(:pileup) }
    if car.is_chained != next.is_chained {
      seen.add(if next.is_chained { :rehook } else { :snap })
    }

    if next.is_unloaded { seen.add(:unloading) }
  }
}

// Gives full steam for each of these many seconds, astern and ahead in turn.
fn shunt(edit journey: Journey, turns: [Int], edit seen: Set<Sight>) {
  for turn, seconds in turns {
    levers = Levers { astern: turn % 2 == 0, ahead: turn % 2 == 1 }
    for _ in 0..seconds * 200 { checked_tick(edit journey, levers, edit seen) }
  }
}

test "deliveries, and then a crash at each end of the line, agree with the model" {
  set_time_limit(120s)
  var journey = Journey(line_of(each(Route.campana, :augusta))), seen = Set<Sight>()
  while not journey.stops[journey.stops.size - 2].is_served() and journey.ms() < 300_000 {
    checked_tick(edit journey, computer_driver.levers_for(journey), edit seen)
  }

  shunt(edit journey, [0, 40, 120], edit seen)
  expect seen.has(:unloading) and seen.has(:crash) and seen.has(:pileup)
}

test "snapping a chain and backing onto the lost wagons agrees with the model" {
  var journey = Journey(line_of(:augusta)), seen = Set<Sight>()
  shunt(edit journey, [4, 4, 4, 4, 20], edit seen)
  expect seen.has(:snap) and seen.has(:rehook)
}

type Tenths = Int where 1 <= it <= 40
type Moves = List<(Levers, Tenths)> where it.size <= 8

test "any driving agrees with the model" (route: Route, moves: Moves) {
  var journey = Journey(line_of(route)), seen = Set<Sight>()
  for (levers, tenths) in moves {
    for _ in 0..tenths * 20 { checked_tick(edit journey, levers, edit seen) }
  }
}
