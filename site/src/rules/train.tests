import ./car { Kind }
import ./levers { Pressure, full }
import ./units { in_meters, meter }

const plain = Track.of([(0, 0.0), (400, 0.0)])
const hills = Track.of([(0, 0.0), (60, 0.0), (100, 6.0), (140, -2.0), (180, 5.0), (220, 0.0)])

fn wine_train(wagons: Int, track: Track) -> Train {
  Train(List.filled(wagons, Kind.wine), track.end())
}

fn driven(from: Train, track: Track, pressure: Pressure, ticks: Int) -> Train {
  var train = from
  for _ in 0..ticks { train = train.after_tick(track, pressure) }

  train
}

fn breakage(train: Train) -> List<Int> { train.cars.map(car => car.jars.broken) }

test "a train that's left alone on the level stays as it is" {
  train = wine_train(5, plain)
  expect driven(train, plain, Pressure {}, 400).cars == train.cars
}

test "the slack runs out as a wave, from the engine to the last wagon" {
  var train = wine_train(6, plain), started = List<Int>()
  for _ in 0..1_600 {
    train = train.after_tick(plain, Pressure { steam: 100 })
    newly_moving = train.cars.filter(car => car.speed > 0 and not started.has(car.number))
    expect newly_moving.size <= 1
    started += newly_moving.map(car => car.number)
  }

  expect started == [0, 1, 2, 3, 4, 5, 6]
  expect breakage(train).sum() == 0
}

test "a snatched start breaks jars at the tail, where the jolt is worst" {
  broken = breakage(driven(wine_train(9, plain), plain, Pressure { steam: 700 }, 1_400))
  expect broken == [0, 0, 0, 0, 0, 0, 0, 1, 1, 1]
}

test "the couplings neither make momentum nor lose it" {
  // In 4 s, 22.5 kN gives at most 90,000 kg m/s. Friction and the engine's speed take a little.
  train = driven(wine_train(4, plain), plain, Pressure { steam: 300 }, 800)
  momentum = train.cars.sum(car => car.mass() * car.speed) / meter
  expect 74_000 < momentum < 77_000
}

test "a snapped chain leaves wagons behind, until the engine backs onto them" {
  var train = wine_train(2, plain)
  train.cars[0].speed = 8 * meter
  train = driven(train, plain, Pressure {}, 300)
  expect train.coupling(1).grip() == :parted and train.coupling(1).gap > 2 * meter

  train = driven(train, plain, Pressure { brake: full }, 400)
  train = driven(train, plain, Pressure { steam: -100 }, 2_400)
  expect train.cars.all(car => car.is_chained)
}

test "ramming either buffer stop smashes jars, and stops the train" {
  track = Track.of([(0, 0.0), (150, 0.0)])
  var train = wine_train(3, track)
  speed: Speed = each(20 * meter, -20 * meter)
  for edit car in train.cars { car.speed = speed }

  train = driven(train, track, Pressure {}, 1_600)
  expect train.cars[1..].all(car => car.jars.broken > 6 and car.speed.abs() < 10 * meter)
}

test "any driving keeps the wagons in order, and accounts for every jar" (moves: [Pressure]) {
  var train = wine_train(4, hills)
  for pressure in moves[..min(moves.size, 8)] {
    train = driven(train, hills, pressure, 150)
    places = train.cars.map(car => car.at)
    expect places == places.sorted().reversed()
    expect train.cars.sum(car => car.jars.aboard + car.jars.broken) == 48
  }
}

fn from_kmh(kmh: Int) -> Speed { kmh * meter * 10 / 36 }

fn kmh_of(car: Car) -> F64 { in_meters(car.speed) * 3.6 }

// Two lost wagons, clear of all else, whose buffers are this far apart.
fn lost_pair(kinds: (Kind, Kind), kmh: (Int, Int), gap: Int) -> Train {
  var cars = Train([kinds.0, kinds.1], plain.end()).cars
  cars[0].at = 350 * meter
  cars[1] = Car { ..cars[1], at: 200 * meter, speed: from_kmh(kmh.0), is_chained: false }
  cars[2] = Car { ..cars[2], at: 200 * meter - car_length - gap, speed: from_kmh(kmh.1) }
  Train { cars, end: plain.end() }
}

// Two wine wagons, just after they've met at these speeds and parted.
fn after_meeting(kmh: (Int, Int)) -> (Car, Car) {
  var train = lost_pair((:wine, :wine), kmh, meter / 2)
  while train.coupling(2).grip() != :touching { train = driven(train, plain, Pressure {}, 1) }
  while train.coupling(2).grip() == :touching { train = driven(train, plain, Pressure {}, 1) }

  (train.cars[1], train.cars[2])
}

test "like wagons that meet at the same speed lose alike, and part alike" {
  (front, rear) = after_meeting((-20, 20))
  expect front.jars.broken > 0 and (front.jars.broken - rear.jars.broken).abs() <= 1
  expect front.speed > 0 and kmh_of(front).is_near(-kmh_of(rear), 0.1)
}

test "a wagon that hits a standing one shares its speed and the breakage" {
  kmh = each((-40, 0), (0, 40))
  (front, rear) = after_meeting(kmh)
  expect front.jars.broken > 0 and (front.jars.broken - rear.jars.broken).abs() <= 1
  expect (kmh_of(front) + kmh_of(rear)).is_near(F64(kmh.0 + kmh.1), 0.5)
}

test "a crash with marble changes a wine wagon's speed 60/31 times as much as the marble's" {
  (kinds, wine, marble) = each(((Kind.wine, Kind.marble), 1, 2), ((:marble, :wine), 2, 1))
  before = lost_pair(kinds, (-20, 20), closest - car_length)
  after = driven(before, plain, Pressure {}, 1)
  changes = after.cars.map(car => kmh_of(car) - kmh_of(before.cars[car.number]))
  expect (changes[wine] / changes[marble]).is_near(-60.0 / 31.0, 0.001)
  expect (F64(after.cars[wine].jolt) / F64(after.cars[marble].jolt)).is_near(60.0 / 31.0, 0.001)
}

type Travel = Int where 0 <= it <= 40_000
type Kmh = Int where -86 <= it <= 86
data Drawn { kind: Kind, kmh: Kmh, travel_left: Travel, is_unloaded: Bool, is_chained: Bool }
type Huddle = List<Drawn> where 2 <= it.size <= 13
type Spot = near_stop | open_line | far_stop

// A train whose buffers have little travel left, with each car at a speed of its own.
fn huddled(huddle: Huddle, spot: Spot) -> Train {
  kinds = huddle[1..].map(drawn => if drawn.kind == :engine { Kind.wine } else { drawn.kind })
  var formed = Train(kinds, plain.end())
  for i in 1..huddle.size {
    if huddle[i].is_unloaded { formed.unload(i) }
  }

  var cars = formed.cars
  var at = match spot {
    :near_stop => closest + huddle[0].travel_left + huddle.sum(drawn => closest + drawn.travel_left)
    :open_line => plain.end() / 2
    :far_stop => plain.end()
  }

  for i, drawn in huddle {
    at -= closest + drawn.travel_left
    speed = from_kmh(drawn.kmh)
    cars[i] = Car { ..cars[i], at, speed, is_chained: i == 0 or drawn.is_chained }
  }

  Train { cars, end: plain.end() }
}

// The cars, with the speeds that a tick would give them if they could pass through each other.
fn without_blows(train: Train) -> List<Car> {
  train.cars.map(car => {
    force = train.coupling(car.number).tension() - train.coupling(car.number + 1).tension()
    Car { ..car, speed: car.next_speed(0, force * 1_000 / car.mass(), Pressure {}) }
  })
}

fn momentum_of(cars: [Car]) -> F64 { in_meters(cars.sum(car => car.mass() * car.speed)) }

fn joules_of(cars: [Car]) -> F64 {
  cars.map(car => F64(car.mass()) * in_meters(car.speed) * in_meters(car.speed) / 2.0).sum()
}

test "no blow adds energy, and only a buffer stop's changes momentum" (huddle: Huddle, spot: Spot) {
  train = huddled(huddle, spot)
  (free, struck) = (without_blows(train), driven(train, plain, Pressure {}, 1).cars)

  // A speed is rounded by less than 0.4 mm/s.
  rounding = 0.000_4 * F64(train.cars.sum(car => car.mass()))
  expect spot != :open_line or momentum_of(struck).is_near(momentum_of(free), rounding)
  fastest = free.map(car => in_meters(car.speed.abs())).max() else panic("there are no cars")
  expect joules_of(struck) <= joules_of(free) + rounding * fastest
}

// The engine, two wine wagons and a marble one, all jammed together.
fn jam(kmh: [Int; 4], spot: Spot) -> Train {
  kinds = [Kind.engine, :wine, :marble, :wine]
  huddled(
    List.filled_by(4, i => Drawn {
      kind: kinds[i],
      kmh: kmh[i],
      travel_left: 0,
      is_unloaded: false,
      is_chained: true,
    }),
    spot,
  )
}

test "the engine and the wagons that are jammed against it share a blow by weight" {
  // 3,100 kg at 60 km/h gives 21,200 kg a speed of 8.77 km/h.
  train = driven(jam([0, 0, 0, 60], :open_line), plain, Pressure {}, 1)
  expect train.cars.all(car => kmh_of(car).is_near(8.77, 0.01))
}

test "a buffer stop stops a car dead, with all that are jammed against it" {
  (kmh, spot) = each((60, Spot.far_stop), (-60, :near_stop))
  expect driven(jam([kmh; 4], spot), plain, Pressure {}, 1).cars.all(car => car.speed == 0)
}

// The train with this wagon at `at`. Each wagon in `lost` is unchained, with that gap ahead of it.
pub fn arranged(train: Train, wagon: Int, at: Int, lost: [(Int, Int)]) -> Train {
  gaps = Map.of(lost, entry => entry)
  spacings = train.cars.map(car => car_length + (gaps.get(car.number) else 400_000))
  cars = train.cars.map(car => Car {
    ..car,
    at: at + spacings[..=wagon].sum() - spacings[..=car.number].sum(),
    is_chained: not gaps.has(car.number),
  })

  Train { cars, end: train.end }
}

// The train with its engine at 100 m, and each wagon at this gap behind the car ahead and this
// speed.
pub fn spaced(train: Train, gaps: [Int], speeds: [Int]) -> Train {
  cars = train.cars.map(car => Car {
    ..car,
    at: 100 * meter - car.number * car_length - gaps[..car.number].sum(),
    speed: speeds.get(car.number - 1) else 0,
  })

  Train { cars, end: train.end }
}

pub fn with_cars(train: Train, cars: List<Car>) -> Train { Train { cars, end: train.end } }
