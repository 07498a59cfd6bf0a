// What one tick has to do to each car, for the claims of the train and the journey. None of this is
// ever run. It goes by where the cars are, and not by `Train.coupling` or `Coupling.tension`, so
// that the claims check those too. Don't merge it with them.
//
// Throughout, `train` is the train before the tick, and `next` is its car i afterward.
import ./car {
  Car, Kind, Speed, Tug, car_length, closest, dignified_jolt, rolling_friction, slowed,
  sprawl_ticks, top_speed,
}
import ./coupling { chain_length, chain_strength, damping, stiffness }
import ./crash { Course }
import ./levers { Pressure }
import ./track { Track }
import ./train { Train }
import ./units { counted, meter, tick_ms, ticks_a_second }

// All of the laws below, for every car.
pub spec fn are_kept(train: Train, cars: [Car], track: Track, pressure: Pressure) -> Bool {
  cars.size == train.cars.size
    and blows_are_shared(courses_of(train, track, pressure), cars, train.end)
    and every i, next in cars {
      are_kept_by(train, i, next, jams_at(cars, i, train.end), track, pressure)
    }
}

// The laws for one car.
pub spec fn are_kept_by(
  train: Train,
  i: Int,
  next: Car,
  jammed: Jammed,
  track: Track,
  pressure: Pressure,
) -> Bool {
  require 0 <= i < train.cars.size

  moves_by_its_forces(course_of(train, i, track, pressure), next, jammed)
    and obeys_couplings(train, i, next, track, pressure)
    and takes_its_own_jolt(train, i, next, track, pressure)
    and jolt_fits_what_happened(train, i, next, jammed, track, pressure)
    and keeps_its_chain(train, i, next)
    and chain_changes_fairly(train, i, next)
    and suffers_by_its_jolt(train.cars[i], next)
}

// Where the middle of whatever is ahead of car i is. For the engine, that's the far buffer stop.
spec fn place_ahead(cars: [Car], i: Int, end: Int) -> Int {
  require 0 <= i <= cars.size

  if i == 0 { end } else { cars[i - 1].at }
}

// Whether the buffers ahead of car i have run out of travel. Those past the last car are at a
// buffer stop.
pub spec fn is_jammed(cars: [Car], i: Int, end: Int) -> Bool {
  require 0 <= i <= cars.size

  place_ahead(cars, i, end) - (if i == cars.size { 0 } else { cars[i].at }) == closest
}

// Which of a car's buffers end the tick jammed. If either does, it's in a crash.
pub spec data Jammed { ahead: Bool, behind: Bool }

pub spec fn jams_at(cars: [Car], i: Int, end: Int) -> Jammed {
  require 0 <= i < cars.size

  Jammed { ahead: is_jammed(cars, i, end), behind: is_jammed(cars, i + 1, end) }
}

// These four are about the coupling ahead of car i. The one past the last car is at a buffer stop.
spec fn gap(train: Train, i: Int) -> Int {
  require 0 <= i <= train.cars.size

  at = if i == train.cars.size { 0 } else { train.cars[i].at }
  place_ahead(train.cars, i, train.end) - at - car_length
}

pub spec fn touches(train: Train, i: Int) -> Bool {
  require 0 <= i <= train.cars.size

  gap(train, i) < 0
}

pub spec fn is_taut(train: Train, i: Int) -> Bool {
  0 < i < train.cars.size and train.cars[i].is_chained and gap(train, i) > chain_length
}

// A taut chain and squeezed buffers are damped springs, but a chain can't push and buffers can't
// pull. A push is negative.
pub spec fn pull(train: Train, i: Int) -> Int {
  require 0 <= i <= train.cars.size

  speed_ahead = if i == 0 { 0 } else { train.cars[i - 1].speed }
  drag = (speed_ahead - (if i == train.cars.size { 0 } else { train.cars[i].speed })) * damping
  if is_taut(train, i) {
    max(((gap(train, i) - chain_length) * stiffness + drag) / meter, 0)
  } else if touches(train, i) {
    min((gap(train, i) * stiffness + drag) / meter, 0)
  } else {
    0
  }
}

// The acceleration that a car gets from its own two couplings.
spec fn tug(train: Train, i: Int) -> Tug {
  require 0 <= i < train.cars.size

  (pull(train, i) - pull(train, i + 1)) * 1_000 / train.cars[i].mass()
}

// A car's next speed under this tug. A wagon's has nothing to do with the levers.
spec fn speed_under(car: Car, tugged: Tug, track: Track, pressure: Pressure) -> Speed {
  downhill = track.downhill(car.at)
  if car.kind == :engine { return car.next_speed(downhill, tugged, pressure) }
  slowed(car.speed + (downhill + tugged) * tick_ms, rolling_friction * tick_ms)
}

// Where the slope, friction and its own two couplings send a car.
pub spec fn course_of(train: Train, i: Int, track: Track, pressure: Pressure) -> Course {
  require 0 <= i < train.cars.size

  car = train.cars[i]
  speed = speed_under(car, tug(train, i), track, pressure)
  Course { mass: car.mass(), from: car.at, tug: tug(train, i), speed }
}

pub spec fn courses_of(train: Train, track: Track, pressure: Pressure) -> [Course] {
  opaque

  claim result.size == train.cars.size
  claim every i, course in result { course == course_of(train, i, track, pressure) }

  range_list(0, train.cars.size).map(i => course_of(train, i, track, pressure))
}

// A car keeps to its course, unless it's held back by what it's jammed against ahead, or driven on
// by what's jammed against it behind.
pub spec fn moves_by_its_forces(course: Course, next: Car, jammed: Jammed) -> Bool {
  at = course.from + course.speed / ticks_a_second
  if next.at == at { return next.speed == course.speed }

  (if next.at < at { jammed.ahead } else { jammed.behind })
    and next.speed == (next.at - course.from) * ticks_a_second
}

// The blows between jammed cars are equal and opposite, and only ever push. So any run of such cars
// is held back, on the whole, only if it's jammed against something ahead, and driven on only if
// something is jammed against it behind. Places are rounded down, to a micrometer.
pub spec fn blows_are_shared(courses: [Course], cars: [Car], end: Int) -> Bool {
  require courses.size == cars.size

  every first, front in cars {
    every last, rear in cars {
      head = front.at + first * closest
      if first <= last and rear.at + last * closest == head {
        (is_jammed(cars, first, end) or shove(courses, first, last + 1, head + 1) > 0)
          and (is_jammed(cars, last + 1, end) or shove(courses, first, last + 1, head) <= 0)
      }
    }
  }
}

// How far the cars first..end are driven beyond their courses, each times its mass, if they're
// jammed together as they would be behind an engine at `head`.
pub spec fn shove(courses: [Course], first: Int, end: Int, head: Int) -> Int {
  require 0 <= first <= end <= courses.size

  if first == end { return 0 }
  (last, at) = (courses[end - 1], head - (end - 1) * closest)
  shove(courses, first, end - 1, head) + last.mass * (at - last.from - last.speed / ticks_a_second)
}

pub spec fn mass_of(courses: [Course], first: Int, end: Int) -> Int {
  require 0 <= first <= end <= courses.size
  claim end - first <= result <= (end - first) * Kind.engine.tare

  if first == end { 0 } else { mass_of(courses, first, end - 1) + courses[end - 1].mass }
}

// A car is thrown forward only by a taut chain ahead or a touch behind, and back only by the
// opposite. With none of those it takes no jolt, and rolls as it would if it were alone.
spec fn obeys_couplings(train: Train, i: Int, next: Car, track: Track, pressure: Pressure) -> Bool {
  require 0 <= i < train.cars.size

  car = train.cars[i]
  speed_alone = speed_under(car, 0, track, pressure)
  may_gain = is_taut(train, i) or touches(train, i + 1)
  may_lose = touches(train, i) or is_taut(train, i + 1)
  (may_gain or next.speed <= speed_alone)
    and (may_lose or next.speed >= speed_alone)
    and (may_gain or may_lose or next.jolt == 0)
    and next.at == car.at + next.speed / ticks_a_second
}

// A car's jolt is the tug of its own couplings, and in a crash its own part of the blow too.
spec fn takes_its_own_jolt(
  train: Train,
  i: Int,
  next: Car,
  track: Track,
  pressure: Pressure,
) -> Bool {
  require 0 <= i < train.cars.size

  blow = next.speed - speed_under(train.cars[i], tug(train, i), track, pressure)
  next.jolt == tug(train, i).abs() + blow.abs() / tick_ms
}

// Whatever the forces were, the jolt fits what was seen to happen, which is how far the car's speed
// was thrown from what it would have been alone. No blow goes uncharged. Nor is a wagon charged for
// more than it felt, give or take what friction hid, unless it has crashed or is at top speed.
spec fn jolt_fits_what_happened(
  train: Train,
  i: Int,
  next: Car,
  jammed: Jammed,
  track: Track,
  pressure: Pressure,
) -> Bool {
  require 0 <= i < train.cars.size

  speed_alone = speed_under(train.cars[i], 0, track, pressure)
  thrown = (next.speed - speed_alone).abs() / tick_ms
  is_clear = not jammed.ahead and not jammed.behind
  is_free = is_clear and max(next.speed.abs(), speed_alone.abs()) < top_speed
  thrown <= next.jolt and (i == 0 or not is_free or next.jolt <= thrown + 2 * rolling_friction)
}

// A chain snaps just when it's pulled too hard, and a lost wagon is hooked on just when it touches.
spec fn keeps_its_chain(train: Train, i: Int, next: Car) -> Bool {
  require 0 <= i < train.cars.size

  holds = pull(train, i) <= chain_strength
  next.is_chained == if train.cars[i].is_chained { holds } else { touches(train, i) }
}

// However the forces are worked out, a slack chain never snaps, and none is hooked on across a gap.
spec fn chain_changes_fairly(train: Train, i: Int, next: Car) -> Bool {
  require 0 <= i < train.cars.size

  was_chained = train.cars[i].is_chained
  (not was_chained or next.is_chained or is_taut(train, i))
    and (was_chained or not next.is_chained or touches(train, i))
}

// A wagon's jars break, and its senators fall, by its own jolt and by nothing else.
spec fn suffers_by_its_jolt(car: Car, next: Car) -> Bool {
  is_seated = car.kind == :senators and not car.is_unloaded and car.ticks_sprawled == 0
  falls = is_seated and next.jolt > dignified_jolt
  next.jars.broken == car.jars.shaken(next.jolt).broken
    and next.tumbles == counted(car.tumbles, if falls { 1 } else { 0 })
    and next.ticks_sprawled == if falls { sprawl_ticks } else { max(car.ticks_sprawled - 1, 0) }
}
