// What a crash must never do. These follow from the laws, so they hold for every `Journey.tick`.
// A blow is the difference between a car's next speed and the speed of its course.
import ./car { Car, closest }
import ./crash { Course }
import ./laws { courses_of, is_jammed, mass_of, shove }
import ./levers { Pressure }
import ./proofs/runs { is_outcome }
import ./track { Track }
import ./train { Train }
import ./units { ticks_a_second }

part proofs/conservation

// A speed is rounded by less than this, which is 0.4 mm a second.
const rounding = 400

// If nothing is jammed against either end of the cars first..end, their blows leave their momentum
// as it was. So that's true of the whole train, unless a buffer stop takes part.
pub proof fn blows_keep_momentum(
  before: Train,
  after: Train,
  track: Track,
  pressure: Pressure,
  first: Int,
  end: Int,
) {
  require laws.are_kept(before, after.cars, track, pressure) and 0 <= first < end <= after.cars.size
  require not is_jammed(after.cars, first, before.end)
  require not is_jammed(after.cars, end, before.end)

  courses = courses_of(before, track, pressure)
  added = momentum_added(courses, after.cars, first, end)
  claim added.abs() <= rounding * mass_of(courses, first, end)

  jams_conserve(courses, after.cars, before.end, first, first + 1, end)
}

// No crash adds energy of motion, even at a buffer stop.
pub proof fn blows_add_no_energy(
  before: Train,
  after: Train,
  track: Track,
  pressure: Pressure,
  first: Int,
  end: Int,
) {
  require laws.are_kept(before, after.cars, track, pressure) and 0 <= first < end <= after.cars.size
  require first == 0 or not is_jammed(after.cars, first, before.end)
  require end == after.cars.size or not is_jammed(after.cars, end, before.end)

  courses = courses_of(before, track, pressure)
  claim energy_added(courses, after.cars, first, end) <= 0

  jams_conserve(courses, after.cars, before.end, first, first + 1, end)
}

pub spec fn momentum_added(courses: [Course], cars: [Car], first: Int, end: Int) -> Int {
  require 0 <= first <= end <= cars.size and courses.size == cars.size

  if first == end { return 0 }
  (course, speed) = (courses[end - 1], cars[end - 1].speed)
  momentum_added(courses, cars, first, end - 1) + course.mass * (speed - course.speed)
}

// Twice the energy that the blows add, less what the rounding of each speed may account for.
pub spec fn energy_added(courses: [Course], cars: [Car], first: Int, end: Int) -> Int {
  require 0 <= first <= end <= cars.size and courses.size == cars.size

  if first == end { return 0 }
  (course, speed) = (courses[end - 1], cars[end - 1].speed)
  added = speed * speed - course.speed * course.speed - 2 * rounding * speed.abs()
  energy_added(courses, cars, first, end - 1) + course.mass * added
}
