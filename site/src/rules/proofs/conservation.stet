// Momentum and energy are accounted for one jam at a time.
part of conservation

spec fn head_of(cars: [Car], i: Int) -> Int {
  require 0 <= i < cars.size

  cars[i].at + i * closest
}

// The cars first..end of a lawful tick end it jammed together.
spec fn is_run(courses: [Course], cars: [Car], line_end: Int, first: Int, end: Int) -> Bool {
  is_outcome(courses, cars, line_end)
    and 0 <= first < end <= cars.size
    and every i in first..end { head_of(cars, i) == head_of(cars, first) }
}

// No other car is jammed against the cars first..end.
spec fn are_by_themselves(cars: [Car], line_end: Int, first: Int, end: Int) -> Bool {
  0 <= first < end <= cars.size
    and (first == 0 or not is_jammed(cars, first, line_end))
    and (end == cars.size or not is_jammed(cars, end, line_end))
}

// The cars first..cut are the start of the first jam.
proof fn jams_conserve(
  courses: [Course],
  cars: [Car],
  line_end: Int,
  first: Int,
  cut: Int,
  end: Int,
) {
  require is_run(courses, cars, line_end, first, cut) and cut <= end
  require are_by_themselves(cars, line_end, first, end)
  claim energy_added(courses, cars, first, end) <= 0
  claim if not is_jammed(cars, first, line_end) and not is_jammed(cars, end, line_end) {
    momentum_added(courses, cars, first, end).abs() <= rounding * mass_of(courses, first, end)
  }

  decreases end - cut

  if cut < end and is_jammed(cars, cut, line_end) {
    prove head_of(cars, cut) == head_of(cars, cut - 1)
    jams_conserve(courses, cars, line_end, first, cut + 1, end)
    return
  }

  run_shares_its_blows(courses, cars, line_end, first, cut)
  momentum_follows_shove(courses, cars, line_end, first, cut)
  jam_adds_no_energy(courses, cars, line_end, first, first, cut)
  if cut < end {
    jams_conserve(courses, cars, line_end, cut, cut + 1, end)
    totals_split(courses, cars, first, cut, end)
  }
}

proof fn run_shares_its_blows(courses: [Course], cars: [Car], line_end: Int, first: Int, end: Int) {
  require is_run(courses, cars, line_end, first, end)
  claim is_jammed(cars, first, line_end) or shove(courses, first, end, head_of(cars, first) + 1) > 0
  claim is_jammed(cars, end, line_end) or shove(courses, first, end, head_of(cars, first)) <= 0

  prove head_of(cars, end - 1) == head_of(cars, first)
}

proof fn totals_split(courses: [Course], cars: [Car], first: Int, cut: Int, end: Int) {
  require 0 <= first <= cut <= end <= cars.size and courses.size == cars.size
  claim mass_of(courses, first, end) == mass_of(courses, first, cut) + mass_of(courses, cut, end)
  claim momentum_added(courses, cars, first, end)
    == momentum_added(courses, cars, first, cut) + momentum_added(courses, cars, cut, end)
  claim energy_added(courses, cars, first, end)
    == energy_added(courses, cars, first, cut) + energy_added(courses, cars, cut, end)

  if cut < end { totals_split(courses, cars, first, cut, end - 1) }
}

proof fn momentum_follows_shove(
  courses: [Course],
  cars: [Car],
  line_end: Int,
  first: Int,
  end: Int,
) {
  require is_run(courses, cars, line_end, first, end)

  (head, mass) = (head_of(cars, first), mass_of(courses, first, end))
  shoved = shove(courses, first, end, head)
  claim shove(courses, first, end, head + 1) == shoved + mass
  claim (momentum_added(courses, cars, first, end) - shoved * ticks_a_second).abs()
    <= mass * ticks_a_second

  (course, next) = (courses[end - 1], cars[end - 1])
  prove head_of(cars, end - 1) == head
  one_car_momentum(course, next, laws.jams_at(cars, end - 1, line_end))
  if first < end - 1 {
    momentum_follows_shove(courses, cars, line_end, first, end - 1)
  }
}

proof fn one_car_momentum(course: Course, next: Car, jammed: laws.Jammed) {
  require laws.moves_by_its_forces(course, next, jammed)

  (blow, shift) = (next.speed - course.speed, next.at - course.to())
  claim (course.mass * blow - course.mass * shift * ticks_a_second).abs()
    <= course.mass * ticks_a_second

  scaled(course.mass, blow, (shift + 1) * ticks_a_second)
  scaled(course.mass, (shift - 1) * ticks_a_second, blow)
}

proof fn scaled(factor: Int, less: Int, more: Int) {
  require factor >= 0 and less <= more
  claim factor * less <= factor * more
}

// How far car i moves. In a jam, each car moves at least as far as the one ahead.
spec fn step(courses: [Course], cars: [Car], i: Int) -> Int {
  require 0 <= i < cars.size and courses.size == cars.size

  cars[i].at - courses[i].from
}

// A shove adds no more than this much to `energy_added`, for each micrometer that it acts over.
const work = 2 * ticks_a_second * ticks_a_second

// The cars before `cut` move backward. They're driven forward on the whole, and those that move
// forward are held back, so both lose energy.
proof fn jam_adds_no_energy(
  courses: [Course],
  cars: [Car],
  line_end: Int,
  first: Int,
  cut: Int,
  end: Int,
) {
  require is_run(courses, cars, line_end, first, end)
    and are_by_themselves(cars, line_end, first, end)
  require first <= cut <= end and (cut == first or step(courses, cars, cut - 1) < 0)
  claim energy_added(courses, cars, first, end) <= 0
  decreases end - cut

  if cut < end and step(courses, cars, cut) < 0 {
    jam_adds_no_energy(courses, cars, line_end, first, cut + 1, end)
    return
  }

  if first < cut { front_loses_energy(courses, cars, line_end, first, cut) }
  if cut < end { rear_loses_energy(courses, cars, line_end, cut, end) }
  totals_split(courses, cars, first, cut, end)
}

proof fn front_loses_energy(courses: [Course], cars: [Car], line_end: Int, first: Int, end: Int) {
  require is_run(courses, cars, line_end, first, end) and step(courses, cars, end - 1) < 0
  require first == 0 or not is_jammed(cars, first, line_end)

  (last, head) = (end - 1, head_of(cars, first) + 1)
  (moved, shoved) = (step(courses, cars, last), shove(courses, first, end, head))
  claim not is_jammed(cars, first, line_end)
  claim energy_added(courses, cars, first, end) <= work * (shoved * moved) <= 0

  prove head_of(cars, last) + 1 == head
  one_car_energy(courses, cars, line_end, last)
  if first < last {
    front_loses_energy(courses, cars, line_end, first, last)
    run_shares_its_blows(courses, cars, line_end, first, last)
    scaled(shove(courses, first, last, head), step(courses, cars, last - 1), moved)
    totals_split(courses, cars, first, last, end)
    runs.sums_split(courses, first, last, end, head)
  }

  run_shares_its_blows(courses, cars, line_end, first, end)
  scaled(shoved, moved, 0)
}

proof fn rear_loses_energy(courses: [Course], cars: [Car], line_end: Int, first: Int, end: Int) {
  require is_run(courses, cars, line_end, first, end) and step(courses, cars, first) >= 0
  require end == cars.size or not is_jammed(cars, end, line_end)

  (second, head) = (first + 1, head_of(cars, first))
  (moved, shoved) = (step(courses, cars, first), shove(courses, first, end, head))
  claim moved == 0 or not is_jammed(cars, end, line_end)
  claim energy_added(courses, cars, first, end) <= work * (shoved * moved) <= 0

  decreases end - first

  one_car_energy(courses, cars, line_end, first)
  if second < end {
    prove head_of(cars, second) == head
    rear_loses_energy(courses, cars, line_end, second, end)
    run_shares_its_blows(courses, cars, line_end, second, end)
    if not is_jammed(cars, end, line_end) {
      scaled(-shove(courses, second, end, head), moved, step(courses, cars, second))
    }

    totals_split(courses, cars, first, second, end)
    runs.sums_split(courses, first, second, end, head)
  }

  run_shares_its_blows(courses, cars, line_end, first, end)
  if moved > 0 { scaled(moved, shoved, 0) }
}

proof fn one_car_energy(courses: [Course], cars: [Car], line_end: Int, i: Int) {
  require 0 <= i < cars.size and courses.size == cars.size
  require laws.moves_by_its_forces(courses[i], cars[i], laws.jams_at(cars, i, line_end))

  moved = step(courses, cars, i)
  rounded = if moved < 0 { 1 } else { 0 }
  shoved = shove(courses, i, i + 1, head_of(cars, i) + rounded)
  claim energy_added(courses, cars, i, i + 1) <= work * (shoved * moved)

  (course, speed) = (courses[i], cars[i].speed)
  shift = moved + rounded - course.speed / ticks_a_second
  added = speed * speed - course.speed * course.speed - 2 * rounding * speed.abs()
  prove shoved == course.mass * shift
  prove energy_added(courses, cars, i, i + 1) == course.mass * added
  squares_differ(course.speed, speed, moved, shift)
  scaled(course.mass, added, work * shift * moved)
}

proof fn squares_differ(free: Int, speed: Int, moved: Int, shift: Int) {
  require speed == if moved == free / ticks_a_second { free } else { moved * ticks_a_second }
  require shift == moved + (if moved < 0 { 1 } else { 0 }) - free / ticks_a_second
  claim speed * speed - free * free - 2 * rounding * speed.abs() <= work * shift * moved

  if moved == free / ticks_a_second { return }
  prove (speed - free) * (speed - free) >= 0
  if moved < 0 {
    scaled(-moved, (shift - 2) * ticks_a_second, speed - free)
  } else {
    scaled(moved, speed - free, (shift + 2) * ticks_a_second)
  }
}
