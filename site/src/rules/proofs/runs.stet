// Facts about a run of neighboring cars, which several proofs use.
import ../car { Car, closest }
import ../crash { Course, start_in_order }
import ../laws { mass_of, shove }

pub proof fn sums_split(courses: [Course], first: Int, cut: Int, end: Int, head: Int) {
  require 0 <= first <= cut <= end <= courses.size
  claim mass_of(courses, first, end) == mass_of(courses, first, cut) + mass_of(courses, cut, end)
  claim shove(courses, first, end, head)
    == shove(courses, first, cut, head) + shove(courses, cut, end, head)

  if cut < end { sums_split(courses, first, cut, end - 1, head) }
}

pub proof fn shove_is_linear(courses: [Course], first: Int, end: Int, head: Int) {
  require 0 <= first <= end <= courses.size
  claim shove(courses, first, end, head)
    == shove(courses, first, end, 0) + head * mass_of(courses, first, end)

  if first < end { shove_is_linear(courses, first, end - 1, head) }
}

pub proof fn shove_grows(courses: [Course], first: Int, end: Int, less: Int, more: Int) {
  require 0 <= first <= end <= courses.size
  claim if less <= more {
    shove(courses, first, end, less) <= shove(courses, first, end, more)
  }

  if first < end { shove_grows(courses, first, end - 1, less, more) }
}

pub proof fn heads_start_in_order(courses: [Course], line_end: Int, i: Int, j: Int) {
  require start_in_order(courses, line_end) and 0 <= i <= j < courses.size
  claim courses[i].from + i * closest >= courses[j].from + j * closest

  if i < j { heads_start_in_order(courses, line_end, i, j - 1) }
}

// The laws of motion allow these courses to end in `cars`, on a line that ends at `end`.
pub spec fn is_outcome(courses: [Course], cars: [Car], end: Int) -> Bool {
  courses.size == cars.size
    and start_in_order(courses, end)
    and laws.blows_are_shared(courses, cars, end)
    and (every i, next in cars {
      laws.moves_by_its_forces(courses[i], next, laws.jams_at(cars, i, end))
    })
    and (every i in 1..cars.size { cars[i].at + closest <= cars[i - 1].at })
    and cars[cars.size - 1].at >= closest
}
