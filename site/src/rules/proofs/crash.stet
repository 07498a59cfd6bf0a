// Why joining jams, for as long as one has run into the next, shares every blow.
part of crash

// Each car has the jam that it's in, and each jam is clear of those behind it.
spec fn are_apart(jams: [Jam]) -> Bool {
  (every i, jam in jams { jam.first <= i < jam.end <= jams.size }) and every i, jam in jams {
    every j, other in jams {
      if i < j {
        jam == other or (jam.end <= other.first and jam.head > other.head)
      }
    }
  }
}

// Whether the cars first..end would get as far as `head`, if they moved as one body.
spec fn reaches(courses: [Course], first: Int, end: Int, head: Int, limits: Limits) -> Bool {
  require 0 <= first <= end <= courses.size

  head <= limits.least or (head <= limits.most and shove(courses, first, end, head) <= 0)
}

// Cut anywhere, the jam's front wouldn't get any farther by itself, nor its rear any less far.
spec fn holds_at(courses: [Course], jam: Jam, i: Int, limits: Limits) -> Bool {
  require jam.first <= i < jam.end <= courses.size

  not reaches(courses, jam.first, i + 1, jam.head + 1, limits)
    and reaches(courses, i, jam.end, jam.head, limits)
}

const greatest_moment = Kind.engine.tare * 3 * longest_line

// The jam's sums are right, and small enough to add to another's.
spec fn adds_up(courses: [Course], jam: Jam, limits: Limits) -> Bool {
  greatest = (jam.end - jam.first) * greatest_moment
  jam.first < jam.end <= courses.size
    and courses.size * closest == limits.least
    and limits.least <= jam.head <= limits.most
    and jam.mass == mass_of(courses, jam.first, jam.end)
    and jam.moment == -shove(courses, jam.first, jam.end, 0)
    and -greatest <= jam.moment <= greatest
}

spec fn is_sound(courses: [Course], jam: Jam, limits: Limits) -> Bool {
  adds_up(courses, jam, limits)
    and every i in jam.first..jam.end { holds_at(courses, jam, i, limits) }
}

proof fn joining_is_sound(courses: [Course], ahead: Jam, behind: Jam, jam: Jam, limits: Limits) {
  require is_sound(courses, ahead, limits) and is_sound(courses, behind, limits)
  require ahead.end == behind.first and ahead.head <= behind.head
  require jam.first == ahead.first and jam.end == behind.end
  require jam.mass == ahead.mass + behind.mass and jam.moment == ahead.moment + behind.moment
  require jam.head == min(max(jam.moment / jam.mass, limits.least), limits.most)
  claim is_sound(courses, jam, limits)

  sums_split(courses, jam.first, ahead.end, jam.end, 0)
  prove adds_up(courses, jam, limits)
  prove reaches(courses, jam.first, jam.end, jam.head, limits) by {
    shove_is_linear(courses, jam.first, jam.end, jam.head)
  }

  prove not reaches(courses, jam.first, jam.end, jam.head + 1, limits) by {
    shove_is_linear(courses, jam.first, jam.end, jam.head + 1)
  }

  prove every i in jam.first..jam.end { holds_at(courses, jam, i, limits) } by {
    joining_holds_at(courses, ahead, behind, jam, i, limits)
  }
}

proof fn joining_holds_at(
  courses: [Course],
  ahead: Jam,
  behind: Jam,
  jam: Jam,
  i: Int,
  limits: Limits,
) {
  require is_sound(courses, ahead, limits) and is_sound(courses, behind, limits)
  require ahead.end == behind.first and ahead.head <= behind.head
  require jam.first == ahead.first and jam.end == behind.end and jam.first <= i < jam.end
  require reaches(courses, jam.first, jam.end, jam.head, limits)
  require not reaches(courses, jam.first, jam.end, jam.head + 1, limits)
  claim holds_at(courses, jam, i, limits)

  (first, cut, end, head) = (jam.first, ahead.end, jam.end, jam.head)
  prove holds_at(courses, ahead, first, limits) and holds_at(courses, ahead, cut - 1, limits)
  prove holds_at(courses, behind, cut, limits) and holds_at(courses, behind, end - 1, limits)
  prove if i < cut {
    holds_at(courses, ahead, i, limits)
  } else {
    holds_at(courses, behind, i, limits)
  }

  // The blow drives the front jam on, and holds the rear one back.
  prove ahead.head <= head by {
    shove_grows(courses, cut, end, ahead.head, behind.head)
    sums_split(courses, first, cut, end, ahead.head)
    shove_grows(courses, first, end, head + 1, ahead.head)
  }

  prove head <= behind.head by {
    shove_grows(courses, first, cut, ahead.head + 1, behind.head + 1)
    sums_split(courses, first, cut, end, behind.head + 1)
    shove_grows(courses, first, end, behind.head + 1, head)
  }

  prove not reaches(courses, first, i + 1, head + 1, limits) by {
    shove_grows(courses, first, min(i + 1, cut), ahead.head + 1, head + 1)
    if cut <= i < end - 1 {
      prove holds_at(courses, behind, i + 1, limits)
      shove_grows(courses, i + 1, end, head + 1, behind.head)
      sums_split(courses, first, cut, i + 1, head + 1)
      sums_split(courses, first, i + 1, end, head + 1)
    }
  }

  prove reaches(courses, i, end, head, limits) by {
    shove_grows(courses, max(i, cut), end, head, behind.head)
    if first < i < cut {
      prove holds_at(courses, ahead, i - 1, limits)
      shove_grows(courses, first, i, ahead.head + 1, head)
      sums_split(courses, i, cut, end, head)
      sums_split(courses, first, i, end, head)
    }
  }
}

// A jam's first car is only driven on and its last only held back, unless a buffer stop is in the
// way. So no car between them moves faster than one of those would have.
proof fn jams_place(
  courses: [Course],
  jams: [Jam],
  places: [Place],
  limits: Limits,
  line_end: Int,
  i: Int,
) {
  require start_in_order(courses, line_end) and limits.most == line_end - closest
  require jams.size == courses.size and places.size == courses.size and 0 <= i < courses.size
  require are_apart(jams) and every jam in jams { is_sound(courses, jam, limits) }
  require every j, place in places { place == jams[j].head - j * closest }
  claim is_placed(courses, places, i, line_end)

  jam = jams[i]
  prove holds_at(courses, jam, jam.first, limits) and holds_at(courses, jam, jam.end - 1, limits)
  prove jam.head == limits.most or jam.head >= courses[jam.first].to() + jam.first * closest
  prove jam.head == limits.least or jam.head <= courses[jam.end - 1].to() + (jam.end - 1) * closest
  heads_start_in_order(courses, line_end, 0, i)
  heads_start_in_order(courses, line_end, jam.first, i)
  heads_start_in_order(courses, line_end, i, jam.end - 1)
}
