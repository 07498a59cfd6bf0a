// When buffers run out of travel, the cars jam together, and move as one body for the rest of that
// tick. Its center of mass goes where it would have gone anyway, which shares the blow by weight.
//
// Places are compared here by their *heads*. A car's head is where the engine would be if all the
// cars between them were jammed. So jammed cars have the same head, and no car's may be beyond that
// of the car ahead.
import ./car { Kind, Mass, Speed, Tug, closest, top_speed }
import ./laws { mass_of, shove }
import ./proofs/runs { heads_start_in_order, shove_grows, shove_is_linear, sums_split }
import ./units { Place, longest_line, ticks_a_second }

part proofs/crash

pub const longest_step = top_speed / ticks_a_second

// How a car would move in this tick, if nothing were in its way.
pub data Course { mass: Mass, from: Place, tug: Tug, speed: Speed }

pub fn Course.to(self) -> Int { @from + @speed / ticks_a_second }

// The heads that the buffer stops allow.
data Limits { least: Place, most: Place } where least <= most

// The cars first..end. Their `moment` is the sum of each one's mass times the head that it was
// bound for.
data Jam { first: Size, end: Size, mass: Int, moment: i128, head: Place }

// Where the cars get to, on a line whose buffer stops are at 0 and `line_end`.
pub fn places_after(courses: [Course], line_end: Place) -> List<Place> {
  proved require start_in_order(courses, line_end)
  claim terminates
  claim result.size == courses.size
  claim every i in 0..result.size { is_placed(courses, result, i, line_end) }
  claim every first, front in result {
    every last, rear in result {
      head = front + first * closest
      if first <= last and rear + last * closest == head {
        (travel_left(result, first, line_end) == 0 or shove(courses, first, last + 1, head + 1) > 0)
          and (travel_left(result, last + 1, line_end) == 0
            or shove(courses, first, last + 1, head) <= 0)
      }
    }
  }

  prove courses[0].from >= courses.size * closest
  limits = Limits { least: courses.size * closest, most: line_end - closest }
  jams = jams_of(courses, limits)
  prove every jam in jams { jam.head >= limits.least }
  places: List<Place> = List.filled_by(jams.size, i => jams[i].head - i * closest)
  prove every i in 0..places.size { is_placed(courses, places, i, line_end) } by {
    jams_place(courses, jams, places, limits, line_end, i)
  }

  places
}

// The jam that each car is in, which is nearly always that car alone.
fn jams_of(courses: [Course], limits: Limits) -> List<Jam> {
  proved require limits.least == courses.size * closest
  claim terminates
  claim result.size == courses.size and are_apart(result)
  claim every jam in result { is_sound(courses, jam, limits) }

  var jams = List<Jam>()
  for i in 0..courses.size {
    invariant jams.size == i and are_apart(jams)
    invariant every other in jams { is_sound(courses, other, limits) }

    var jam = alone(courses, i, limits)
    while jam.first > 0 and jams[jam.first - 1].head <= jam.head {
      invariant jam.first <= i and jam.end == i + 1 and is_sound(courses, jam, limits)
      invariant jam.first == 0 or jams[jam.first - 1].end == jam.first
      decreases jam.first

      jam = joined(courses, jams[jam.first - 1], jam, limits)
    }

    jams.truncate(jam.first)
    jams.grow_by(jam.end - jam.first, jam)
  }

  jams
}

fn alone(courses: [Course], i: Size, limits: Limits) -> Jam {
  proved require i < courses.size and limits.least == courses.size * closest
  claim result.first == i and result.end == i + 1 and is_sound(courses, result, limits)

  (mass, head) = (courses[i].mass, courses[i].to() + i * closest)
  Jam {
    first: i,
    end: i + 1,
    mass,
    moment: mass * head,
    head: head.clamp(limits.least, limits.most),
  }
}

fn joined(courses: [Course], ahead: Jam, behind: Jam, limits: Limits) -> Jam {
  proved require ahead.end == behind.first and ahead.head <= behind.head
  proved require is_sound(courses, ahead, limits) and is_sound(courses, behind, limits)
  claim result.first == ahead.first
    and result.end == behind.end
    and is_sound(courses, result, limits)

  (mass, moment) = (ahead.mass + behind.mass, ahead.moment + behind.moment)
  head = Int((moment / mass).clamp(limits.least, limits.most))
  jam = Jam { first: ahead.first, end: behind.end, mass, moment, head }
  proof joining_is_sound(courses, ahead, behind, jam, limits)
  jam
}

pub spec fn start_in_order(courses: [Course], line_end: Int) -> Bool {
  courses.size >= 1
    and courses[0].from + closest <= line_end
    and (every i in 1..courses.size { courses[i].from + closest <= courses[i - 1].from })
    and every i, course in courses { course.from >= (courses.size - i) * closest }
}

// The travel that's left in the buffers ahead of car i.
pub spec fn travel_left(places: [Place], i: Int, line_end: Int) -> Int {
  require 0 <= i <= places.size

  (if i == 0 { line_end } else { places[i - 1] })
    - (if i == places.size { 0 } else { places[i] })
    - closest
}

// Car i stays in order and within the top speed, and only jammed buffers put it off its course.
pub spec fn is_placed(courses: [Course], places: [Place], i: Int, line_end: Int) -> Bool {
  require 0 <= i < places.size and places.size == courses.size

  (ahead, behind) = (travel_left(places, i, line_end), travel_left(places, i + 1, line_end))
  ahead >= 0
    and places[i] >= (places.size - i) * closest
    and (places[i] - courses[i].from).abs() <= longest_step
    and (places[i] >= courses[i].to() or ahead == 0)
    and (places[i] <= courses[i].to() or behind == 0)
}
