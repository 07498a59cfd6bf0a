// The engine and its wagons, between two buffer stops.
import ./car { Car, Kind, Speed, car_length, closest, top_speed }
import ./coupling { Coupling, chain_length }
import ./crash { Course, longest_step }
import ./jars { JarCount, Jars }
import ./laws
import ./levers { Pressure }
import ./proofs/runs
import ./track { Track }
import ./units { Place, tick_ms, ticks_a_second }

part proofs/train

// The cars are listed from the front. The buffer stops act as cars that stand at 0 and at `end`.
pub type Train { pub readonly cars: List<Car>, pub readonly end: Place }
  claim @cars.size >= 1
  // Wagons never change order, in the list or on the rails.
  claim every i, car in @cars { car.number == i and (car.kind == :engine) == (i == 0) }
  claim every i in 1..@cars.size { @cars[i].at + closest <= @cars[i - 1].at }
  // Each wagon accounts for the jars that it set out with.
  claim every car in @cars { car.jars.loaded == car.kind.jars }
  // One that's been unloaded has none left.
  claim every car in @cars { not car.is_unloaded or car.jars.aboard == 0 }
  // The engine is never lost, and no chain spans a gap that a wagon would fit in.
  claim @cars[0].is_chained
  claim every i in 1..@cars.size {
    not @cars[i].is_chained or @cars[i - 1].at - @cars[i].at < 2 * car_length
  }
  // Nothing passes a buffer stop.
  claim @cars[0].at + closest <= @end
  claim every i, car in @cars { car.at >= (@cars.size - i) * closest }

// A train starts with half of each chain's slack taken up.
const first_spacing = car_length + chain_length / 2

// The last wagon stands three wagons' lengths from the buffer stop.
const room_behind = 3

// Whether these can be drawn up behind an engine, on a line that ends at `end`.
pub fn can_form(wagons: [Kind], end: Place) -> Bool {
  claim never panics

  not wagons.has(:engine) and wagons.size + room_behind + 1 <= end / first_spacing
}

pub fn Train.new(wagons: [Kind], end: Place) -> Train {
  require can_form(wagons, end)
  claim result.cars.size == wagons.size + 1 and result.end == end
  claim every i, kind in wagons { result.cars[i + 1].kind == kind }

  // It stands with its loads whole, and every chain hooked on and slack.
  claim every car in result.cars {
    car == Car { number: car.number, kind: car.kind, at: car.at, jars: Jars(car.kind.jars) }
  }

  claim every i in 1..result.cars.size { result.coupling(i).grip() == :slack }

  var cars = List<Car>()
  for number in 0..=wagons.size {
    kind: Kind = if number == 0 { :engine } else { wagons[number - 1] }
    at = (wagons.size + room_behind - number) * first_spacing
    cars.push(Car { number, kind, at, jars: Jars(kind.jars) })
  }

  Train { cars, end }
}

// The coupling ahead of car i. The first and the last are against the buffer stops, with no chain.
pub fn Train.coupling(self, i: Int) -> Coupling {
  require 0 <= i <= @cars.size

  // The gauge and the canvas show a coupling's grip, so it has to be the one that moves the cars.
  claim (result.grip() == :touching) == laws.touches(self, i)
  claim (result.grip() == :taut) == laws.is_taut(self, i)
  claim result.tension() == laws.pull(self, i)

  (ahead_at, ahead_speed) = if i == 0 { (@end, 0) } else { (@cars[i - 1].at, @cars[i - 1].speed) }
  (at, speed) = if i == @cars.size { (0, 0) } else { (@cars[i].at, @cars[i].speed) }
  Coupling {
    gap: ahead_at - at - car_length,
    parting_speed: ahead_speed - speed,
    is_chained: 0 < i < @cars.size and @cars[i].is_chained,
  }
}

// The train one tick later.
pub fn Train.after_tick(self, track: Track, pressure: Pressure) -> Train {
  claim result.cars.size == @cars.size and result.end == @end
  claim laws.are_kept(self, result.cars, track, pressure)
  claim every i, car in result.cars {
    car.at == crash.places_after(laws.courses_of(self, track, pressure), @end)[i]
  }

  // Each wagon's breakage comes from its own jolt, and nothing else happens to its load.
  claim every i, car in @cars { result.cars[i].jars == car.jars.shaken(result.cars[i].jolt) }
  claim every i, car in @cars {
    result.cars[i].kind == car.kind and result.cars[i].is_unloaded == car.is_unloaded
  }

  courses = List.filled_by(@cars.size, i => @course(i, track, pressure))
  prove identical(courses[..], laws.courses_of(self, track, pressure))
  places = crash.places_after(courses, @end)
  cars = List.filled_by(@cars.size, i => @moved(i, courses[i], places[i]))
  prove every i, next in cars {
    next == @moved(i, courses[i], places[i]) and next.at == places[i]
  }

  prove every i in 0..=cars.size {
    laws.is_jammed(cars, i, @end) == (crash.travel_left(places, i, @end) == 0)
  }

  prove laws.blows_are_shared(courses, cars, @end)
  prove every i, next in cars {
    laws.are_kept_by(self, i, next, laws.jams_at(cars, i, @end), track, pressure)
  } by {
    jams_were_touching(self, cars, i)
    jams_were_touching(self, cars, i + 1)
    moving_keeps_the_laws(self, i, places[i], laws.jams_at(cars, i, @end), track, pressure)
  }

  Train { cars, end: @end }
}

// Only the engine has a brake. However the levers stand, a tick moves every wagon alike, unless the
// first one has crashed into the engine.
pub proof fn wagons_dont_feel_the_levers(
  train: Train,
  track: Track,
  one: Pressure,
  other: Pressure,
) {
  (a, b) = (train.after_tick(track, one).cars, train.after_tick(track, other).cars)
  claim if train.cars.size > 1 and a[0].at - a[1].at > closest and b[0].at - b[1].at > closest {
    every i in 1..train.cars.size { a[i].at == b[i].at and a[i].speed == b[i].speed }
  } by {
    only_one_outcome(
      laws.courses_of(train, track, one),
      a,
      laws.courses_of(train, track, other),
      b,
      train.end,
      a.size,
    )
  }
}

// Whatever jars a train has aboard, a tick moves it alike. So fetching them can't change a journey.
pub proof fn jars_dont_move_the_train(one: Train, other: Train, track: Track, pressure: Pressure) {
  require one.end == other.end and one.cars.size == other.cars.size
  require every i, car in one.cars { other.cars[i] == Car { ..car, jars: other.cars[i].jars } }

  (a, b) = (one.after_tick(track, pressure).cars, other.after_tick(track, pressure).cars)
  claim every i, car in a {
    (car.at, car.speed, car.jolt, car.is_chained)
      == (b[i].at, b[i].speed, b[i].jolt, b[i].is_chained)
  }

  (these, those) = (laws.courses_of(one, track, pressure), laws.courses_of(other, track, pressure))
  prove every i in 0..one.cars.size { these[i] == those[i] }
  prove identical(these, those)
  prove every i, car in a { car.at == b[i].at }
  prove every i, car in a { car.speed == b[i].speed }
  prove every i, car in a { car.jolt == b[i].jolt }
  prove every i in 0..one.cars.size { one.coupling(i) == other.coupling(i) }
  prove every i, car in a { car.is_chained == b[i].is_chained }
}

pub fn Train.course(self, i: Int, track: Track, pressure: Pressure) -> Course {
  proved require 0 <= i < @cars.size
  claim result == laws.course_of(self, i, track, pressure)

  car = @cars[i]
  tug = (@coupling(i).tension() - @coupling(i + 1).tension()) * 1_000 / car.mass()
  speed = car.next_speed(track.downhill(car.at), tug, pressure)
  Course { mass: car.mass(), from: car.at, tug, speed }
}

// Car i one tick later, once it has got to `at`. That's off its course only if it has taken a blow.
fn Train.moved(self, i: Int, course: Course, at: Place) -> Car {
  proved require 0 <= i < @cars.size and (at - course.from).abs() <= longest_step

  speed: Speed = if at == course.to() { course.speed } else { (at - course.from) * ticks_a_second }
  jolt = course.tug.abs() + (speed - course.speed).abs() / tick_ms
  Car { ..@cars[i].jolted(jolt), at, speed, is_chained: i == 0 or @coupling(i).stays_chained() }
}

// Sets down all that one wagon carries.
pub fn Train.unload(edit self, number: Int) {
  require 0 <= number < @cars.size
  claim @cars.size == old @cars.size and @end == old @end
  claim @cars[number]
    == Car { ..old @cars[number], jars: (old @cars[number]).jars.unloaded(), is_unloaded: true }
  claim every i, car in old @cars { i == number or @cars[i] == car }

  @cars[number].jars = @cars[number].jars.unloaded()
  @cars[number].is_unloaded = true
}

// Sets down some of one wagon's jars. It weighs what it did.
pub fn Train.hand_over(edit self, number: Int, count: JarCount) {
  require 0 <= number < @cars.size and count <= @cars[number].jars.aboard
  claim @cars.size == old @cars.size and @end == old @end
  claim @cars[number]
    == Car { ..old @cars[number], jars: (old @cars[number]).jars.handed_over(count) }
  claim every i, car in old @cars { i == number or @cars[i] == car }

  @cars[number].jars = @cars[number].jars.handed_over(count)
}
