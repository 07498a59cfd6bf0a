// What went wrong on a journey: where, when and why.
import ./journey { Journey }
import ./laws
import ./train { Train }
import ./units { Counter, Place, ticks_a_second }

pub table Cause | label: Str {
  snatch        | "Snatch"
  run_in        | "Run-in"
}

pub type Loss = jar | senator | chain

// One jar, senator or chain. `tick` is the clock, and `at` is the wagon's place, just after it.
pub data Harm { loss: Loss, cause: Cause, wagon: Size, tick: Counter, at: Place }

// The harms of the tick that took the train from `before` to this journey's, from the engine back.
pub fn harms_of_tick(before: Train, after: Journey) -> List<Harm> {
  require before.cars.size == after.train.cars.size

  var harms = List<Harm>()
  for wagon, car in after.train.cars {
    was = before.cars[wagon]
    (jars, senators) = (car.jars.broken - was.jars.broken, car.tumbles - was.tumbles)
    if jars > 0 or senators > 0 {
      cause = cause_of_jolt(before, after, wagon)
      jar = Harm { loss: :jar, cause, wagon, tick: after.ticks, at: car.at }
      harms.grow_by(max(jars, 0), jar)
      harms.grow_by(max(senators, 0), Harm { ..jar, loss: :senator })
    }

    if was.is_chained and not car.is_chained {
      harms.push(Harm { loss: :chain, cause: :snatch, wagon, tick: after.ticks, at: car.at })
    }
  }

  harms
}

fn cause_of_jolt(before: Train, after: Journey, wagon: Size) -> Cause {
  require wagon < before.cars.size and before.cars.size == after.train.cars.size

  // Only a crash's blow puts a wagon off its course.
  course = before.course(wagon, after.line.track, after.pressure)
  if after.train.cars[wagon].speed != course.speed { return :run_in }

  (ahead, behind) = (before.coupling(wagon).tension(), before.coupling(wagon + 1).tension())
  if ahead > behind.abs() or behind > ahead.abs() { :snatch } else { :run_in }
}

// A harm belongs with the last of its cause if it comes no later than this after it.
const longest_lull = 2 * ticks_a_second

// Its cause, time, place and wagon are those of its first harm.
pub data Mishap { harms: List<Harm> } where harms.size > 0

pub fn Mishap.first(self) -> Harm { @harms[0] }

pub fn Mishap.last(self) -> Harm { @harms[@harms.size - 1] }

pub fn Mishap.count(self, wagon: Int, loss: Loss) -> Size {
  @harms.count(harm => harm.wagon == wagon and harm.loss == loss)
}

// Adds a harm, which comes after all that are there, to its mishap.
pub fn note(edit mishaps: List<Mishap>, harm: Harm) {
  latest = mishaps.find_last_where(mishap => mishap.first().cause == harm.cause)
  if latest is some(i) and harm.tick - mishaps[i].last().tick <= longest_lull {
    mishaps[i].harms.push(harm)
  } else {
    mishaps.push(Mishap { harms: [harm] })
  }
}
