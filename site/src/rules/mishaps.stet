// What went wrong on a journey: where, when and why.
import ./journey { Journey }
import ./laws
import ./train { Train }
import ./units { Counter, Place, ticks_a_second }

part proofs/mishaps

pub table Cause | label: Str {
  snatch        | "Snatch"
  run_in        | "Run-in"
}

pub type Loss = jar | senator | chain

// One jar, senator or chain. `tick` is the clock, and `at` is the wagon's place, just after it.
pub data Harm { loss: Loss, cause: Cause, wagon: Size, tick: Counter, at: Place }

// The harms of the tick that took the train from `before` to this journey's, from the engine back.
fn harms_of_tick(before: Train, after: Journey) -> List<Harm> {
  require before.cars.size == after.train.cars.size
  claim every harm in result { is_true_of(before, after, harm) }
  claim every i in 1..result.size { result[i - 1].wagon <= result[i].wagon }
  claim every wagon in 0..before.cars.size { are_complete(before, after, result, wagon) }
  claim result.count(harm => harm.loss == :chain)
    == before.cars.count(car => car.is_chained and not after.train.cars[car.number].is_chained)

  var harms = List<Harm>()
  for wagon in 0..before.cars.size {
    invariant every done in 0..wagon { are_complete(before, after, harms, done) }
    invariant harms.count(harm => harm.loss == :chain) == before.cars[..wagon].count(
      other => other.is_chained and not after.train.cars[other.number].is_chained
    )

    more = harms_to(before, after, wagon)
    prove every other in 0..=wagon { are_complete(before, after, harms + more, other) } by {
      counts_are_apart(harms, more, wagon, other)
    }

    harms += more
  }

  harms
}

fn harms_to(before: Train, after: Journey, wagon: Size) -> List<Harm> {
  require wagon < before.cars.size and before.cars.size == after.train.cars.size
  claim every harm in result { harm.wagon == wagon and is_true_of(before, after, harm) }
  claim are_complete(before, after, result, wagon)
  claim result.count(harm => harm.loss == :chain) == count_in(result, wagon, :chain)

  (was, car) = (before.cars[wagon], after.train.cars[wagon])
  (jars, senators) = (car.jars.broken - was.jars.broken, car.tumbles - was.tumbles)
  var harms = List<Harm>()
  if jars > 0 or senators > 0 {
    cause = cause_of_jolt(before, after, wagon)
    jar = Harm { loss: :jar, cause, wagon, tick: after.ticks, at: car.at }
    harms.grow_by(max(jars, 0), jar)
    harms.grow_by(max(senators, 0), Harm { ..jar, loss: :senator })
  }

  if was.is_chained and not car.is_chained {
    harms.push(Harm { loss: :chain, cause: :snatch, wagon, tick: after.ticks, at: car.at })
  }

  harms
}

fn cause_of_jolt(before: Train, after: Journey, wagon: Size) -> Cause {
  require wagon < before.cars.size and before.cars.size == after.train.cars.size
  claim (result == :snatch) == is_snatched(before, after, wagon)

  // Only a crash's blow puts a wagon off its course.
  course = before.course(wagon, after.line.track, after.pressure)
  if after.train.cars[wagon].speed != course.speed { return :run_in }

  (ahead, behind) = (before.coupling(wagon).tension(), before.coupling(wagon + 1).tension())
  if ahead > behind.abs() or behind > ahead.abs() { :snatch } else { :run_in }
}

// A harm belongs with the last of its cause if it comes no later than this after it.
const longest_lull = 2 * ticks_a_second

// Its cause, time, place and wagon are those of its first harm.
pub data Mishap { harms: List<Harm> } where harms.size > 0

pub fn Mishap.first(self) -> Harm { @harms[0] }

pub fn Mishap.last(self) -> Harm { @harms[@harms.size - 1] }

pub fn Mishap.count(self, wagon: Int, loss: Loss) -> Size {
  claim result == count_in(@harms, wagon, loss)

  @harms.count(harm => harm.wagon == wagon and harm.loss == loss)
}

// Adds the harms of the tick that took the train from `before` to this journey's.
pub fn note_tick(edit mishaps: List<Mishap>, before: Train, after: Journey) {
  require before.cars.size == after.train.cars.size
  proved require are_grouped(mishaps, after.ticks)
  claim are_grouped(mishaps, after.ticks)
  claim every i, car in after.train.cars {
    was = before.cars[i]
    total(mishaps, i, :jar)
        == total(old mishaps, i, :jar) + max(car.jars.broken - was.jars.broken, 0)
      and total(mishaps, i, :senator)
        == total(old mishaps, i, :senator) + max(car.tumbles - was.tumbles, 0)
  }

  claim snaps_in(mishaps)
    == snaps_in(old mishaps)
      + before.cars.count(car => car.is_chained and not after.train.cars[car.number].is_chained)

  harms = harms_of_tick(before, after)
  for done, harm in harms {
    invariant snaps_in(mishaps)
      == snaps_in(old mishaps) + harms[..done].count(other => other.loss == :chain)
    invariant every wagon: Int {
      every loss: Loss {
        total(mishaps, wagon, loss)
          == total(old mishaps, wagon, loss) + count_in(harms[..done], wagon, loss)
      }
    }

    note(edit mishaps, harm)
  }
}

// Adds a harm, which comes after all that are there, to its mishap.
fn note(edit mishaps: List<Mishap>, harm: Harm) {
  claim every wagon: Int {
    every loss: Loss {
      total(mishaps, wagon, loss) == total(old mishaps, wagon, loss) + count_in([harm], wagon, loss)
    }
  }

  claim snaps_in(mishaps) == snaps_in(old mishaps) + (if harm.loss == :chain { 1 } else { 0 })

  claim any mishap in mishaps { mishap.last() == harm }

  // No mishap's time, place or wagon changes once it has begun.
  claim every i, mishap in old mishaps { mishaps[i].first() == mishap.first() }
  claim if are_grouped(old mishaps, harm.tick) { are_grouped(mishaps, harm.tick) }

  latest = mishaps.find_last_where(mishap => mishap.first().cause == harm.cause)
  if latest is some(i) and harm.tick - mishaps[i].last().tick <= longest_lull {
    mishaps[i].harms.push(harm)
  } else {
    mishaps.push(Mishap { harms: [harm] })
  }
}
