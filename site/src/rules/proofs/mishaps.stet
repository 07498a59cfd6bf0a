part of mishaps

// One wagon's harms make no difference to another's counts.
proof fn counts_are_apart(harms: [Harm], more: [Harm], wagon: Int, other: Int) {
  require every harm in harms { harm.wagon < wagon }
  require every harm in more { harm.wagon == wagon }
  claim every loss: Loss {
    count_in(harms + more, other, loss)
      == count_in(if other == wagon { more } else { harms }, other, loss)
  }
}

// The greater force at its couplings is a chain's pull, and it took no blow.
spec fn is_snatched(before: Train, after: Journey, wagon: Int) -> Bool {
  require 0 <= wagon < before.cars.size and before.cars.size == after.train.cars.size

  (ahead, behind) = (laws.pull(before, wagon), laws.pull(before, wagon + 1))
  greater = if ahead.abs() > behind.abs() { ahead } else { behind }
  course = laws.course_of(before, wagon, after.line.track, after.pressure)
  ahead.abs() != behind.abs() and greater > 0 and after.train.cars[wagon].speed == course.speed
}

spec fn is_true_of(before: Train, after: Journey, harm: Harm) -> Bool {
  require before.cars.size == after.train.cars.size

  harm.wagon < before.cars.size
    and harm.tick == after.ticks
    and harm.at == after.train.cars[harm.wagon].at
    and (harm.cause == :snatch) == (harm.loss == :chain or is_snatched(before, after, harm.wagon))
}

// There's a harm for each thing that this wagon lost, and no more.
spec fn are_complete(before: Train, after: Journey, harms: [Harm], wagon: Int) -> Bool {
  require 0 <= wagon < before.cars.size and before.cars.size == after.train.cars.size

  (was, car) = (before.cars[wagon], after.train.cars[wagon])
  count_in(harms, wagon, :jar) == max(car.jars.broken - was.jars.broken, 0)
    and count_in(harms, wagon, :senator) == max(car.tumbles - was.tumbles, 0)
    and count_in(harms, wagon, :chain) == if was.is_chained and not car.is_chained { 1 } else { 0 }
}

spec fn count_in(harms: [Harm], wagon: Int, loss: Loss) -> Int {
  harms.count(harm => harm.wagon == wagon and harm.loss == loss)
}

// Each mishap is harms of one cause, in order and up to `now`, with no lull of over 2 s. Any later
// mishap of that cause begins after such a lull.
pub spec fn are_grouped(mishaps: [Mishap], now: Int) -> Bool {
  every i, mishap in mishaps {
    mishap.last().tick <= now
      and (every harm in mishap.harms { harm.cause == mishap.first().cause })
      and (every j in 1..mishap.harms.size {
        0 <= (mishap.harms[j].tick - mishap.harms[j - 1].tick) * 5 <= 2_000
      })
      and every j in 0..i {
        mishaps[j].first().cause != mishap.first().cause
          or (mishap.first().tick - mishaps[j].last().tick) * 5 > 2_000
      }
  }
}

pub spec fn total(mishaps: [Mishap], wagon: Int, loss: Loss) -> Int {
  mishaps.sum(mishap => count_in(mishap.harms, wagon, loss))
}

pub spec fn snaps_in(mishaps: [Mishap]) -> Int {
  mishaps.sum(mishap => mishap.harms.count(harm => harm.loss == :chain))
}
