// Lets a best journey that an older version saved still be the ghost.
//
// That version's porters fetched no jars from spare wagons, so those stayed aboard and could break.
// The same levers may break fewer today, and would then no longer match their saved record. The
// train moves alike either way, so one drive can give both figures, if each wagon counts the jars
// that it has handed over and that `would_have_broken`. Nothing else uses that count.
import ./jars { JarCount, Jars }
import ./journey { Journey }
import ./tally { Tally, tally_of }

// What the figures would be if no jar had been fetched from a spare wagon.
pub fn tally_without_fetching(journey: Journey) -> Tally {
  var delivered = 0, broken = 0, aboard = 0
  for car in journey.train.cars {
    (fetched, would_have_broken) = if car.is_unloaded {
      (0, 0)
    } else {
      (car.jars.delivered, car.jars.would_have_broken)
    }

    delivered += car.jars.delivered - fetched
    broken += car.jars.broken + would_have_broken
    aboard += car.jars.aboard + fetched - would_have_broken
  }

  Tally { ..tally_of(journey), delivered, broken, aboard }
}

// `kept` is what these jars would be if none had been handed over.
spec fn would_be(jars: Jars, kept: Jars) -> Bool {
  kept.loaded == jars.loaded
    and kept.wear == jars.wear
    and kept.delivered == 0
    and kept.broken == jars.broken + jars.would_have_broken
}

// That's so at the start, and stays so whatever happens to them.
pub proof fn would_have_broken_is_exact(
  loaded: u8,
  jars: Jars,
  kept: Jars,
  jolt: Size,
  count: JarCount,
) {
  require would_be(jars, kept) and count <= jars.aboard
  claim would_be(Jars(loaded), Jars(loaded))
  claim would_be(jars.shaken(jolt), kept.shaken(jolt)) and would_be(jars.handed_over(count), kept)
}
