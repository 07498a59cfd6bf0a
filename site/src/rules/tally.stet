// The figures that are carved on the tablet, and the wreaths that they earn.
import ./journey { Journey }
import ./lines { Line }
import ./units { ticks_a_second }

pub data Tally {
  ms: Size,
  loaded: Size,
  delivered: Size,
  broken: Size,
  aboard: Size,
  tumbles: Size,
  snaps: Size,
}

pub fn tally_of(journey: Journey) -> Tally {
  // Jars delivered, broken and aboard always equal jars loaded.
  claim result.delivered + result.broken + result.aboard == result.loaded
  claim result.loaded == journey.train.cars.sum(car => Int(car.kind.jars))
  claim result.broken == journey.train.cars.sum(car => car.jars.broken)
  claim result.delivered == journey.train.cars.sum(car => car.jars.delivered)

  // The time and the upsets are the journey's own.
  claim result.ms == journey.ticks * 1_000 / ticks_a_second and result.snaps == journey.snaps
  claim result.tumbles == journey.train.cars.sum(car => car.tumbles)

  var loaded = 0, delivered = 0, broken = 0, aboard = 0
  for car in journey.train.cars {
    loaded += car.jars.loaded
    delivered += car.jars.delivered
    broken += car.jars.broken
    aboard += car.jars.aboard
  }

  tumbles = journey.train.cars.sum(car => car.tumbles)
  Tally { ms: journey.ms(), loaded, delivered, broken, aboard, tumbles, snaps: journey.snaps }
}

// The tablet counts only whole seconds.
pub fn Tally.seconds(self) -> Int { @ms / 1_000 }

pub table Wreath | title: Str {
  speed          | "Celeritas"
  care           | "Integritas"
  dignity        | "Dignitas"
}

pub fn Tally.earns(self, wreath: Wreath, line: Line) -> Bool {
  match wreath {
    :speed => @seconds() <= line.par_seconds
    :care => @broken <= line.par_broken
    :dignity => @tumbles == 0 and @snaps == 0
  }
}

pub fn Tally.wreaths(self, line: Line) -> List<Wreath> {
  spec is_quick = @ms < (line.par_seconds + 1) * 1_000
  spec is_careful = @broken <= line.par_broken
  spec is_dignified = @tumbles + @snaps == 0
  claim result.has(:speed) == is_quick and result.has(:care) == is_careful
  claim result.has(:dignity) == is_dignified
  claim result.size == [is_quick, is_careful, is_dignified].count(is_won => is_won)

  Wreath.all.filter(wreath => @earns(wreath, line))
}
