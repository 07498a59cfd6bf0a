// The figures that are carved on the tablet, and the wreaths that they earn.
import ./journey { Journey }
import ./lines { Line }

pub data Tally {
  ms: Size,
  loaded: Size,
  delivered: Size,
  broken: Size,
  aboard: Size,
  tumbles: Size,
  snaps: Size,
}

pub fn tally_of(journey: Journey) -> Tally {
  // Jars delivered, broken and aboard always equal jars loaded.
  claim result.delivered + result.broken + result.aboard == result.loaded
  claim result.loaded == journey.train.cars.sum(car => Int(car.kind.jars))
  claim result.broken == journey.train.cars.sum(car => car.jars.broken)
  claim result.delivered == journey.train.cars.sum(car => car.jars.delivered)

  var loaded = 0, delivered = 0, broken = 0, aboard = 0
  for car in journey.train.cars {
    loaded += car.jars.loaded
    delivered += car.jars.delivered
    broken += car.jars.broken
    aboard += car.jars.aboard
  }

  tumbles = journey.train.cars.sum(car => car.tumbles)
  Tally { ms: journey.ms(), loaded, delivered, broken, aboard, tumbles, snaps: journey.snaps }
}

// The tablet counts only whole seconds.
pub fn Tally.seconds(self) -> Int { @ms / 1_000 }

pub table Wreath | title: Str {
  speed          | "Celeritas"
  care           | "Integritas"
  dignity        | "Dignitas"
}

pub fn Tally.earns(self, wreath: Wreath, line: Line) -> Bool {
  match wreath {
    :speed => @seconds() <= line.par_seconds
    :care => @broken <= line.par_broken
    :dignity => @tumbles == 0 and @snaps == 0
  }
}

pub fn Tally.wreaths(self, line: Line) -> List<Wreath> {
  Wreath.all.filter(wreath => @earns(wreath, line))
}
