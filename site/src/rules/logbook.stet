// A journey, and all that's remembered of how it went.
import ./journey { Journey }
import ./levers { Levers }
import ./lines { Line }
import ./mishaps { Mishap, harms_of_tick, note }

pub type Logbook {
  pub readonly journey: Journey,
  // These are in the order that they began.
  pub readonly mishaps: List<Mishap> = [],
}

pub fn Logbook.new(line: Line) -> Logbook { Logbook { journey: Journey(line) } }

pub fn Logbook.tick(edit self, levers: Levers) {
  if @journey.is_over() { return }

  before = copy @journey.train
  @journey.tick(levers)
  for harm in harms_of_tick(before, @journey) { note(edit @mishaps, harm) }
}
