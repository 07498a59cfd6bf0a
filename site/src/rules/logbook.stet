// A journey, and all that's remembered of how it went.
import ./journey { Journey }
import ./levers { Levers }
import ./lines { Line }
import ./mishaps { Mishap, harms_of_tick, note }
import ./tape { Tape, TapeTick, longest_tape }
import ./units { ticks_a_second }

// No moment is more than this many ticks from a still, so sliding to one takes no time to speak of.
const still_spacing = 2 * ticks_a_second

pub type Logbook {
  pub readonly journey: Journey,
  // These are in the order that they began.
  pub readonly mishaps: List<Mishap> = [],
  // It stops when it's full, though the journey goes on.
  pub readonly tape: Tape = Tape(),
  // The journey as it was at the start, and at even steps along the tape.
  stills: List<Frozen<Journey>>,
}

pub fn Logbook.new(line: Line) -> Logbook {
  journey = Journey(line)
  Logbook { journey, stills: [Frozen.of(journey)] }
}

pub fn Logbook.tick(edit self, levers: Levers) {
  if @journey.is_over() { return }

  before = copy @journey.train
  @journey.tick(levers)
  for harm in harms_of_tick(before, @journey) { note(edit @mishaps, harm) }

  if @tape.length == longest_tape { return }
  @tape.add(levers)
  if @tape.length % still_spacing == 0 { @stills.push(Frozen.of(@journey)) }
}

// Whether the tape ends before the journey does.
pub fn Logbook.is_cut_short(self) -> Bool { @tape.length < @journey.ticks }

// The journey as it was when its clock read `tick`.
pub fn Logbook.journey_at(self, tick: TapeTick) -> Journey {
  require tick <= @tape.length

  var journey = @stills[tick / still_spacing].value
  @tape.play(edit journey, tick)
  journey
}
