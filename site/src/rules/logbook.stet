// A journey, and all that's remembered of how it went.
import ./journey { Journey }
import ./levers { Levers }
import ./lines { Line }
import ./mishaps { Mishap, harms_of_tick, note }
import ./tape { Tape, longest_tape }
import ./units { ticks_a_second }

// No moment is more than this many ticks from a still, so sliding to one takes no time to speak of.
const still_spacing = 2 * ticks_a_second

pub type Logbook {
  pub readonly journey: Journey,
  // These are in the order that they began.
  pub readonly mishaps: List<Mishap> = [],
  // It stops when it's full, though the journey goes on.
  pub readonly tape: Tape = Tape(),
  // The journey as it was at the start, and at even steps along the tape.
  stills: List<Frozen<Journey>>,
}

pub fn Logbook.new(line: Line) -> Logbook {
  journey = Journey(line)
  Logbook { journey, stills: [Frozen.of(journey)] }
}

pub fn Logbook.tick(edit self, levers: Levers) {
  if @journey.is_over() { return }

  before = copy @journey.train
  @journey.tick(levers)
  for harm in harms_of_tick(before, @journey) { note(edit @mishaps, harm) }

  if @tape.length == longest_tape { return }
  @tape.add(levers)
  if @tape.length % still_spacing == 0 { @stills.push(Frozen.of(@journey)) }
}

// The journey that this tape drives, as far as the tape's end or its own.
pub fn Logbook.of_tape(line: Line, tape: Tape) -> Logbook {
  var log = Logbook(line)
  for tick in 0..tape.length { log.tick(tape.levers_at(tick)) }

  log
}

// Whether the tape ends before the journey does.
pub fn Logbook.is_cut_short(self) -> Bool { @tape.length < @journey.ticks }

// A logbook, and one moment of its journey.
pub type Playback { pub readonly log: Frozen<Logbook>, pub readonly journey: Journey }

pub fn Playback.new(log: Logbook) -> Playback {
  Playback { log: Frozen.of(log), journey: log.stills[0].value }
}

// Goes to the moment when the clock read `wanted`, or to the nearer end of the tape.
pub fn Playback.go_to(edit self, wanted: Int) {
  tick = wanted.clamp(0, @log.tape.length)
  still = @log.stills[tick / still_spacing]
  if not (still.ticks <= @journey.ticks <= tick) { @journey = still.value }
  for past in @journey.ticks..tick { @journey.tick(@log.tape.levers_at(past)) }
}

// The levers that were held in the tick that led to this moment.
pub fn Playback.levers(self) -> Levers { @log.tape.levers_at(@journey.ticks - 1) }
