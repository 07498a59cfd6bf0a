// A journey, and all that's remembered of how it went.
import ./journey { Journey }
import ./levers { Levers }
import ./lines { Line }
import ./mishaps { Mishap, are_grouped, note_tick, snaps_in, total }
import ./tape { Tape, longest_tape }
import ./units { counter_limit, ticks_a_second }

part proofs/logbook

// No moment is more than this many ticks from a still, so sliding to one takes no time to speak of.
const still_spacing = 2 * ticks_a_second

pub type Logbook {
  pub readonly journey: Journey,
  // These are in the order that they began.
  pub readonly mishaps: List<Mishap> = [],
  // It stops when it's full, though the journey goes on.
  pub readonly tape: Tape = Tape(),
  // The journey as it was at the start, and at even steps along the tape.
  stills: List<Frozen<Journey>>,
  // The journey as it really was at every tick of the tape. Only the proofs have this.
  pub readonly history: ProofOnly<List<Journey>>,
}
  // The mishaps add up to the journey's losses.
  claim every i, car in @journey.train.cars {
    total(@mishaps, i, :jar) == car.jars.broken and total(@mishaps, i, :senator) == car.tumbles
  }
  claim min(snaps_in(@mishaps), counter_limit) == @journey.snaps
  claim are_grouped(@mishaps, @journey.ticks)
  // The tape and the stills are true to the history, which ends with the journey as it is now.
  claim @history.size == @tape.length + 1 and follows(@history, @tape)
  claim every tick, moment in @history { moment.ticks == tick }
  claim @tape.length == min(@journey.ticks, longest_tape)
  claim if @journey.ticks <= longest_tape { identical(@history[@tape.length], @journey) }
  claim @stills.size == @tape.length / still_spacing + 1
  claim every i, still in @stills { identical(still.value, @history[i * still_spacing]) }

// Whether each of these moments leads to the next by the tape's levers.
spec fn follows(history: [Journey], tape: Tape) -> Bool {
  every tick in 1..history.size {
    identical(history[tick], ticked(history[tick - 1], tape.levers_at(tick - 1)))
  }
}

fn ticked(journey: Journey, levers: Levers) -> Journey {
  var next = journey
  next.tick(levers)
  next
}

pub fn Logbook.new(line: Line) -> Logbook {
  claim identical(result.journey, Journey(line)) and identical(result.history[0], result.journey)

  journey = Journey(line)
  Logbook { journey, stills: [Frozen.of(journey)], history: proof_only([journey]) }
}

pub fn Logbook.tick(edit self, levers: Levers) {
  // Keeping the book makes no difference to the journey, and what's in it is never rewritten.
  claim identical(@journey, ticked(old @journey, levers))
  claim every tick, moment in old @history { identical(@history[tick], moment) }

  if @journey.is_over() { return }

  before = copy @journey.train
  @journey.tick(levers)
  note_tick(edit @mishaps, before, @journey)

  if @tape.length == longest_tape { return }
  @tape.add(levers)
  @history = proof_only(@history + [@journey])
  if @tape.length % still_spacing == 0 { @stills.push(Frozen.of(@journey)) }
}

// The journey that this tape drives, as far as the tape's end or its own.
pub fn Logbook.of_tape(line: Line, tape: Tape) -> Logbook {
  // It has every moment of the journey that the tape was taken from, and no more.
  claim every first: Logbook {
    if identical(first.history[0], Journey(line)) and identical(first.tape, tape) {
      identical(result.history, first.history)
    }
  } by {
    same_tape_same_history(first, result)
  }

  var log = Logbook(line)
  for tick in 0..tape.length {
    invariant identical(log.history[0], Journey(line)) and follows(log.history, tape)
    invariant log.journey.ticks == tick or (log.journey.ticks < tick and log.journey.is_over())

    log.tick(tape.levers_at(tick))
  }

  log
}

// Whether the tape ends before the journey does.
pub fn Logbook.is_cut_short(self) -> Bool { @tape.length < @journey.ticks }

// A logbook, and one moment of its journey.
pub type Playback { pub readonly log: Frozen<Logbook>, pub readonly journey: Journey }
  // However that moment was reached, it's exactly the journey that was driven.
  claim @journey.ticks <= @log.tape.length and identical(@journey, @log.history[@journey.ticks])

pub fn Playback.new(log: Logbook) -> Playback {
  claim identical(result.log.value, log) and result.journey.ticks == 0

  Playback { log: Frozen.of(log), journey: log.stills[0].value }
}

// Goes to the moment when the clock read `wanted`, or to the nearer end of the tape.
pub fn Playback.go_to(edit self, wanted: Int) {
  claim identical(@log, old @log) and @journey.ticks == wanted.clamp(0, @log.tape.length)

  tick = wanted.clamp(0, @log.tape.length)
  still = @log.stills[tick / still_spacing]
  if not (still.ticks <= @journey.ticks <= tick) { @journey = still.value }
  for past in @journey.ticks..tick {
    invariant identical(@journey, @log.history[past])

    @journey.tick(@log.tape.levers_at(past))
  }
}

// The levers that were held in the tick that led to this moment.
pub fn Playback.levers(self) -> Levers { @log.tape.levers_at(@journey.ticks - 1) }
