import ./helpers { brake, hasty, logged, steam }
import ./lines { Route, line_of }

fn expect_same(one: Journey, other: Journey) {
  expect one.train.cars == other.train.cars and one.stops == other.stops
  expect (one.pressure, one.ticks, one.snaps) == (other.pressure, other.ticks, other.snaps)
}

fn at(log: Logbook, tick: Int) -> Journey {
  var playback = Playback(log)
  playback.go_to(tick)
  playback.journey
}

type Ticks = Int where 1 <= it <= 500
type Moves = List<(Levers, Ticks)> where it.size <= 8

test "any driving is played back as it was, from any moment" (route: Route, moves: Moves) {
  var log = Logbook(line_of(route)), plain = Journey(line_of(route))
  var moments: List<Journey> = [plain]
  for (levers, ticks) in moves {
    for _ in 0..ticks {
      log.tick(levers)
      plain.tick(levers)
      expect log.tape.levers_at(plain.ticks - 1) == levers
      if plain.ticks % 400 is (0 | 1 | 137 | 399) { moments.push(plain) }
    }
  }

  expect_same(log.journey, plain)
  var playback = Playback(log)
  for moment in moments + [plain] + moments.reversed() + [plain] {
    playback.go_to(moment.ticks)
    expect_same(playback.journey, moment)
  }
}

test "the tape ends with the last delivery" {
  log = logged(:appia, hasty + [(steam, 1_000)])
  expect log.tape.length * 5 == 49_700 and not log.is_cut_short()
  expect at(log, log.tape.length).is_over()
  expect not at(log, log.tape.length - 1).is_over()
}

test "the tape holds just 20 minutes, but later mishaps are still noted" {
  set_time_limit(2m)
  var log = logged(:appia, [(brake, 1_200_000)])
  expect log.tape.length == 240_000 and not log.is_cut_short()
  last = copy log.journey

  log.tick(steam)
  expect log.tape.length == 240_000 and log.is_cut_short()
  for _ in 0..8_000 { log.tick(steam) }
  expect log.mishaps.size > 0
  expect_same(at(log, 240_000), last)
}
