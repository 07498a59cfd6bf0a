import ./helpers { hasty, logged, smooth, wild, yard }
import ./journey { with_train }
import ./levers { Levers }
import ./lines { Route, Station }
import ./train { spaced }
import ./units { centimeter, meter }

fn losses(mishap: Mishap, loss: Loss) -> List<(Int, Int)> {
  List
    .filled_by(13, wagon => (Int(wagon), Int(mishap.count(wagon, loss))))
    .filter(((_, count)) => count > 0)
}

test "a hasty journey has one run-in, and a smooth one breaks a jar" {
  [mishap] = logged(:appia, hasty).mishaps else panic("there should be one")
  expect mishap.first().cause == :run_in and mishap.first().tick * 5 == 13_635
  expect losses(mishap, :jar) == [(4, 2), (5, 3)] and losses(mishap, :senator) == [(3, 1)]
  expect logged(:appia, smooth).mishaps.map(other => other.harms.size) == [1]
}

test "ramming the buffer stop and steaming off makes two run-ins and a snatch" {
  mishaps = logged(:augusta, wild).mishaps
  expect mishaps.map(mishap => (mishap.first().cause, mishap.first().tick / 200))
    == [(:run_in, 2), (:run_in, 5), (:snatch, 8)]
  expect mishaps.map(mishap => losses(mishap, :jar)) == [
    [(9, 1), (10, 1), (11, 1), (12, 1)],
    [(3, 6), (5, 12), (6, 12), (8, 7), (9, 7), (10, 7), (11, 7), (12, 7)],
    [(3, 2), (8, 3), (9, 3), (10, 1)],
  ]
  expect mishaps.map(mishap => losses(mishap, :senator)) == [[], [(7, 1)], [(7, 1)]]
  expect mishaps.map(mishap => losses(mishap, :chain)) == [[], [], [(10, 1)]]
  expect mishaps[1].first().wagon == 12
}

// One tick of the yard's train, whose three wagons have these gaps ahead of them, in centimeters,
// and these speeds, in meters a second.
fn tick_from(gaps: [Int], speeds: [Int]) -> (Train, Journey) {
  start = yard([Station { name: "A", x: 200, wagon: 1 }])
  before =
    spaced(start.train, gaps.map(gap => gap * centimeter), speeds.map(speed => speed * meter))
  var after = with_train(start, before)
  after.tick(Levers {})
  (before, after)
}

test "the greater force at a wagon's couplings gives the cause, and a tie is a run-in" {
  // A chain is taut beyond 75 cm, and buffers touch below 0.
  for (ahead, behind, expected) in [
    (85, 40, Cause.snatch), (40, 85, :snatch), (-10, 40, :run_in), (40, -10, :run_in),
    (85, -9, :snatch), (85, -11, :run_in), (-9, 85, :snatch), (-11, 85, :run_in),
    (85, -10, :run_in), (-10, 85, :run_in), (85, 85, :run_in), (85, 86, :snatch),
  ] {
    (before, after) = tick_from([40, ahead, behind], [0, 0, 0])
    expect (ahead, behind, cause_of_jolt(before, after, 2)) == (ahead, behind, expected)
  }
}

test "a crash's blow is a run-in however hard a chain pulls, but the snap is still a snatch" {
  (before, after) = tick_from([40, 175, -29], [0, 0, 6])
  expect before.coupling(2).tension() > -before.coupling(3).tension()
  harms = harms_of_tick(before, after).filter(harm => harm.wagon == 2)
  expect harms.any(harm => harm.loss == :jar) and harms.any(harm => harm.loss == :chain)
  expect harms.all(harm => (harm.cause == :snatch) == (harm.loss == :chain))
}

test "of wagons that are harmed at once, the one nearest the engine gives the place" {
  (before, after) = tick_from([40, -29, 40], [0, 8, 8])
  var mishaps = List<Mishap>()
  for harm in harms_of_tick(before, after) { note(edit mishaps, harm) }

  [mishap] = mishaps else panic("there should be one")
  expect mishap.count(1, :jar) > 0 and mishap.count(2, :jar) > 0
  expect mishap.first().wagon == 1 and mishap.first().at == after.train.cars[1].at
}

test "harms of one cause stay together while each is at most 2 s after the last of that cause" {
  var mishaps = List<Mishap>()
  for (cause, tick) in [
    (Cause.run_in, 100), (:snatch, 300), (:run_in, 500), (:snatch, 701), (:run_in, 900),
    (:snatch, 1_101), (:run_in, 1_301),
  ] {
    note(edit mishaps, Harm { loss: :jar, cause, wagon: 1, tick: Counter(tick), at: 0 })
  }

  expect mishaps.map(mishap => mishap.harms.map(harm => Int(harm.tick)))
    == [[100, 500, 900], [300], [701, 1_101], [1_301]]
}

type Seconds = Int where 1 <= it <= 6
type Moves = List<(Levers, Seconds)> where it.size <= 8

test "the mishaps of any driving add up to its losses" (route: Route, moves: Moves) {
  log = logged(route, wild + moves.map(((levers, seconds)) => (levers, seconds * 1_000)))
  for car in log.journey.train.cars {
    expect log.mishaps.sum(mishap => mishap.count(car.number, :jar)) == car.jars.broken
    expect log.mishaps.sum(mishap => mishap.count(car.number, :senator)) == car.tumbles
  }

  harms = log.mishaps.flat_map(mishap => mishap.harms)
  expect harms.count(harm => harm.loss == :chain) == log.journey.snaps
}
