import ./helpers { brake, hasty, logged, reverse_gear, smooth, steam }
import ./levers { Levers }
import ./lines { Route, line_of }

test "the computer's ghost drives each line just as he does, and stays where he finished" {
  set_time_limit(120s)
  line = line_of(each(Route.all))
  var ghost = Rival.of_computer(line).playback, journey = Journey(line)
  while not journey.is_over() {
    computer_driver.drive(edit journey)
    ghost.go_to(journey.ticks)
    expect ghost.journey.train.cars == journey.train.cars
  }

  ghost.go_to(journey.ticks + 1_000_000)
  expect ghost.journey.train.cars == journey.train.cars and ghost.journey.ticks == journey.ticks
}

test "a best journey is a rival only if it finishes its own line, with the record's figures" {
  (line, tape) = (line_of(:appia), logged(:appia, smooth).tape)
  record = Best { wreaths: 3, broken: 1, seconds: 50 }
  expect Rival.of_best(line, tape, record)?.driver == :player
  for other in [
    Best { ..record, wreaths: 2 },
    Best { ..record, broken: 0 },
    Best { ..record, seconds: 51 },
  ] {
    expect Rival.of_best(line, tape, other) is none
  }

  // These two are a tenth of a second short, and a tick too long.
  short = logged(:appia, smooth[..5] + [(brake, 11_605)]).tape
  var long = tape
  long.add(brake)
  for other in [short, long, logged(:appia, hasty).tape, Tape()] {
    expect Rival.of_best(line, other, record) is none
  }

  expect Rival.of_best(line_of(:latina), tape, record) is none
}

test "a record may have the breakage that its journey had before jars were fetched, but no other" {
  // This serves Aricia, rams the far buffer stop, and backs up to Bovillae.
  script = [
    (steam, 20_500),
    (brake, 15_000),
    (steam, 10_000),
    (reverse_gear, 14_750),
    (brake, 8_500),
  ]
  log = logged(:appia, script.list())
  accepted = [35, 36, 37, 39, 40, 41].filter(broken => {
    Rival.of_best(log.journey.line, log.tape, Best { wreaths: 1, broken, seconds: 68 }) is not none
  })

  expect tally_of(log.journey).broken == 36 and accepted == [36, 40]
}

test "a best journey of just 20 minutes is still a rival" {
  set_time_limit(120s)
  log = logged(:appia, [(Levers {}, 1_150_300)] + hasty)
  expect log.journey.is_over() and not log.is_cut_short()
  record = Best.of(tally_of(log.journey), log.journey.line)
  expect record.seconds == 1_200 and Rival.of_best(log.journey.line, log.tape, record) is not none
}
