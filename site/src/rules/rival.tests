import ./lines { Route, line_of }

test "the computer's ghost drives each line just as he does, and stays where he finished" {
  set_time_limit(120s)
  line = line_of(each(Route.all))
  var ghost = Ghost(Rival.of_old_hand(line), line), journey = Journey(line)
  while not journey.is_over() {
    old_hand.drive(edit journey)
    ghost.keep_up(journey.ticks)
    expect ghost.journey.train.cars == journey.train.cars
  }

  ghost.keep_up(journey.ticks + 1_000_000)
  expect ghost.journey.train.cars == journey.train.cars and ghost.journey.ticks == journey.ticks
}
