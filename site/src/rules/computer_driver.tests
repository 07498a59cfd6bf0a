import ./helpers { hold }
import ./lines { Route, line_of }
import ./tally { Wreath, tally_of }
import ./units { meter }

test "careful driving wins all three wreaths on every line" {
  set_time_limit(120s)
  line = line_of(each(Route.all))
  var journey = Journey(line)
  while not journey.is_over() and journey.ms() < 300_000 { drive(edit journey) }

  expect journey.is_over()
  expect tally_of(journey).wreaths(line) == Wreath.all
}

test "full steam and then full brake costs the wreath for care on every line" {
  set_time_limit(120s)
  line = line_of(each(Route.all))
  var journey = Journey(line)
  for station in line.stations {
    while journey.distance_to(station) > 30 * meter and journey.ms() < 300_000 {
      journey.tick(Levers { ahead: true })
    }

    hold(edit journey, Levers { brake: true }, 1_600)
  }

  expect not tally_of(journey).earns(:care, line)
}
