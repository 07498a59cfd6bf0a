import ./helpers { hold, yard }
import ./lines { Route, line_of }
import ./porters { platform_reach }
import ./train { arranged }
import ./units { counter_limit, ticks_a_second }

fn delivered(journey: Journey) -> List<Int> { journey.train.cars.map(car => car.jars.delivered) }

test "the wanted wagon is unloaded after a second at the platform, and no other is" {
  var journey = yard([Station { name: "A", x: 22, wagon: 2 }])
  hold(edit journey, Levers {}, 199)
  expect delivered(journey) == [0, 0, 0, 0] and not journey.is_over()
  hold(edit journey, Levers {}, 50)
  expect delivered(journey) == [0, 0, 12, 0] and journey.is_over() and journey.ms() == 1_000
}

test "a wagon that's just short of the platform, or just past it, isn't unloaded" {
  var journey = yard([Station { name: "A", x: each(16, 23), wagon: 2 }])
  hold(edit journey, Levers {}, 600)
  expect delivered(journey) == [0, 0, 0, 0]
}

test "a wagon that rolls through a station isn't unloaded" {
  station = Station { name: "A", x: 40, wagon: 1 }
  var journey = yard([station])
  hold(edit journey, Levers { ahead: true }, 1_600)
  expect journey.distance_to(station) < -platform_reach
  expect delivered(journey) == [0, 0, 0, 0] and journey.stops[0].ticks_worked == 0
}

test "stations can be served in any order, and the journey goes on until all have been" {
  var journey =
    yard([Station { name: "Far", x: 90, wagon: 2 }, Station { name: "Near", x: 25, wagon: 1 }])
  hold(edit journey, Levers {}, 300)
  expect delivered(journey) == [0, 12, 0, 0] and not journey.is_over()
  expect journey.next_stop()?.station.name == "Far"
}

test "each chain that snaps is counted once" {
  var journey = Journey(line_of(:augusta)), parted = 0
  for second in 0..24 {
    levers = if second % 8 < 4 { Levers { astern: true } } else { Levers { ahead: true } }
    for _ in 0..ticks_a_second {
      was_chained = journey.train.cars.map(car => car.is_chained)
      journey.tick(levers)
      parted += journey.train.cars.count(car => was_chained[car.number] and not car.is_chained)
    }
  }

  expect journey.snaps == parted and parted > 0
}

test "every line has room for its train at each platform, which is level" {
  line = line_of(each(Route.all))
  expect line.track.knots == line.track.knots.sorted_by(knot => knot.x)
  for station in line.stations {
    expect station.x + 6 * (station.wagon + 3) < line.track.length()
    expect line.track.height(F64(station.x - 6)) == line.track.height(F64(station.x + 6))
    expect line.stations.count(other => other.wagon == station.wagon) == 1
  }
}

test "a journey whose clock has run out can still be finished" {
  var journey = yard([Station { name: "A", x: 22, wagon: 2 }])
  journey.ticks = counter_limit - 1
  hold(edit journey, Levers {}, 200)
  expect journey.is_over() and journey.ticks == counter_limit
}

// The journey with this stop's wagon `short` of its platform. `lost` is as for `arranged`.
pub fn near_stop(journey: Journey, stop: Int, short: Int, lost: [(Int, Int)]) -> Journey {
  station = journey.stops[stop].station
  Journey {
    ..journey,
    train: arranged(journey.train, station.wagon, station.x * meter - short, lost),
  }
}

pub fn with_train(journey: Journey, train: Train) -> Journey { Journey { ..journey, train } }

// The journey with these times at its stations, and its clock at `ticks`.
pub fn served_at(journey: Journey, times: [Counter?], ticks: Counter) -> Journey {
  stops = List.filled_by(times.size, i => Stop { ..journey.stops[i], served_at: times[i] })
  Journey { ..journey, stops, ticks }
}
