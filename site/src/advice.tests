import ./rules/helpers { hold, yard }
import ./rules/journey { near_stop }
import ./rules/levers { Levers }
import ./rules/lines { Route, line_of }
import ./rules/units { centimeter, meter }

// Wagon II starts at 19.9 m.
fn bound_for(x: Int) -> Journey { yard([Station { name: "Ostia", x, wagon: 2 }]) }

test "the goal says where the wanted wagon is" {
  expect [100, 23, 22, 17, 16].map(x => advice_for(bound_for(x)).goal) == [
    "Ostia wants wagon II · 80 m", "Ostia wants wagon II · 3 m", "Wagon II is at Ostia",
    "Wagon II is at Ostia", "Wagon II is 4 m past Ostia",
  ]
}

test "the goal follows the porters' work" {
  var journey = bound_for(20)
  hold(edit journey, Levers {}, 100)
  expect advice_for(journey).goal == "Unloading wagon II at Ostia"
  hold(edit journey, Levers {}, 100)
  expect advice_for(journey).goal == "Every station is served"
}

test "the hints come in order on a hurried run" {
  var journey = bound_for(200), hints = List<Text>()
  while journey.distance_to(journey.stops[0].station) > -2 * platform_reach {
    hint = advice_for(journey).hint.first_bytes(5)
    if hints.last() != hint { hints.push(hint) }
    journey.tick(Levers { ahead: true })
  }

  expect hints == ["Hold ", "Keep ", "That'", "Brake", "Stop ", "Rever"]
}

test "a snapped chain is named by the wagon that it left behind" {
  var journey = Journey(line_of(:augusta))
  while journey.snaps == 0 and journey.ms() < 30_000 {
    journey.tick(
      if journey.ms() % 8_000 < 4_000 { Levers { astern: true } } else { Levers { ahead: true } }
    )
  }

  lost = journey.train.cars.find_where(car => not car.is_chained) else panic("nothing snapped")
  expect advice_for(journey).goal == "The chain to wagon {roman(lost)} has snapped"
}

type Offset = Int where -300 <= it <= 300
type Lost = List<(u8, u8)> where it.size <= 3

test "the orders name any joined wagon that's between its banners" (
  route: Route,
  stop: u8,
  short: Offset,
  lost: Lost,
) {
  line = line_of(route)
  station = line.stations[stop % line.stations.size]
  behind = lost.map(((wagon, gap)) => (station.wagon + 1 + wagon % 4, Int(gap) * 10 * centimeter))
  var journey = near_stop(Journey(line), stop % line.stations.size, short * centimeter, behind)
  expect advice_for(journey).goal == "Wagon {roman(station.wagon)} is at {station.name}"

  journey.tick(Levers {})
  expect advice_for(journey).goal == "Unloading wagon {roman(station.wagon)} at {station.name}"
}

fn near_tridentum(meters: Int, lost: [(Int, Int)]) -> Journey {
  near_stop(Journey(line_of(:augusta)), 0, meters * meter, lost)
}

test "the hint keeps to a snap that's nearer than the platform at hand" {
  expect advice_for(near_tridentum(30, [(10, 5 * meter)])) == Advice {
    goal: "Tridentum wants wagon VIII · 30 m",
    hint: "Reverse gently until the buffers touch.",
    news: "The chain to wagon X has snapped. It's about 5 m behind.",
    mood: :urgent,
  }
}

test "the news gives the gap of the snap nearest the engine, to the nearest meter" {
  (gap, meters) = each((-20, 0), (49, 0), (50, 1), (749, 7), (751, 8))
  journey = near_tridentum(100, [(4, gap * centimeter), (11, 30 * meter)])
  expect advice_for(journey).news == "Wagon IV is about {meters} m behind."
}

test "a snap stays announced while a wagon is unloaded, joined or lost, and after the last" {
  lost = each(2, 3)
  news = "The chain to wagon {roman(lost)} has snapped. It's about 9 m behind."
  var journey = near_stop(bound_for(100), 0, 0, [(lost, 9 * meter)])
  hold(edit journey, Levers {}, 100)
  expect advice_for(journey)
    == Advice { goal: "Unloading wagon II at Ostia", hint: "Hold it still.", news, mood: :good }
  hold(edit journey, Levers {}, 100)
  expect advice_for(journey).goal == "Every station is served" and advice_for(journey).news == news
}

test "a joined wagon at its platform comes before a lost one that's being unloaded" {
  stations: List<Station> = [
    Station { name: "Ostia", x: 100, wagon: 3 },
    Station { name: "Roma", x: 200, wagon: 2 },
  ]
  var journey = near_stop(yard(stations), 1, 0, [(3, 95 * meter)])
  hold(edit journey, Levers {}, 100)
  expect journey.stops.all(stop => stop.ticks_worked == 100)
  expect advice_for(journey).goal == "Unloading wagon II at Roma"
}

test "the hint doesn't wait for a lost wagon to roll" {
  var journey = near_stop(bound_for(200), 0, 40 * meter, [(3, 90 * meter)])
  while journey.train.cars[2].speed < 2 * meter { journey.tick(Levers { ahead: true }) }

  expect advice_for(journey).hint.starts_with("Keep an even pace")
}
