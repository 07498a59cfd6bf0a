import ./rules/helpers { hold, yard }
import ./rules/journey { near_stop }
import ./rules/levers { Levers }
import ./rules/lines { Route, line_of }
import ./rules/units { centimeter, meter }

// Wagon II starts at 19.9 m.
fn bound_for(x: Int) -> Journey { yard([Station { name: "Ostia", x, wagon: 2 }]) }

test "the goal says where the wanted wagon is" {
  expect [100, 23, 22, 17, 16].map(x => advice_for(bound_for(x)).goal) == [
    "Ostia wants wagon II · 80 m", "Ostia wants wagon II · 3 m", "Wagon II is at Ostia",
    "Wagon II is at Ostia", "Wagon II is 4 m past Ostia",
  ]
}

test "the goal follows the porters' work" {
  var journey = bound_for(20)
  hold(edit journey, Levers {}, 100)
  expect advice_for(journey).goal == "Unloading wagon II at Ostia"
  hold(edit journey, Levers {}, 100)
  expect advice_for(journey).goal == "Every station is served"
}

test "the hints come in order on a hurried run" {
  var journey = bound_for(200), hints = List<Text>()
  while journey.distance_to(journey.stops[0].station) > -2 * platform_reach {
    hint = advice_for(journey).hint.first_bytes(5)
    if hints.last() != hint { hints.push(hint) }
    journey.tick(Levers { ahead: true })
  }

  expect hints == ["Hold ", "Keep ", "That'", "Brake", "Stop ", "Rever"]
}

test "a snapped chain is named by the wagon that it left behind" {
  var journey = Journey(line_of(:augusta))
  while journey.snaps == 0 and journey.ms() < 30_000 {
    journey.tick(
      if journey.ms() % 8_000 < 4_000 { Levers { astern: true } } else { Levers { ahead: true } }
    )
  }

  lost = journey.train.cars.find_where(car => not car.is_chained) else panic("nothing snapped")
  expect advice_for(journey).goal == "The chain to wagon {roman(lost)} has snapped"
}

type Offset = Int where -300 <= it <= 300
type Lost = List<(u8, u8)> where it.size <= 3

test "the orders name any joined wagon that's between its banners" (
  route: Route,
  stop: u8,
  short: Offset,
  lost: Lost,
) {
  line = line_of(route)
  station = line.stations[stop % line.stations.size]
  behind = lost.map(((wagon, gap)) => (station.wagon + 1 + wagon % 4, Int(gap) * 10 * centimeter))
  var journey = near_stop(Journey(line), stop % line.stations.size, short * centimeter, behind)
  expect advice_for(journey).goal == "Wagon {roman(station.wagon)} is at {station.name}"

  journey.tick(Levers {})
  expect advice_for(journey).goal == "Unloading wagon {roman(station.wagon)} at {station.name}"
}
