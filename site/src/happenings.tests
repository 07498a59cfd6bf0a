import ./rules/computer_driver
import ./rules/helpers { brake, logged, rough, wrecked, yard }
import ./rules/levers { Levers }
import ./rules/lines { Station, line_of }

fn watch(edit journey: Journey, levers: Levers, frames: Int) -> List<Happening> {
  var seen = List<Happening>()
  for _ in 0..frames {
    before = copy journey
    for _ in 0..4 { journey.tick(levers) }
    seen += between(before, journey)
  }

  seen
}

test "a start snatches each chain in turn" {
  var journey = yard([Station { name: "A", x: 200, wagon: 1 }])
  snatched = watch(edit journey, Levers { ahead: true }, 150).filter_map(happening => {
    if happening is :snatch(car, _) { some(car) } else { none }
  })

  expect snatched[..2] == [1, 2] and snatched.has(3)
}

test "a delivery is seen once, and nothing else happens to a train that stands" {
  var journey = yard([Station { name: "A", x: 20, wagon: 2 }])
  expect watch(edit journey, Levers {}, 100) == [:delivery(2, 12)]
}

fn handovers(seen: [Happening]) -> List<Happening> {
  seen.filter(happening => happening is (:delivery(_, _) | :fetch(_, _)))
}

test "each spare wagon's jars are seen apart, and the station has one delivery to cheer" {
  var narnia = logged(:flaminia, rough[..2].list()).journey
  expect handovers(watch(edit narnia, brake, 600))
    == [:fetch(2, 3), :fetch(4, 3), :fetch(5, 2), :delivery(6, 3), :fetch(7, 1)]

  var tridentum = logged(:augusta, wrecked[..3].list()).journey
  expect handovers(watch(edit tridentum, brake, 600))
    == [:fetch(1, 8), :fetch(3, 4), :delivery(8, 0)]
}

test "a spare wagon that gives twice shows just what it gives each time" {
  // Wagon II has given Narnia 3 of its 9. Spoletium wants III, which has 6.
  var journey = logged(:flaminia, rough).journey, seen = List<Happening>()
  while not journey.stops[1].is_served() and journey.ms() < 300_000 {
    before = copy journey
    computer_driver.drive(edit journey)
    seen += handovers(between(before, journey))
  }

  expect seen == [:fetch(2, 6), :delivery(3, 6)] and journey.train.cars[2].jars.delivered == 9
}

test "every broken jar and every tumble is shown at its own wagon" {
  var journey = Journey(line_of(:latina))
  var broken = List.filled(8, 0), tumbles = List.filled(8, 0)
  for happening in watch(edit journey, Levers { ahead: true }, 3_000) {
    if happening is :breakage(car, jars) { broken[car] += jars }
    if happening is :tumble(car) { tumbles[car] += 1 }
  }

  expect broken == journey.train.cars.map(car => car.jars.broken) and broken.sum() > 0
  expect tumbles == journey.train.cars.map(car => car.tumbles) and tumbles[5] > 0
}

test "a snap is shown once at its own chain, and so is hooking it on again" {
  var journey = Journey(line_of(:augusta)), seen = List<Happening>()
  for turn, seconds in [4, 4, 4, 4, 20] {
    seen += watch(
      edit journey,
      Levers { astern: turn % 2 == 0, ahead: turn % 2 == 1 },
      seconds * 50,
    )
  }

  expect seen.filter(happening => happening is (:snap(_) | :rehook(_))) == [:snap(4), :rehook(4)]
}
