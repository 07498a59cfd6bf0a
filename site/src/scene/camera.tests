import ../rules/computer_driver
import ../rules/helpers { logged, wild }
import ../rules/journey { near_stop }
import ../rules/lines { Route, line_of }
import ../rules/units { meter }

fn shows(camera: Camera, at: Int) -> Bool {
  camera.left() + 2.0 < in_meters(at) < camera.right() - 2.0
}

test "a wide window shows the whole train" {
  journey = Journey(line_of(each(Route.all)))
  camera = Camera.on(journey, 1_280.0, 800.0)
  expect journey.train.cars.all(car => shows(camera, car.at))
}

test "a phone shows the engine at the start, and the wanted wagon at its platform" {
  var journey = Journey(line_of(:augusta))
  expect shows(Camera.on(journey, 390.0, 800.0), journey.train.cars[0].at)

  while journey.stops[0].ticks_worked == 0 { computer_driver.drive(edit journey) }

  expect shows(Camera.on(journey, 390.0, 800.0), journey.train.cars[8].at)
}

test "a phone shows the wagon at any platform, with earlier ones skipped or the tail lost" {
  line = line_of(each(Route.all))
  for stop, station in line.stations {
    for gap in [0, meter, 75 * meter] {
      lost: List<(Int, Int)> = if gap > 0 { [(station.wagon + 1, gap)] } else { [] }
      journey = near_stop(Journey(line), stop, 3 * meter, lost)
      expect shows(Camera.on(journey, 390.0, 800.0), journey.train.cars[station.wagon].at)
    }
  }
}

test "a phone keeps to a snapped chain that's nearer than the platform at hand" {
  journey = near_stop(Journey(line_of(:augusta)), 0, 30 * meter, [(10, 5 * meter)])
  (camera, cars) = (Camera.on(journey, 390.0, 800.0), journey.train.cars)

  // Its two ends hang 1.95 m from the wagons' middles.
  expect camera.left() < in_meters(cars[10].at) + 1.95 and shows(camera, cars[9].at)
}

test "any wagon can be shown, with room for the camera to lag at top speed" {
  journey = logged(:augusta, wild).journey
  (width, height) = each((390.0, 800.0), (800.0, 390.0), (1_280.0, 800.0))
  for car in journey.train.cars {
    camera = Camera.on(journey, width, height).showing(journey.line.track, in_meters(car.at))
    expect shows(camera, car.at - 8 * meter) and shows(camera, car.at + 8 * meter)
  }
}
