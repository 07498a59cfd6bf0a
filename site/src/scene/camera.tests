import ../rules/lines { Route, line_of }
import ../rules/old_hand

fn shows(camera: Camera, at: Int) -> Bool {
  camera.left() + 2.0 < in_meters(at) < camera.right() - 2.0
}

test "a wide window shows the whole train" {
  journey = Journey(line_of(each(Route.all)))
  camera = Camera.on(journey, 1_280.0, 800.0)
  expect journey.train.cars.all(car => shows(camera, car.at))
}

test "a phone shows the engine at the start, and the wanted wagon at its platform" {
  var journey = Journey(line_of(:augusta))
  expect shows(Camera.on(journey, 390.0, 800.0), journey.train.cars[0].at)

  while journey.stops[0].ticks_worked == 0 { old_hand.drive(edit journey) }

  expect shows(Camera.on(journey, 390.0, 800.0), journey.train.cars[8].at)
}
