import ../rules/journey { near_stop }
import ../rules/lines { Route, line_of }
import ./camera { rail_level }
import ./helpers { camera_for }

fn showing(journey: Journey, counts: [(Int, Int)]) -> Effects {
  var effects = Effects()
  for (wagon, jars) in counts { effects.show(journey, :fetch(wagon, jars)) }

  effects
}

test "each count is over its own wagon, and under the station's name for as long as it lasts" {
  journey = near_stop(Journey(line_of(:appia)), 1, 0, [])
  var effects = showing(journey, [(5, 11), (4, 1), (3, 0)])
  effects.advance(journey, journey, each(0.0, 1.59))
  plates = plates_of(effects, journey, Camera.on(journey, 1_280.0, 800.0))
  expect plates.map(plate => (plate.words, plate.x))
    == [("Ave!", 360.0), ("+1 jar", 355.0), ("+11 jars", 350.0)]

  // A full load stands 3.8 m above the rails, and the name's stone begins at 7.2 m.
  for plate in plates {
    expect 3.8 + half_height < rail_y(journey.line.track, 350.0) - plate.y < 7.2 - half_height
  }
}

type Shift = Int where -80 <= it <= 80
type Wagon = Int where 1 <= it <= 12
type Givers = List<Wagon> where it.size <= 8

test "wherever a phone's camera is, every count is in view, in order and clear of the next" (
  givers: Givers,
  shift: Shift,
) {
  journey = near_stop(Journey(line_of(:augusta)), 2, 0, [])
  camera = Camera { ..Camera.on(journey, 390.0, 800.0), x: 735.0 + F64(shift) }
  plates = plates_of(showing(journey, givers.map(wagon => (wagon, 1))), journey, camera)
  expect plates.map(plate => plate.wagon) == Set.of(givers).keys().sorted()
  for i, plate in plates {
    expect camera.left() + half_width < plate.x < camera.right() - half_width
    expect i == 0 or plate.x + 2.0 * half_width < plates[i - 1].x
    expect (plate.x + plate.off_by).is_near(in_meters(journey.train.cars[plate.wagon].at), 0.001)
  }
}

test "a greeting doesn't wait at the window's edge, as a count does" {
  journey = near_stop(Journey(line_of(:augusta)), 2, 0, [])
  camera = Camera { ..Camera.on(journey, 390.0, 800.0), x: 770.0 }
  plates = plates_of(showing(journey, [(12, 0), (11, 12)]), journey, camera)
  expect plates.map(plate => (plate.words, plate.x, plate.off_by)) == [("+12 jars", 752.75, -37.75)]
}

test "on a phone, any wagon's count at any station is over it, and clear of the split" {
  line = line_of(each(Route.all))
  (width, height, notices_end) = each((390.0, 800.0, 230.0), (800.0, 390.0, 110.0))
  for stop, station in line.stations {
    journey = near_stop(Journey(line), stop, 0, [])
    for wagon in 1..=line.wagons.size {
      var effects = showing(journey, [(wagon, 1)])
      effects.advance(journey, journey, 1.59)
      camera = camera_for(effects, journey, width, height)
      [plate] = plates_of(effects, journey, camera) else panic("there should be one count")
      top = height * rail_level + (plate.y - half_height - camera.y) * camera.scale
      expect plate.off_by == 0.0 and top > notices_end
    }
  }
}

test "of counts that are too far apart for a phone, the camera keeps to the largest" {
  journey = near_stop(Journey(line_of(:augusta)), 2, 0, [])
  (first, last) = each((2, 10), (10, 2))
  effects = showing(journey, [(1, first), (12, last)])
  plates = plates_of(effects, journey, camera_for(effects, journey, 390.0, 800.0))
  expect plates.map(plate => plate.off_by == 0.0) == [first == 10, last == 10]
}

test "the camera isn't moved by a greeting, by a lost wagon's count, or in a wide window" {
  journey = near_stop(Journey(line_of(:augusta)), 2, 0, [(11, 400_000)])
  expect places_to_show(showing(journey, [(7, 0), (11, 4), (12, 8)]), journey) == []
  effects = showing(journey, [(1, 4), (10, 8)])
  expect camera_for(effects, journey, 1_280.0, 800.0) == Camera.on(journey, 1_280.0, 800.0)
}
