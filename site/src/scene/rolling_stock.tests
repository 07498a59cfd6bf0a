import ../rules/jars { Jars }
import ../rules/units { meter }

test "a point of a car tilts with the slope that it's on" {
  // Halfway up this hill the rails are drawn at a slope of three in four, and 20 meters up.
  track = Track.of([(0, 0.0), (80, 20.0)])
  car = Car { number: 1, kind: :wine, at: 40 * meter, jars: Jars(12) }
  (x, y) = point_on(track, car, 2.0, -5.0)
  expect x.is_near(40.0 + 2.0 - 3.0, 0.001) and y.is_near(-20.0 - 1.5 - 4.0, 0.001)
}
