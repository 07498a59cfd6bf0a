const hill = Track.of([(0, 0.0), (100, 0.0), (160, 6.0), (220, 0.0)])

test "the line passes through its knots, and is level beyond its ends" {
  expect [-50.0, 100.0, 130.0, 160.0, 220.0, 900.0].map(x => hill.height(x))
    == [0.0, 0.0, 3.0, 6.0, 0.0, 0.0]
}

test "the slope is the one that the heights show" {
  x = F64(each(0..230))
  expect hill.slope(x).is_near((hill.height(x + 0.01) - hill.height(x - 0.01)) / 0.02, 0.001)
}

test "gravity pulls away from the crest" {
  expect [50, 130, 160, 190].map(x => hill.downhill(x * meter)) == [0, -1_472, 0, 1_472]
}
