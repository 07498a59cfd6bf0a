fn chained(gap: Int, parting_speed: Int = 0) -> Coupling {
  Coupling { gap, parting_speed, is_chained: true }
}

test "a slack chain carries nothing, however fast the wagons move" {
  gap = each(0, 40 * centimeter, chain_length)
  expect chained(gap, parting_speed: each(-9, 0, 9) * meter).tension() == 0
}

test "ten centimeters of strain is thirty kilonewtons, either way" {
  expect chained(85 * centimeter).tension() == 30_000
  expect chained(-10 * centimeter).tension() == -30_000
}

test "a chain that's easing never pushes, and buffers that are parting never pull" {
  expect chained(76 * centimeter, parting_speed: -5 * meter).tension() == 0
  expect chained(-centimeter, parting_speed: 5 * meter).tension() == 0
}

test "a chain snaps under a hard snatch, and is hooked on again at a touch" {
  expect chained(110 * centimeter).stays_chained()
  expect not chained(110 * centimeter, parting_speed: meter).stays_chained()

  parted = Coupling { gap: 5 * meter, parting_speed: meter, is_chained: false }
  expect parted.tension() == 0 and not parted.stays_chained()
  expect Coupling { ..parted, gap: -1 }.stays_chained()
}
