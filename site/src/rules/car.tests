fn car_of(kind: Kind, speed: Speed = 0) -> Car {
  Car { number: 1, kind, at: 0, jars: Jars(kind.jars), speed }
}

test "the brake holds the engine on a slope, and a wagon rolls away" {
  braked = Pressure { brake: full }
  expect car_of(:engine).next_speed(1_500, 0, braked) == 0
  expect car_of(:wine).next_speed(1_500, 0, braked) == (1_500 - 60) * 5
}

test "the engine pulls less as it gathers speed, but pulls fully against its motion" {
  expect [0, free_speed / 2, free_speed].map(speed => steam_force(full, speed))
    == [75_000, 37_500, 0]
  expect steam_force(-full, 10 * meter) == -75_000
}

test "one long jolt topples a senator once, and he can fall again when he's up" {
  var coach = car_of(:senators).jolted(dignified_jolt)
  expect coach.tumbles == 0
  for _ in 0..=sprawl_ticks { coach = coach.jolted(dignified_jolt + 1) }
  expect coach.tumbles == 1
  expect coach.jolted(dignified_jolt + 1).tumbles == 2
}

test "nobody tumbles in a wine wagon or an empty coach" {
  expect car_of(:wine).jolted(90_000).tumbles == 0
  expect Car { ..car_of(:senators), is_unloaded: true }.jolted(90_000).tumbles == 0
}
