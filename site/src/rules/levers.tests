fn held(from: Pressure, levers: Levers, ticks: Int) -> Pressure {
  var pressure = from
  for _ in 0..ticks { pressure = pressure.after_tick(levers) }

  pressure
}

test "pressure builds while a lever is held, and falls twice as fast" {
  both = held(Pressure {}, Levers { ahead: true, brake: true }, 200)
  expect both == Pressure { steam: 400, brake: 400 }
  expect held(both, Levers { brake: true }, 50) == Pressure { steam: 200, brake: 500 }
  expect held(both, Levers { ahead: true }, 900) == Pressure { steam: full, brake: 0 }
}

test "steam has to fall before it builds the other way" {
  expect held(Pressure { steam: 400 }, Levers { astern: true }, 150).steam == -100
}

test "holding both ways at once gives no steam" {
  expect held(Pressure { steam: 400 }, Levers { ahead: true, astern: true }, 150).steam == 0
}
