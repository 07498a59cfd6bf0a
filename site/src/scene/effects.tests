import ../rules/lines { line_of }

test "a load leans back when its wagon is snatched forward, and then settles" {
  var sway = Sway {}
  sway.advance(1.0, 0.05)
  expect sway.angle < -0.1
  for _ in 0..12 { sway.advance(0.0, 0.25) }
  expect sway.angle.abs() < 0.001
}

test "a count outlasts a jar that breaks on its wagon, and then clears away" {
  journey = Journey(line_of(:appia))
  var effects = Effects()
  effects.show(journey, :fetch(4, 3))
  effects.show(journey, :breakage(4, 1))
  effects.advance(journey, journey, 1.5)
  expect effects.counts.map((car, count) => (car, count.jars)) == [(4, 3)]
  effects.advance(journey, journey, 0.1)
  expect effects.counts.size == 0
}

test "breakage is shown over the wagon that suffered it, and clears away" {
  journey = Journey(line_of(:appia))
  var effects = Effects()
  effects.show(journey, :breakage(4, 2))
  expect effects.motes.all(mote => mote.x.is_near(19.9, 0.01))
  effects.show(journey, :breakage(4, 1))
  expect effects.captions.map((car, caption) => (car, caption.words)) == [(4, "−3")]

  for _ in 0..20 { effects.advance(journey, journey, 0.1) }
  expect effects.motes.all(mote => mote.look == :steam) and effects.motes.size < 10
  expect effects.captions.size == 0
}
