import ./helpers { hold, yard }
import ./levers { Levers }
import ./lines { Station, line_of }

const just_within = Tally {
  ms: 75_999,
  loaded: 48,
  delivered: 22,
  broken: 2,
  aboard: 24,
  tumbles: 0,
  snaps: 0,
}

test "each wreath is won at its limit, and lost just past it" {
  line = line_of(:appia)
  expect just_within.wreaths(line) == [:speed, :care, :dignity]
  expect Tally { ..just_within, ms: 76_000 }.wreaths(line) == [:care, :dignity]
  expect Tally { ..just_within, broken: 3 }.wreaths(line) == [:speed, :dignity]
  expect Tally { ..just_within, tumbles: 1 }.wreaths(line) == [:speed, :care]
  expect Tally { ..just_within, snaps: 1 }.wreaths(line) == [:speed, :care]
}

test "the tally of a delivery and then a crash" {
  var journey =
    yard([Station { name: "A", x: 25, wagon: 1 }, Station { name: "B", x: 90, wagon: 2 }])
  hold(edit journey, Levers {}, 200)
  expect tally_of(journey)
    == Tally { ms: 1_000, loaded: 24, delivered: 12, broken: 0, aboard: 12, tumbles: 0, snaps: 0 }

  hold(edit journey, Levers { ahead: true }, 6_000)
  after = tally_of(journey)
  expect (after.ms, after.delivered, after.broken, after.aboard) == (31_000, 12, 12, 0)
  expect after.tumbles > 0
}
