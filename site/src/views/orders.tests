import test_tabs { BrowserTab, css, wait }
import ../helpers {
  Device, Twin, at_pace, coarse_desktop, color_seen, follow, hold_key, open_game, text_of,
}
import ../rules/helpers as journeys { Script, logged, reverse_gear, steam }
import ../rules/journey { Journey }
import ../rules/levers { Levers }
import ../rules/lines { line_of }
import ../rules/tally { tally_of }
import ../rules/units { in_meters }
import ../scene/camera { rail_y }
import ../scene/rolling_stock { point_on }

with test_tabs

test "the goal counts down the meters, and notices an overshoot" {
  tab = open_game()

  // Wagon II starts six spacings of 4.975 m along, and Bovillae is at 190 m.
  expect text_of(tab, "#goal") == "Bovillae wants wagon II · 160 m"
  hold_key(tab, "right", 17s)
  wait(1s)
  expect text_of(tab, "#goal").ends_with("m past Bovillae")
  expect text_of(tab, "#hint") == "Reverse to the platform."
}

test "a snapped chain is announced, shown on the gauge and counted as an upset" {
  set_time_limit(2m)
  tab = open_game(line: "Via Augusta")
  var twin = Journey(line_of(:augusta))
  for key in ["left", "right", "left", "right"] {
    hold_key(tab, key, 4s)
    journeys.hold(edit twin, Levers { astern: key == "left", ahead: key == "right" }, 800)
  }

  expect twin.snaps == 1 and tally_of(twin).tumbles == 2
  expect text_of(tab, "#goal") == "The chain to wagon IV has snapped"
  expect tab.count(css(".gauge .parted")) == 1 and text_of(tab, "#upsets dd") == "3 / 0"
}

test "a lost wagon that's hooked on again is no longer announced, but stays an upset" {
  set_time_limit(2m)
  tab = open_game(line: "Via Augusta", on: coarse_desktop)
  to_and_fro: Script = [(reverse_gear, 4_000), (steam, 4_000)]
  snapped = to_and_fro + to_and_fro + [(reverse_gear, 9_500)]
  follow(tab, snapped)
  expect text_of(tab, "#goal") == "The chain to wagon IV has snapped"
  expect tab.count(css(".gauge .parted")) == 1 and text_of(tab, "#upsets dd") == "3 / 0"

  follow(tab, [(reverse_gear, 250)])
  expect text_of(tab, "#goal, #news") == "Tridentum wants wagon VIII · 287 m"
  expect tab.count(css(".gauge .parted")) == 0 and text_of(tab, "#upsets dd") == "3 / 0"

  // It's hooked on at 25.555 s.
  for (ms, is_chained) in [(50, false), (55, true)] {
    journey = logged(:augusta, snapped + [(reverse_gear, ms)]).journey
    expect journey.train.cars[4].is_chained == is_chained
  }
}

const narrow = Device { ..coarse_desktop, width: 390, height: 800 }

// Rolls on, ever more slowly, until this stop's wagon is that many meters short of it. The canvas
// is sharp by the time that the wagon is at the platform.
fn roll_up(tab: BrowserTab, edit twin: Twin, stop: Int, meters: F64) {
  loop {
    distance = in_meters(twin.journey().distance_to(twin.journey().stops[stop].station))
    if distance < meters + 0.5 { return }
    if meters < 3.0 and distance < 4.0 { tab.resize(390, 800) }
    twin.drive(tab, at_pace(twin.journey(), ((distance - meters) / 6.0).clamp(1.0, 9.0)))
  }
}

fn is_marked(tab: BrowserTab, twin: Twin, wagon: Int) -> Bool {
  track = twin.journey().line.track
  (x, y) = point_on(track, twin.journey().train.cars[wagon], 0.0, -4.5)
  color = color_seen(tab, twin.film.camera, track, x, y - 0.8 - rail_y(track, x))
  (color.r, color.g, color.b) == (0xa8, 0x32, 0x2a)
}

fn past_bovillae(journey: Journey) -> Text {
  "Wagon II is {(in_meters(journey.train.cars[2].at) - 190.0).to_fixed(0)} m past Bovillae"
}

test "with Bovillae skipped, the page guides wagon V to Aricia, and then goes back" {
  set_time_limit(5m)
  tab = open_game(on: narrow)
  var twin = Twin(:appia, narrow)
  roll_up(tab, edit twin, 1, 45.0)
  expect text_of(tab, "#goal") == past_bovillae(twin.journey())
  expect text_of(tab, ".gauge .wanted .number") == "II"

  roll_up(tab, edit twin, 1, 30.0)
  expect text_of(tab, "#goal") == "Aricia wants wagon V · 30 m"
  expect text_of(tab, ".gauge .wanted .number") == "V"

  roll_up(tab, edit twin, 1, 1.0)
  expect text_of(tab, ".orders p") == "Wagon V is at Aricia | Stop here."
  expect is_marked(tab, twin, 5)

  while not twin.journey().stops[1].is_served() { twin.drive(tab, Levers { brake: true }) }

  expect text_of(tab, "#goal") == past_bovillae(twin.journey())
  expect text_of(tab, ".gauge .wanted .number") == "II"
}

test "a snap and its gap stay announced, beside the orders of the platform at hand" {
  set_time_limit(5m)
  tab = open_game(line: "Via Augusta", on: narrow)
  var twin = Twin(:augusta, narrow)
  for _ in 0..4 * 4 { twin.drive(tab, Levers { astern: true }) }
  for _ in 0..15 * 4 { twin.drive(tab, Levers { ahead: true }) }
  expect tab.texts(css(".orders p")) == [
    "The chain to wagon X has snapped",
    "Reverse gently until the buffers touch.",
    "Wagon X is about 75 m behind.",
  ]

  roll_up(tab, edit twin, 0, 1.0)
  gap = in_meters(twin.journey().train.cars[9].at - twin.journey().train.cars[10].at) - 4.6
  expect tab.texts(css(".orders p")) == [
    "Wagon VIII is at Tridentum",
    "Stop here.",
    "The chain to wagon X has snapped. It's about {gap.to_fixed(0)} m behind.",
  ]
  expect is_marked(tab, twin, 8)
}
