import test_tabs { BrowserTab, css, wait }
import ../helpers {
  Record, coarse, coarse_desktop, color_in_scene, drive_to_the_end, expect_to_fit, follow,
  hurriedly, open_game, slow_desktop, store_records, text_of,
}
import ../rules/computer_driver
import ../rules/helpers as journeys { ruinous }
import ../rules/journey { Journey }
import ../rules/levers { Levers }
import ../rules/lines { Route }
import ../rules/units { in_meters }

with test_tabs

test "a hurried journey is carved with its time, and its breakage wagon by wagon" {
  set_time_limit(5m)
  tab = open_game(on: slow_desktop)
  twin = drive_to_the_end(tab, :appia, hurriedly)
  expect twin.ms() / 1_000 == 42
    and twin.train.cars.map(car => car.jars.broken) == [0, 0, 0, 0, 7, 9]
  expect text_of(tab, ".readouts dd") == "0 km/h | 0:42 / 1:15 | 16 / 2 | 2 / 0"
  expect text_of(tab, ".gauge .load") == "8 jars | empty | senators | 0 jars | empty"
  expect text_of(tab, ".map .served") == "II | V"

  // Keys that are still held as the tablet comes up mustn't press one of its buttons, or close it.
  for key in ["space", "escape"] { tab.key_down(key) }
  wait(2s)
  for key in ["space", "escape"] {
    tab.key_repeat(key)
    tab.key_up(key)
  }

  expect text_of(tab, ".carved dd") == "XLII | 42 seconds | XVI | 16 jars broken"
  expect text_of(tab, ".wagons b") == "V | IV | III | II | I"
  expect text_of(tab, ".wagons span") == "−9 | −7 | 2 fell | whole | whole"
  expect text_of(tab, "#ledger") == "24 delivered + 16 broken + 8 aboard = 48 loaded"
  expect text_of(tab, ".wreaths .lost b") == "Integritas | Dignitas"
  expect tab.count(css(".wreaths .laurel.won")) == 1
  expect text_of(tab, ".wreaths small")
    == "0:42, of 1:15 allowed | 16 broken, of 2 allowed | 2 senators toppled, 0 chains snapped"
  expect text_of(tab, "#record") == "Your best on this line."

  // The canvas shows no jar on wagon IV, I's eight and no ninth, and Aricia's platform as served.
  expect color_in_scene(tab, twin, in_meters(twin.train.cars[4].at) - 1.62, -2.1) != "#c8642f"
  seventh_jar = in_meters(twin.train.cars[1].at) - 1.46
  expect color_in_scene(tab, twin, seventh_jar + 0.62, -3.35) == "#a94e26"
  expect color_in_scene(tab, twin, seventh_jar + 2.0 * 0.62, -3.35) != "#a94e26"
  expect [346.7, 347.3, 352.7, 353.3].map(x => color_in_scene(tab, twin, x, 0.7))
    == ["#f4ecdb", "#3f9b4b", "#3f9b4b", "#f4ecdb"]

  // Though V had just three, a tenth jar stands on the platform. A wheel hides the last two.
  expect color_in_scene(tab, twin, 352.18, -0.45) == "#c8642f"

  // In this window the button lies over a lever, which the second click mustn't pull.
  tab.point_at("Drive it again", 20.0, 28.0)
  tab.double_click("Drive it again")
  wait(2s)
  expect text_of(tab, ".readouts dd") == "0 km/h | 0:00 / 1:15 | 0 / 2 | 0 / 0"
}

test "a journey that breaks nearly every jar still adds up, and wins the wreath for time" {
  set_time_limit(5m)
  tab = open_game(on: coarse_desktop)
  follow(tab, ruinous)
  wait(2s)
  expect text_of(tab, "#ledger") == "4 delivered + 44 broken + 0 aboard = 48 loaded"
  expect text_of(tab, ".wagons .hurt span") == "−12 | −12 | 2 fell | −10 | −10"
  expect tab.count(css(".wreaths .laurel.won")) == 1
}

test "a careful journey wins every wreath, and a worse one doesn't replace its record" {
  set_time_limit(5m)
  tab = open_game(on: slow_desktop)
  _ = drive_to_the_end(tab, :appia, computer_driver.levers_for)
  wait(2s)
  expect text_of(tab, ".carved dd") == "LXXIII | 73 seconds | NIHIL | 0 jars broken"
  expect tab.count(css(".wreaths .laurel.won")) == 3

  tab.click("Drive it again")
  wait(1s)
  _ = drive_to_the_end(tab, :appia, hurriedly)
  wait(2s)
  expect text_of(tab, "#record") == "Your best: 3 wreaths, 1:13, 0 broken."

  tab.click("On to the Via Latina")
  expect text_of(tab, "h1") == "Via Latina"
  tab.reload()
  expect text_of(tab, ".best small")
    == "1:13, 0 broken | Not yet driven | Not yet driven | Not yet driven | Not yet driven"
}

test "a better journey replaces the record, and keeps one that another tab set meanwhile" {
  set_time_limit(5m)
  tab = open_game(on: slow_desktop)
  slower = Record { wreaths: 1, broken: 16, seconds: 43 }
  latina = Record { route: :latina, wreaths: 3, broken: 1, seconds: 99 }
  store_records(tab, [slower])
  _ = drive_to_the_end(tab, :appia, journey => {
    if journey.ms() == 20_000 { store_records(tab, [slower, latina]) }

    hurriedly(journey)
  })

  wait(2s)
  expect text_of(tab, "#record") == "Your best on this line."
  tab.click("All lines")
  expect text_of(tab, ".best small")
    == "0:42, 16 broken | 1:39, 1 broken | Not yet driven | Not yet driven | Not yet driven"
}

// Drives a line carefully, until its last station is served. A real key or pointer has the browser
// paint at each step, which would take minutes, so this sends its events straight to the levers.
fn finish(route: Route) -> BrowserTab {
  tab = open_game(line: line_of(route).name, on: coarse_desktop)
  tab.resize(400, 200, pixel_ratio: coarse)
  var journey = Journey(line_of(route)), held = Levers {}, unplayed = 0s
  while not journey.is_over() and journey.ms() < 300_000 {
    levers = computer_driver.levers_for(journey)
    if levers != held {
      wait(replace(edit unplayed, 0s))
      lever = if levers.ahead { "Steam" } else if levers.astern { "Reverse" } else { "Brake" }
      tab.fire_event(lever, if levers == Levers {} { "pointerup" } else { "pointerdown" })
      held = levers
    }

    for _ in 0..50 { journey.tick(levers) }
    unplayed += 250ms
  }

  wait(unplayed)
  tab
}

test "the longest trains' tablets fit a phone on its side, or any other window" {
  set_time_limit(10m)
  route = each(Route.campana, :augusta)
  tab = finish(route)
  wait(2s)
  expect tab.count(css("#finish")) == 1
  expect_to_fit(tab, 800, 390)

  // The record line is longer after a journey that isn't the best.
  store_records(tab, [Record { route, wreaths: 3, broken: 0, seconds: 1 }])
  expect text_of(tab, "#record") == "Your best: 3 wreaths, 0:01, 0 broken."
  for (width, height) in [
    (800, 390), (740, 360), (667, 375), (932, 430), (390, 800), (1_280, 800),
  ] {
    expect_to_fit(tab, width, height)
  }
}

test "on the tablet, M switches the sound and R drives again, unless they were already held" {
  set_time_limit(5m)
  tab = finish(:appia)
  for key in ["m", "r"] { tab.key_down(key) }
  wait(2s)
  for key in ["m", "r"] {
    tab.key_repeat(key)
    tab.key_up(key)
  }

  expect tab.is_visible("Drive it again") and tab.count(css("[aria-checked=true]")) == 1
  tab.press("m")
  expect tab.is_visible("Drive it again") and tab.count(css("[aria-checked=false]")) == 1

  tab.press("r")
  wait(2s)
  expect text_of(tab, "h1") == "Via Appia" and text_of(tab, "#time dd") == "0:00 / 1:15"
  tab.reload()
  expect text_of(tab, "#best-appia small") == "1:13, 0 broken"
}
