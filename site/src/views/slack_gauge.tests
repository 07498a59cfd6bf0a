import random
import test_tabs { BrowserTab, becomes_true, css, wait }
import ../helpers { coarse_desktop, follow, open_game, text_of }
import ../rules/helpers as journeys { brake, hasty, logged, reverse_gear, steam, wild }
import ../rules/logbook { Logbook, Playback }

with test_tabs

// From the engine backward.
fn grips(tab: BrowserTab) -> List<Text> {
  [2, 3, 4, 5, 6].map(n => {
    tab.attribute(css(".gauge svg > g:nth-of-type({n}) > .link"), "data-grip") else "missing"
  })
}

test "the gauge lists each wagon's load, and marks the one that's wanted" {
  tab = open_game()
  expect text_of(tab, ".gauge .number") == "I | II | III | IV | V"
  expect text_of(tab, ".gauge .load") == "12 jars | 12 jars | senators | 12 jars | 12 jars"
  expect text_of(tab, ".gauge .wanted .number") == "II"
}

test "steam draws the chains taut from the front, and the brake bunches the wagons" {
  tab = open_game()
  expect grips(tab) == List.filled(5, Text("slack"))

  tab.key_down("right")
  expect becomes_true(2s, () => grips(tab)[0] == "taut")
  expect grips(tab)[4] == "slack"
  expect becomes_true(6s, () => grips(tab).all(grip => grip == "taut"))
  stretched = tab.bounding_boxes(css(".gauge .car"))

  tab.key_up("right")
  tab.key_down("down")
  expect becomes_true(6s, () => grips(tab).all(grip => grip == "touching"))
  bunched = tab.bounding_boxes(css(".gauge .car"))
  expect stretched[5].x < bunched[5].x < bunched[0].x < stretched[0].x
}

// A wagon keeps the class that made it flash.
fn flashed(tab: BrowserTab) -> Text { text_of(tab, ".gauge .hurt ~ .number") }

// Drives the first 15 seconds of Hasty, with a frame for each tick while the wagons run in.
fn expect_hasty_flashes(tab: BrowserTab) {
  wait(1s)
  expect text_of(tab, "#time dd") == "0:00 / 1:15" and flashed(tab) == ""
  follow(tab, [(steam, 11_500), (brake, 2_000)])
  tab.set_frame_rate(200)
  tab.key_down("down")
  var now = 13_500
  for (ms, expected) in [
    (13_630, ""), (13_635, "III"), (13_925, "III"), (13_930, "III | IV"), (14_170, "III | IV"),
    (14_175, "III | IV | V"), (14_250, "III | IV | V"),
  ] {
    wait(Duration.from_ms(ms - replace(edit now, ms)))
    expect (ms, flashed(tab)) == (ms, expected)
  }

  tab.set_frame_rate(4)
  wait(750ms)
  tab.key_up("down")
}

test "after the tablet's replay, the next journey flashes just the wagons that it harms" {
  set_time_limit(5m)
  tab = open_game(on: coarse_desktop)
  follow(tab, hasty)
  wait(2s)
  for button in ["Watch it again", "Back", "Drive it again"] {
    wait(1s)
    tab.click(button)
  }

  expect_hasty_flashes(tab)
  follow(tab, [(brake, 6_000)] + hasty[2..])
  wait(2s)
  expect flashed(tab) == "III | IV | V"

  // Giving Aricia three jars is no harm to IV.
  tab.click("Watch it again")
  tab.type("Moment", "{49_000 / 5}")
  wait(1s)
  expect text_of(tab, ".gauge .load").ends_with("7 jars | empty") and flashed(tab) == ""
}

test "so does starting over from the pause, after its replay" {
  set_time_limit(5m)
  tab = open_game(on: coarse_desktop)
  expect_hasty_flashes(tab)
  for button in ["Pause", "Watch it again", "Back", "Start over"] {
    tab.click(button)
    wait(1s)
  }

  expect_hasty_flashes(tab)
}

// The wagons that lose a jar or topple a senator between these two seconds of a journey.
fn harmed(log: Logbook, from: Int, to: Int) -> Text {
  var before = Playback(log), after = Playback(log)
  before.go_to(from * 200)
  after.go_to(to * 200)
  cars = after.journey.train.cars.filter(car => {
    was = before.journey.train.cars[car.number]
    car.jars.broken > was.jars.broken or car.tumbles > was.tumbles
  })

  cars.map(car => roman(car.number)).join(" | ")
}

fn press_each(tab: BrowserTab, buttons: [Str]) {
  for button in buttons { tab.press_in(button, "enter") }
}

test "however a player drives, watches and starts over, just the harm that they saw has flashed" {
  set_time_limit(5m)
  var rng = random.new(each(1, 2))
  log = logged(:augusta, wild)
  tab = open_game(line: "Via Augusta", on: coarse_desktop)
  for _ in 0..10 {
    driven = rng.between(1, 8)
    for second in 0..driven {
      expect flashed(tab) == harmed(log, 0, second)
      follow(tab, [(if second < 4 { reverse_gear } else { steam }, 1_000)])
    }

    press_each(tab, ["Pause"])
    for _ in 0..rng.below(3) {
      press_each(tab, ["Watch it again"])
      from = rng.below(driven)
      tab.type("Moment", "{from * 200}")
      for second in from..=rng.between(from, driven) {
        expect flashed(tab) == harmed(log, from, second)
        wait(1s)
      }

      press_each(tab, ["Back"])
      expect flashed(tab) == ""
    }

    match rng.below(4) {
      0 => tab.press("r")
      1 => press_each(tab, ["All lines", "Drive the Via Augusta"])
      else => press_each(tab, ["Start over"])
    }

    wait(500ms)
  }
}
