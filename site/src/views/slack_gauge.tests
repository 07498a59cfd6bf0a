import test_tabs { BrowserTab, becomes_true, css, wait }
import ../helpers { follow, hold_key, open_coarse_game, open_game, text_of }
import ../rules/helpers as journeys { brake, hasty, steam }

with test_tabs

// From the engine backward.
fn grips(tab: BrowserTab) -> List<Text> {
  [2, 3, 4, 5, 6].map(n => {
    tab.attribute(css(".gauge svg > g:nth-of-type({n}) > .link"), "data-grip") else "missing"
  })
}

test "the gauge lists each wagon's load, and marks the one that's wanted" {
  tab = open_game()
  expect text_of(tab, ".gauge .number") == "I | II | III | IV | V"
  expect text_of(tab, ".gauge .load") == "12 jars | 12 jars | senators | 12 jars | 12 jars"
  expect text_of(tab, ".gauge .wanted .number") == "II"
}

test "steam draws the chains taut from the front, and the brake bunches the wagons" {
  tab = open_game()
  expect grips(tab) == List.filled(5, Text("slack"))

  tab.key_down("right")
  expect becomes_true(2s, () => grips(tab)[0] == "taut")
  expect grips(tab)[4] == "slack"
  expect becomes_true(6s, () => grips(tab).all(grip => grip == "taut"))
  stretched = tab.bounding_boxes(css(".gauge .car"))

  tab.key_up("right")
  tab.key_down("down")
  expect becomes_true(6s, () => grips(tab).all(grip => grip == "touching"))
  bunched = tab.bounding_boxes(css(".gauge .car"))
  expect stretched[5].x < bunched[5].x < bunched[0].x < stretched[0].x
}

// A wagon keeps the class that made it flash.
fn flashed(tab: BrowserTab) -> Text { text_of(tab, ".gauge .hurt ~ .number") }

// Drives the first 15 seconds of Hasty, with a frame for each tick while the wagons run in.
fn expect_hasty_flashes(tab: BrowserTab) {
  wait(1s)
  expect text_of(tab, "#time dd") == "0:00 / 1:15" and flashed(tab) == ""
  follow(tab, [(steam, 11_500), (brake, 2_000)])
  tab.set_frame_rate(200)
  tab.key_down("down")
  var now = 13_500
  for (ms, expected) in [
    (13_630, ""), (13_635, "III"), (13_925, "III"), (13_930, "III | IV"), (14_170, "III | IV"),
    (14_175, "III | IV | V"), (14_250, "III | IV | V"),
  ] {
    wait(Duration.from_ms(ms - replace(edit now, ms)))
    expect (ms, flashed(tab)) == (ms, expected)
  }

  tab.set_frame_rate(4)
  wait(750ms)
  tab.key_up("down")
}

test "after the tablet's replay, the next journey flashes just the wagons that it harms" {
  set_time_limit(5m)
  tab = open_coarse_game()
  follow(tab, hasty)
  wait(2s)
  for button in ["Watch it again", "Back", "Drive it again"] {
    wait(1s)
    tab.click(button)
  }

  expect_hasty_flashes(tab)
  follow(tab, [(brake, 6_000)] + hasty[2..])
  wait(2s)
  expect flashed(tab) == "III | IV | V"

  // Giving Aricia three jars is no harm to IV.
  tab.click("Watch it again")
  tab.type("Moment", "{49_000 / 5}")
  wait(1s)
  expect text_of(tab, ".gauge .load").ends_with("7 jars | empty") and flashed(tab) == ""
}

test "so does starting over from the pause, after its replay" {
  set_time_limit(5m)
  tab = open_coarse_game()
  expect_hasty_flashes(tab)
  for button in ["Pause", "Watch it again", "Back", "Start over"] {
    tab.click(button)
    wait(1s)
  }

  expect_hasty_flashes(tab)
}
