import test_tabs { BrowserTab, css, wait }
import ../helpers { coarse_desktop, color_seen, follow, hold_key, open_game, pressures, text_of }
import ../rules/helpers as journeys { brake, hasty, logged, smooth, steam, wild }
import ../rules/levers { Levers }
import ../rules/logbook { Playback }
import ../rules/units { in_meters }
import ../scene/camera { Camera }
import ../scene/helpers as scenes { Film }

with test_tabs

fn slide_to(tab: BrowserTab, ms: Int) { tab.type("Moment", "{ms / 5}") }

fn ms_shown(tab: BrowserTab) -> Int { (tab.value("Moment").to_int() else panic("no number")) * 5 }

// The figures, the gauge, the levers and the map.
fn instruments(tab: BrowserTab) -> List<Text> {
  selectors = [".readouts dd", ".gauge .load", ".lever small", "[aria-pressed=true] b", ".served"]
  places = tab.bounding_boxes(css(".map .dot, .gauge .car")).map(box => box.x.to_fixed(1))
  selectors.map(selector => text_of(tab, selector)) + places
}

test "a replay shows each moment as it was, whether it's played to or slid to" {
  set_time_limit(5m)
  tab = open_game(on: coarse_desktop)
  var seen = List<(Int, List<Text>)>(), ms = 0
  for (key, time) in [("right", 5_000), ("right", 6_500), ("down", 9_500)] {
    tab.key_down(key)
    wait(Duration.from_ms(time))
    ms += time
    seen.push((ms, instruments(tab)))
    tab.key_up(key)
  }

  tab.press("escape")
  tab.click("Watch it again")
  expect text_of(tab, ".readouts dd") == "0 km/h | 0:00 / 1:15 | 0 / 2 | 0 / 0"
  expect text_of(tab, ".map .mark") == "■"
  for (moment, expected) in seen {
    wait(Duration.from_ms(moment - ms_shown(tab)))
    expect instruments(tab) == expected
  }

  // It stops at the end, and plays again from the start.
  wait(1s)
  expect ms_shown(tab) == 21_000 and tab.count(css("#cut-short")) == 0
  slide_to(tab, 0)
  for (moment, expected) in reverse seen {
    slide_to(tab, moment)
    expect instruments(tab) == expected and tab.count(css(".gauge .hurt")) == 0
  }

  slide_to(tab, 21_000)
  tab.click("Play")
  wait(1s)
  expect ms_shown(tab) == 1_000
}

test "the replay's speeds, its stop and its slider work by keys, pointer and touch" {
  set_time_limit(5m)
  way = each("keys", "pointer", "touch")
  tab = open_game(on: coarse_desktop)
  follow(tab, [(steam, 12_000)])
  tab.press("escape")
  for (button, ms) in [
    ("Watch it again", 1_000), ("Quarter speed", 1_250), ("Four times", 5_250), ("Stop", 5_250),
    ("Normal speed", 5_250), ("Play", 6_250),
  ] {
    match way {
      "keys" => tab.press_in(button, "enter")
      "pointer" => tab.click(button)
      else => tab.tap(button)
    }

    wait(1s)
    expect (button, ms_shown(tab)) == (button, ms)
  }

  if way == "keys" {
    for key in ["left", "left", "right", "shift+right"] { tab.press_in("Moment", key) }
    expect ms_shown(tab) == 5_255
    return
  }

  // The replay waits while the slider is held, and goes on once it's let go.
  slider = tab.bounding_box("Moment")
  if way == "touch" {
    tab.finger_down("Moment", slider.width * 0.52, slider.height / 2.0)
    tab.finger_move("Moment", slider.width * 0.25, slider.height / 2.0)
  } else {
    tab.hover("Moment")
    tab.pointer_down()
    tab.point_at("Moment", slider.width * 0.25, -100.0)
  }

  held = ms_shown(tab)
  wait(1s)
  expect 2_800 < held < 3_200 and ms_shown(tab) == held
  if way == "touch" { tab.finger_up() } else { tab.pointer_up() }
  wait(1s)
  expect ms_shown(tab) == held + 1_000
}

test "watching from the pause changes nothing, and leaves no gap in the next replay" {
  set_time_limit(5m)
  tab = open_game(on: coarse_desktop)
  tab.press("escape")
  expect tab.is_visible("Carry on") and not tab.is_visible("Watch it again")
  tab.press("escape")

  follow(tab, [(steam, 7_000), (Levers {}, 3_000)])
  paused = instruments(tab)
  tab.press("escape")
  tab.click("Watch it again")
  for key in ["left", "space", "down", "right"] { hold_key(tab, key, 250ms) }
  expect ms_shown(tab) == 1_000 and pressures(tab) == "0% | 0% | 40%" and tab.is_disabled("Brake")
  for ms in [9_000, 2_000] { slide_to(tab, ms) }

  // Neither a held Esc nor a double click goes on past the pause.
  tab.key_down("escape")
  tab.key_repeat("escape")
  tab.key_up("escape")
  wait(1s)
  tab.click("Watch it again")
  wait(1s)
  tab.double_click("Back")
  wait(1s)
  expect instruments(tab) == paused
  tab.click("Carry on")

  follow(tab, [(Levers {}, 5_000)] + smooth[2..])
  wait(2s)
  expect text_of(tab, ".carved dd") == "L | 50 seconds | I | 1 jar broken"
  tab.click("Watch it again")
  expect tab.attribute("Moment", "max") == "{50_705 / 5}"
  slide_to(tab, 10_000)
  expect instruments(tab) == paused
}

test "in a replay, M switches the sound and R starts over" {
  tab = open_game(on: coarse_desktop)
  follow(tab, [(steam, 1_000)])
  tab.press("escape")
  tab.click("Watch it again")
  tab.press("m")
  expect tab.attribute("Sound", "aria-checked") == "false" and tab.is_visible("Back")
  tab.press("r")
  wait(1s)
  expect not tab.is_visible("Back") and text_of(tab, "#time dd") == "0:00 / 1:15"
  follow(tab, [(brake, 1_000)])
  expect pressures(tab) == "0% | 40% | 0%"
}

test "the tablet hides the orders, and Esc brings it back from a replay as it was" {
  set_time_limit(5m)
  tab = open_game(on: coarse_desktop)
  follow(tab, hasty)
  expect tab.count(css(".orders")) == 1
  wait(2s)
  expect tab.count(css(".orders")) == 0
  (tablet, record) = (text_of(tab, "dialog"), tab.stored(:local, "records"))

  tab.click("Watch it again")
  expect text_of(tab, ".mishaps button") == "■ Run-in at 0:13"
  tab.click("Quarter speed")
  tab.click("Run-in at 0:13")
  expect ms_shown(tab) == 11_635 and text_of(tab, "#broken dd") == "0 / 2"
  expect text_of(tab, ".lever[aria-pressed=true] b") == "Brake"
  expect text_of(tab, "#account")
    == "Run-in at 0:13. Wagon III had a senator toppled; IV lost 2 jars; V lost 3 jars."
  wait(12s)
  expect text_of(tab, "#time dd") == "0:14 / 1:15" and text_of(tab, "#broken dd") == "5 / 2"

  slide_to(tab, 49_700)
  expect text_of(tab, "#broken dd") == "5 / 2" and text_of(tab, ".map .served") == "II | V"
  slide_to(tab, 5_000)
  expect text_of(tab, "#broken dd") == "0 / 2" and text_of(tab, ".map .served") == ""
  expect text_of(tab, ".gauge .load") == "12 jars | 12 jars | senators | 12 jars | 12 jars"

  tab.key_down("escape")
  tab.key_repeat("escape")
  tab.key_up("escape")
  expect text_of(tab, "dialog") == tablet and tab.stored(:local, "records") == record
}

test "fetched jars are on the tablet, and leave the replay's gauge as their station is served" {
  set_time_limit(5m)
  tab = open_game(on: coarse_desktop)
  follow(tab, hasty)
  wait(2s)
  expect text_of(tab, "#ledger") == "24 delivered + 5 broken + 19 aboard = 48 loaded"
  expect text_of(tab, ".wagons span") == "−3 | −2 | 1 fell | whole | whole"
  expect tab.count(css(".wreaths .laurel.won")) == 1

  tab.click("Watch it again")
  slide_to(tab, 49_000)
  expect text_of(tab, ".gauge .load") == "12 jars | empty | senators | 10 jars | 9 jars"
  wait(1s)
  expect text_of(tab, ".gauge .load") == "12 jars | empty | senators | 7 jars | empty"
  slide_to(tab, 30_000)
  expect text_of(tab, ".gauge .load") == "12 jars | empty | senators | 10 jars | 9 jars"
  expect text_of(tab, ".mishaps button") == "■ Run-in at 0:13"
}

fn wild_replay() -> BrowserTab {
  tab = open_game(line: "Via Augusta", on: coarse_desktop)
  follow(tab, wild)
  tab.press("escape")
  tab.click("Watch it again")
  tab
}

test "on a phone, a mishap that's picked has its first wagon in view as it begins" {
  set_time_limit(5m)
  tab = wild_replay()
  expect text_of(tab, "#account") == ""
  expect text_of(tab, ".mishaps button") == "■ Run-in at 0:02 | ■ Run-in at 0:05 | ▲ Snatch at 0:08"
  tab.resize(390, 800)
  tab.tap("Run-in at 0:05")
  expect text_of(tab, ".mishaps [aria-pressed=true]") == "■ Run-in at 0:05"
  expect text_of(tab, "#account").starts_with("Run-in at 0:05. Wagon III lost 6 jars;")

  log = logged(:augusta, wild)
  var playback = Playback(log)
  playback.go_to(log.mishaps[1].first().tick - 400)
  var film = Film(playback.journey, 390, 800, followed: 12)
  for _ in 0..8 {
    playback.go_to(playback.journey.ticks + 50)
    film.advance(playback.journey, 250)
  }

  // Wagon XII's number is on a cream plate.
  wait(1_750ms)
  tab.resize(390, 800, pixel_ratio: 2.0)
  wait(250ms)
  x = in_meters(playback.journey.train.cars[12].at)
  plate = color_seen(tab, film.camera, log.journey.line.track, x, -1.73)
  expect ms_shown(tab) == log.mishaps[1].first().tick * 5
  expect (plate.r, plate.g, plate.b) == (0xfb, 0xf3, 0xdc)
}

test "sliding past a mishap throws no shards" {
  set_time_limit(5m)
  tab = wild_replay()
  tab.click("Stop")
  tab.resize(900, 600)
  log = logged(:augusta, wild)
  var playback = Playback(log)
  playback.go_to(1_400)
  camera = Camera.on(playback.journey, 900.0, 600.0)

  // Shards start from the middle of a wagon's load, and wagon V has none left by then.
  x = in_meters(playback.journey.train.cars[5].at)
  expect playback.journey.train.cars[5].jars.aboard == 0
  slide_to(tab, 7_000)
  wait(250ms)
  sky = color_seen(tab, camera, log.journey.line.track, x, -3.0)
  expect sky.b > sky.r
}

test "a replay fits a phone either way, and leaves the train clear" {
  set_time_limit(5m)
  tab = wild_replay()
  tab.click("Run-in at 0:05")
  for (width, height) in [(390, 800), (800, 390)] {
    tab.resize(width, height)
    boxes = tab.bounding_boxes(css("main > header, .mishaps, #account, main > footer"))
    for box in boxes + tab.bounding_boxes(css(".replay :is(button, input)")) {
      expect box.x >= 0.0 and box.x + box.width <= F64(width) and box.y + box.height <= F64(height)
    }

    // The rails are 52% of the way down, and the train stands 5 m or 50 pixels above them.
    rails = F64(height) * 0.52
    expect boxes.all(box => box.y + box.height < rails - 50.0 or box.y > rails + 10.0)
  }
}

test "a journey that's paused in its first tick has an empty replay, with no mishaps" {
  tab = open_game(on: coarse_desktop)
  tab.press("down")
  tab.press("escape")
  tab.click("Watch it again")
  wait(1s)
  tab.click("Play")
  wait(1s)
  expect ms_shown(tab) == 0 and text_of(tab, ".mishaps") == "There were no mishaps."
}

test "a mishap that's picked plays even if the slider was never heard to lift" {
  set_time_limit(5m)
  tab = wild_replay()
  tab.fire_event("Moment", "pointerdown")
  wait(1s)
  expect ms_shown(tab) == 0
  tab.press_in("Snatch at 0:08", "enter")
  wait(2s)
  expect text_of(tab, "#time dd") == "0:08 / 3:10"
}

test "a slow replay keeps time when a frame isn't a whole number of ticks" {
  set_time_limit(2m)
  tab = open_game(on: coarse_desktop)
  follow(tab, [(steam, 5_000)])
  tab.press("escape")
  tab.set_frame_rate(30)
  wait(1s)
  tab.click("Watch it again")
  tab.click("Quarter speed")
  wait(4_100ms)
  expect 1_020 <= ms_shown(tab) <= 1_030 and text_of(tab, "#time dd") == "0:01 / 1:15"
}

test "nothing of a replay is left over in the next line's journey, or in its replay" {
  set_time_limit(5m)
  tab = open_game(on: coarse_desktop)
  follow(tab, hasty)
  wait(2s)
  for button in ["Watch it again", "Four times", "Run-in at 0:13", "Back", "On to the Via Latina"] {
    tab.click(button)
    wait(1s)
  }

  expect text_of(tab, ".gauge .number") == "I | II | III | IV | V | VI | VII"
  expect tab.count(css(".gauge .hurt, .map .mark")) == 0
  expect text_of(tab, "#time dd") == "0:00 / 1:55"

  follow(tab, [(brake, 2_000)])
  tab.press("escape")
  tab.click("Watch it again")
  wait(1s)
  expect ms_shown(tab) == 1_000 and tab.count(css("#account")) == 0
  expect text_of(tab, ".mishaps") == "There were no mishaps."
}
