import test_tabs { BrowserTab, css, wait }
import ../helpers {
  Record, coarse, coarse_desktop, expect_to_fit, follow, open_game, start_line, store_records,
  text_of,
}
import ../rules/helpers as journeys { Script, brake, hasty, reverse_gear, smooth, steam }

with test_tabs

// Drives the Via Appia, and gives the split at Bovillae and the tablet's comparison. Both scripts
// have served Bovillae by the time that they let go of the brake.
fn race(tab: BrowserTab, script: Script) -> (Text, Text) {
  served = (script.find_where(step => step.0 == brake) else panic("it never brakes")) + 1
  follow(tab, script[..served].list())
  split = text_of(tab, ".split")
  follow(tab, script[served..].list())
  wait(2s)
  (split, text_of(tab, "#finish, .last-split"))
}

fn drive_again(tab: BrowserTab) {
  tab.click("Drive it again")
  wait(1s)
}

test "the splits and the tablet compare each journey with the ghost that it started with" {
  set_time_limit(5m)
  tab = open_game(on: coarse_desktop)
  expect race(tab, hasty) == ("Bovillae: 15.5 s ahead", "Against the ghost: 23.3 s ahead.")

  tab.reload()
  start_line(tab, on: coarse_desktop)
  expect race(tab, smooth) == ("Bovillae: 1.7 s behind", "Against the ghost: 1.0 s behind.")
  expect text_of(tab, "#record") == "Your best on this line."
  drive_again(tab)
  expect race(tab, hasty) == ("Bovillae: 1.7 s ahead", "Against the ghost: 1.0 s ahead.")
  drive_again(tab)
  expect race(tab, smooth) == ("Bovillae: level", "Against the ghost: level.")
}

test "Smooth, as it was kept before jars were fetched, is still the ghost and is level" {
  set_time_limit(5m)
  tab = open_game(on: coarse_desktop)
  tape = `{"moves":[[0,1],[1400,0],[3000,4],[4400,1],[5800,0],[7800,4]],"length":10141}`
  tab.store(:local, "records", `{"lines":{"appia":{"wreaths":3,"broken":1,"seconds":50}}}`)
  tab.store(:local, "journey/appia", `{"tape":` + tape + `,"checksum":4100141368}`)
  tab.press("r")
  wait(1s)
  expect text_of(tab, "#whose") == "Ghost: your best journey"
  expect race(tab, smooth) == ("Bovillae: level", "Against the ghost: level.")
  expect text_of(tab, "#ledger") == "24 delivered + 1 broken + 23 aboard = 48 loaded"
  expect text_of(tab, ".wagons span") == "−1 | whole | seated | whole | whole"
  expect tab.count(css(".wreaths .laurel.won")) == 3
}

test "with the ghost hidden there are no splits, and the journey is the same" {
  set_time_limit(5m)
  tab = open_game(on: coarse_desktop)
  tab.press("g")
  expect race(tab, hasty) == ("", "")
  expect text_of(tab, ".carved dd") == "XLIX | 49 seconds | V | 5 jars broken"
  tab.press("g")
  expect text_of(tab, "#finish") == "Against the ghost: 23.3 s ahead."
}

test "a split shows for 4 s of the clock, and hides nothing on a phone" {
  set_time_limit(5m)
  tab = open_game(on: coarse_desktop)

  // Bovillae is served at 19.815 s.
  follow(tab, hasty[..1] + [(brake, 8_250)])
  expect tab.count(css(".split")) == 0
  follow(tab, [(brake, 250)])
  for (width, height) in [(390, 800), (800, 390)] {
    tab.resize(width, height, pixel_ratio: coarse)
    split = tab.bounding_box(css(".split"))
    expect split.x >= 0.0 and split.x + split.width <= F64(width)
    expect split.y + split.height < F64(height) * 0.52 - 50.0
    expect not tab.bounding_boxes(css(".orders, .panel, #whose")).any(box => box.overlaps(split))
  }

  tab.press("escape")
  wait(10s)
  tab.press("escape")
  wait(3_750ms)
  expect text_of(tab, ".split") == "Bovillae: 15.5 s ahead"
  wait(250ms)
  expect tab.count(css(".split")) == 0
}

test "out of order, the tablet keeps the last split beside the finish, and still fits" {
  set_time_limit(5m)
  tab = open_game(on: coarse_desktop)

  // This serves Aricia at 34.91 s, and backs up to serve Bovillae at 61.3 s.
  follow(tab, [(steam, 20_500), (brake, 15_000)])
  expect text_of(tab, ".split") == "Aricia: 38.1 s ahead"
  follow(tab, [(brake, 5_000), (reverse_gear, 12_500), (brake, 8_500)])
  expect text_of(tab, ".split") == "Bovillae: 25.9 s behind"
  wait(2s)
  expect text_of(tab, "#finish") == "Against the ghost: 11.7 s ahead."
  expect text_of(tab, ".last-split") == "Bovillae: 25.9 s behind."

  store_records(tab, [Record { wreaths: 3, broken: 0, seconds: 1 }])
  for (width, height) in [(390, 800), (800, 390)] { expect_to_fit(tab, width, height) }
}
