import test_tabs { BrowserTab, css, wait }
import ./helpers {
  Record, coarse, coarse_desktop, drive_to_the_end, follow, hurriedly, open_game, slow_desktop,
  store_records, text_of, text_of_records,
}
import ./rules/helpers as journeys { brake, hasty, logged, smooth }
import ./rules/levers { Levers }

with test_tabs

test "a journey isn't called the best if another tab did better while this one slept" {
  set_time_limit(5m)
  tab = open_game(on: slow_desktop)
  better = text_of_records([Record { wreaths: 3, broken: 0, seconds: 70 }])
  tab.hide()
  tab.store(:local, "records", better, is_heard: false)
  tab.show()
  wait(1s)

  _ = drive_to_the_end(tab, :appia, hurriedly)
  wait(2s)
  expect text_of(tab, "#record") == "Your best: 3 wreaths, 1:10, 0 broken."
  expect tab.stored(:local, "records") == better
}

test "the tablet says what's kept for its line, whatever another tab saves" {
  set_time_limit(5m)
  tab = open_game(on: slow_desktop)
  _ = drive_to_the_end(tab, :appia, hurriedly)
  wait(2s)
  latina = Record { route: :latina, wreaths: 3, broken: 0, seconds: 30 }

  // That took 42 seconds, broke 16 jars and won one wreath.
  for (wreaths, broken, seconds, expected) in [
    (1, 16, 42, "Your best on this line."),
    (1, 16, 41, "Your best: 1 wreath, 0:41, 16 broken."),
    (1, 15, 42, "Your best: 1 wreath, 0:42, 15 broken."),
    (2, 16, 42, "Your best: 2 wreaths, 0:42, 16 broken."),
  ] {
    store_records(tab, [Record { wreaths, broken, seconds }, latina])
    wait(250ms)
    expect text_of(tab, "#record") == expected
  }
}

const computer = "Ghost: the computer's driver"
const player = "Ghost: your best journey"

const smooth_record = Record { wreaths: 3, broken: 1, seconds: 50 }

fn kept_text(script: journeys.Script) -> Text { json.encode(sealed(logged(:appia, script).tape)) }

fn kept(tab: BrowserTab) -> Text? { tab.stored(:local, "journey/appia") }

test "a journey is kept just when it sets the record, and is the next one's ghost" {
  set_time_limit(5m)
  tab = open_game(on: coarse_desktop)

  // The last has Smooth's figures, but isn't the same journey.
  tie = [(brake, 250)] + smooth
  for (script, ghost, best) in [
    (hasty, computer, hasty),
    (smooth, player, smooth),
    (hasty, player, smooth),
    (tie, player, smooth),
  ] {
    expect text_of(tab, "#whose") == ghost
    follow(tab, script)
    wait(2s)
    expect kept(tab) == kept_text(best)
    expect (text_of(tab, "#record") == "Your best on this line.")
      == (script == best or script == tie)
    tab.press("r")
    wait(500ms)
  }
}

test "a record from before there were ghosts stays, and a worse journey isn't kept with it" {
  set_time_limit(5m)
  tab = open_game(on: coarse_desktop)
  record = `{"lines":{"appia":{"wreaths":3,"broken":0,"seconds":73}}}`
  tab.store(:local, "records", record)
  tab.press("r")
  wait(500ms)
  expect text_of(tab, "#whose") == computer
  follow(tab, hasty)
  wait(2s)
  tab.press("r")
  expect text_of(tab, "#whose") == computer
  expect tab.stored(:local, "records") == record and kept(tab) is none
}

test "a best journey from before jars were fetched is still the ghost, if it now breaks fewer" {
  tab = open_game()

  // That game kept these. The journey now breaks 36, since four of IV's jars are fetched in time.
  record = `{"lines":{"appia":{"wreaths":1,"broken":40,"seconds":68}}}`
  tape = `{"moves":[[0,1],[4100,4],[7100,1],[9100,2],[12050,4]],"length":13747}`
  tab.store(:local, "records", record)
  tab.store(:local, "journey/appia", `{"tape":` + tape + `,"checksum":3419710484}`)
  tab.press("r")
  expect text_of(tab, "#whose") == player and tab.stored(:local, "records") == record
}

test "a kept journey that's damaged, or isn't the record's, costs only the ghost" {
  set_time_limit(5m)
  tab = open_game()
  tab.set_frame_rate(2)
  store_records(tab, [smooth_record])
  whole = kept_text(smooth)
  for (text, ghost) in [
    (whole, player),
    (whole.first_bytes(whole.size - 30), computer),
    ("nonsense", computer),
    (kept_text(smooth[..5]), computer),
    (kept_text(hasty), computer),
    (whole.replace("[7800,4]", "[7800,7]"), computer),
    (whole.replace("[1400,0]", "[9000,0]"), computer),
    (whole.replace("10141", "240001"), computer),
  ] {
    tab.store(:local, "journey/appia", text)
    tab.reload()
    expect text_of(tab, "#best-appia") == "3 wreaths 0:50, 1 broken"
    tab.press_in("Drive the Via Appia", "enter")
    expect (text, text_of(tab, "#whose")) == (text, ghost)
  }
}

test "another tab's record changes the ghost at the next start, and not before" {
  tab = open_game()
  store_records(tab, [smooth_record])
  tab.store(:local, "journey/appia", kept_text(smooth))
  follow(tab, [(brake, 500)])
  expect text_of(tab, "#whose") == computer
  tab.press("r")
  expect text_of(tab, "#whose") == player
}

test "when storage is full, the record that's saved keeps its journey" {
  set_time_limit(5m)
  tab = open_game(on: coarse_desktop)
  store_records(tab, [Record { wreaths: 1, broken: 5, seconds: 49 }])
  tab.store(:local, "journey/appia", kept_text(hasty))
  tab.set_storage_full(true)
  follow(tab, smooth)
  wait(2s)
  expect text_of(tab, "#carved-time") == "Tempus L 50 seconds"
  tab.reload()
  tab.click("Drive the Via Appia")
  expect text_of(tab, "#whose") == player and kept(tab) == kept_text(hasty)
}

test "a journey of over 20 minutes sets a record, but has no ghost, and its replay is cut short" {
  set_time_limit(10m)
  tab = open_game(on: coarse_desktop)
  tab.store(:local, "journey/appia", kept_text(smooth))
  tab.resize(200, 100, pixel_ratio: coarse)
  follow(tab, [(brake, 250), (Levers {}, 1_200_000)] + hasty)
  tab.resize(800, 390, pixel_ratio: coarse)
  wait(2s)
  expect text_of(tab, "#record") == "Your best on this line." and kept(tab) is none

  tab.click("Watch it again")
  tab.type("Moment", "239800")
  expect text_of(tab, "#time dd") == "19:59 / 1:15" and tab.count(css("#cut-short")) == 0
  wait(3s)
  why = "The replay ends here, since only a journey's first 20 minutes are kept."
  expect text_of(tab, "#time dd") == "20:00 / 1:15" and text_of(tab, "#cut-short") == why

  // A later mishap can't be played, but its account can be read.
  tab.click("Run-in at 20:13")
  wait(1s)
  expect text_of(tab, "#time dd") == "20:00 / 1:15" and text_of(tab, "#cut-short") == why
  expect text_of(tab, "#account").ends_with("IV lost 2 jars; V lost 3 jars.")

  tab.press("r")
  expect text_of(tab, "#whose") == computer
  tab.reload()
  expect text_of(tab, "#best-appia small") == "20:49, 5 broken"
}
