import test_tabs { css, open_blank_tab, open_tab, wait }
import ../helpers { Record, hold_key, open_game, store_records, text_of }

with test_tabs

test "each card starts its own line" {
  (name, goal, time) = each(
    ("Via Latina", "Tusculum wants wagon IV · 195 m", "0:00 / 1:55"),
    ("Via Augusta", "Tridentum wants wagon VIII · 280 m", "0:00 / 3:10"),
  )
  tab = open_game(line: name)
  expect [text_of(tab, "h1"), text_of(tab, "#goal"), text_of(tab, "#time dd")] == [name, goal, time]
}

test "the levers do nothing at the menu, and Enter starts the first line" {
  tab = open_tab("/")
  hold_key(tab, "right", 200ms)
  expect text_of(tab, "h1") == "The Aqueduct Express"
  tab.press("enter")
  expect text_of(tab, "h1") == "Via Appia"
}

test "a double click on a card doesn't start the clock" {
  tab = open_tab("/")
  tab.set_frame_rate(10)

  // Reverse appears under this part of the card.
  tab.point_at("Drive the Via Latina", 100.0, 140.0)
  tab.double_click("Drive the Via Latina")
  wait(3s)
  expect text_of(tab, "#time dd") == "0:00 / 1:55"
}

test "the cards show what was saved, and the focus goes to the first line that hasn't been driven" {
  tab = open_blank_tab()
  store_records(tab, [Record { wreaths: 2, broken: 5, seconds: 64 }])
  tab.visit("/")
  expect text_of(tab, "#best-appia small") == "1:04, 5 broken"
  expect tab.count(css("#best-appia .won")) == 2 and tab.count(css(".won")) == 2
  expect tab.is_focused("Drive the Via Latina")
}

test "records that can't be read count as none" {
  tab = open_blank_tab()
  store_records(tab, [Record { wreaths: 9, broken: 5, seconds: 64 }])
  tab.visit("/")
  expect text_of(tab, "#best-appia small") == "Not yet driven"
}

test "the computer's driver goes on to the next line, and sets no record" {
  set_time_limit(5m)
  tab = open_tab("/")
  tab.resize(400, 300)
  tab.set_frame_rate(4)
  wait(70s)
  expect tab.name_of(css("canvas")) == "The train on the Via Latina"
  expect tab.stored(:local, "records") is none
}
