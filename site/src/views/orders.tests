import test_tabs { css, wait }
import ../helpers { hold_key, open_game, text_of }
import ../rules/helpers as journeys
import ../rules/journey { Journey }
import ../rules/levers { Levers }
import ../rules/lines { line_of }
import ../rules/tally { tally_of }

with test_tabs

test "the goal counts down the meters, and notices an overshoot" {
  tab = open_game()

  // Wagon II starts six spacings of 4.975 m along, and Bovillae is at 190 m.
  expect text_of(tab, "#goal") == "Bovillae wants wagon II · 160 m"
  hold_key(tab, "right", 17s)
  wait(1s)
  expect text_of(tab, "#goal").ends_with("m past Bovillae")
  expect text_of(tab, "#hint") == "Reverse to the platform."
}

test "a snapped chain is announced, shown on the gauge and counted as an upset" {
  set_time_limit(2m)
  tab = open_game(line: "Via Augusta")
  var twin = Journey(line_of(:augusta))
  for key in ["left", "right", "left", "right"] {
    hold_key(tab, key, 4s)
    journeys.hold(edit twin, Levers { astern: key == "left", ahead: key == "right" }, 800)
  }

  expect twin.snaps == 1 and tally_of(twin).tumbles == 2
  expect text_of(tab, "#goal") == "The chain to wagon IV has snapped"
  expect tab.count(css(".gauge .parted")) == 1 and text_of(tab, "#upsets dd") == "3 / 0"
}
