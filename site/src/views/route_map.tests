import test_tabs { css }
import ../helpers { coarse_desktop, follow, open_game, text_of }
import ../rules/helpers as journeys { logged, reverse_gear, steam, wild }

with test_tabs

test "the map puts the stations and the engine where they are on the line" {
  tab = open_game()
  map = tab.bounding_box(css(".map"))
  expect text_of(tab, ".map .stop") == "II | V"

  // The line is 400 m long, and the engine starts 39.8 m along it.
  stops = tab.bounding_boxes(css(".map .stop"))
  expect stops.map(stop => ((stop.x - map.x) / map.width * 400.0).round()) == [190.0, 350.0]
  engine = tab.bounding_box(css(".map .engine"))
  expect ((engine.x + engine.width / 2.0 - map.x) / map.width * 400.0).round() == 40.0

  // The hills crest at 120 m and 270 m, which are 30% and 67.5% of the way along.
  points = tab.attribute(css(".map polygon"), "points") else ""
  expect points.contains(" 0,78.9 ") and points.contains(" 30,56 ") and points.contains(" 100,88 ")
}

test "higher ground is higher on the map" {
  track = Track.of([(0, 2.0), (50, 10.0), (100, 6.0)])
  expect [0.0, 50.0, 100.0].map(x => down(track, x)) == [88.0, 24.0, 56.0]
}

test "each mishap is marked as it happens, where its first wagon was, until the next journey" {
  set_time_limit(2m)
  tab = open_game(line: "Via Augusta", on: coarse_desktop)
  expect tab.count(css(".map .mark")) == 0
  follow(tab, [(reverse_gear, 4_000)])
  expect text_of(tab, ".map .mark") == "■"
  follow(tab, [(steam, 15_000)])
  expect text_of(tab, ".map .mark") == "■ | ■ | ▲"

  // The line is 950 m long.
  map = tab.bounding_box(css(".map"))
  for i, mishap in logged(:augusta, wild).mishaps {
    mark = tab.bounding_boxes(css(".map .mark"))[i]
    x = (mark.x + mark.width / 2.0 - map.x) / map.width * 950.0
    expect x.is_near(in_meters(mishap.first().at), 1.0)
  }

  tab.press("r")
  expect tab.count(css(".map .mark")) == 0
}
