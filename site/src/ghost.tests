import test_tabs { BrowserTab, css, open_tab, wait }
import ./helpers { coarse_desktop, color_in_scene, follow, open_game, start_line, text_of }
import ./rules/computer_driver
import ./rules/helpers as journeys { brake, steam }
import ./rules/journey { Journey }
import ./rules/units { in_meters }

with test_tabs

// Where the map puts the ghost's engine on the Via Appia, in meters.
fn place_on_map(tab: BrowserTab) -> F64 {
  (map, ring) = (tab.bounding_box(css(".map")), tab.bounding_box(css(".map .ring")))
  (ring.x + ring.width / 2.0 - map.x) / map.width * 400.0
}

fn computer_at(route: Route, ms: Int) -> Journey {
  computer_driver.log_of(line_of(route), ms).journey
}

fn engine_of(journey: Journey) -> F64 { in_meters(journey.train.cars[0].at) }

test "the ghost goes by the player's clock, and neither the menu nor a replay has one" {
  set_time_limit(2m)
  tab = open_game(on: coarse_desktop)
  wait(5s)
  expect text_of(tab, "#whose") == "Ghost: the computer's driver"
  expect place_on_map(tab).is_near(39.8, 0.5)

  follow(tab, [(brake, 10_000)])
  tab.press("escape")
  wait(5s)
  expect place_on_map(tab).is_near(engine_of(computer_at(:appia, 10_000)), 0.5)

  tab.click("Watch it again")
  wait(2s)
  expect tab.count(css(".ring, #whose")) == 0
  tab.press("escape")
  expect place_on_map(tab).is_near(engine_of(computer_at(:appia, 10_000)), 0.5)
  tab.click("All lines")
  expect tab.count(css(".ring, #whose")) == 0
}

test "G or the pause's switch hides the ghost, which is remembered, and it keeps up unseen" {
  set_time_limit(2m)
  tab = open_game(on: coarse_desktop)
  tab.press("escape")
  expect tab.attribute("Ghost", "aria-checked") == "true"
  if each(true, false) { tab.press("g") } else { tab.click("Ghost") }
  expect tab.attribute("Ghost", "aria-checked") == "false" and tab.count(css(".ring, #whose")) == 0

  tab.reload()
  start_line(tab, on: coarse_desktop)
  follow(tab, [(steam, 10_000)])
  expect tab.count(css(".ring, #whose")) == 0
  tab.press("g")
  expect place_on_map(tab).is_near(engine_of(computer_at(:appia, 10_000)), 0.5)
}

test "G works at the menu too" {
  tab = open_tab("/")
  tab.press("g")
  tab.click("Drive the Via Appia")
  expect tab.is_visible("Steam") and tab.count(css("#whose")) == 0
}

test "the ghost is see-through on the canvas, and leaves the player's chains as they were" {
  set_time_limit(2m)
  route = each(Route.appia, :augusta)
  tab = open_game(line: line_of(route).name, on: coarse_desktop)
  follow(tab, [(brake, 6_500)])
  tab.press("escape")
  tab.resize(900, 600)

  // The player hasn't moved. The ghost's engine is clear ahead, and its wagons are alongside.
  (player, x) = (Journey(line_of(route)), engine_of(computer_at(route, 6_500)))
  expect engine_of(player) + 5.0 < x < engine_of(player) + 20.0
  var points: List<(F64, F64)> = [(x, -1.5)]
  for car in player.train.cars[1..4] {
    points += [-1.1, -0.9, -0.6, -0.3].map(down => (in_meters(car.at) + 2.49, down))
  }

  var views = List<List<Text>>()
  for _ in 0..2 {
    wait(250ms)
    views.push(points.map(((along, down)) => color_in_scene(tab, player, along, down)))
    tab.press("g")
  }

  (haunted, clear) = (views[0], views[1])
  expect haunted[0] != clear[0] and haunted[0] != "#e8f8ff" and haunted[1..] == clear[1..]
}
