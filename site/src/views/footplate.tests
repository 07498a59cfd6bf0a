import test_tabs { css, wait }
import ../helpers { hold_key, open_game, pressures, text_of }

with test_tabs

test "the clock waits for the first lever" {
  tab = open_game()
  wait(3s)
  expect text_of(tab, ".readouts dd") == "0 km/h | 0:00 / 1:15 | 0 / 2 | 0 / 0"
  hold_key(tab, "down", 2_500ms)
  expect text_of(tab, "#time dd") == "0:02 / 1:15"
}

test "each key builds its own pressure while it's held, which then falls away" {
  (key, expected) =
    each(("left", "40% | 0% | 0%"), ("space", "0% | 40% | 0%"), ("d", "0% | 0% | 40%"))
  tab = open_game()
  hold_key(tab, key, 1s)
  expect pressures(tab) == expected
  wait(600ms)
  expect pressures(tab) == "0% | 0% | 0%"
}

test "steam moves the train, and the brake stops it" {
  tab = open_game()
  hold_key(tab, "right", 3s)
  expect text_of(tab, "#speed dd") == "17 km/h"
  hold_key(tab, "down", 8s)
  expect text_of(tab, "#speed dd") == "0 km/h"
}

test "a lever that two keys hold stays over until both are let go" {
  tab = open_game()
  tab.key_down("down")
  hold_key(tab, "space", 500ms)
  wait(500ms)
  expect pressures(tab) == "0% | 40% | 0%"
}

test "Enter holds the lever that has the focus, until it's let go" {
  tab = open_game()
  tab.focus("Brake")
  tab.key_down("enter")
  wait(500ms)
  tab.key_repeat("enter")
  wait(500ms)
  expect pressures(tab) == "0% | 40% | 0%"
  tab.key_up("enter")
  wait(600ms)
  expect pressures(tab) == "0% | 0% | 0%"
}

test "a pointer that slides off a lever holds it until it lifts" {
  tab = open_game()
  tab.hover("Steam")
  tab.pointer_down()
  tab.point_at(css("canvas"), 100.0, 200.0)
  wait(1s)
  expect tab.attribute("Steam", "aria-pressed") == "true"
  tab.pointer_up()
  expect tab.attribute("Steam", "aria-pressed") == "false"
}

test "two fingers hold two levers, and an interrupted touch lets go of both" {
  tab = open_game()
  tab.finger_down("Steam", 20.0, 20.0, finger: 1)
  tab.finger_down("Brake", 20.0, 20.0, finger: 2)
  wait(1s)
  expect pressures(tab) == "0% | 40% | 40%"
  tab.cancel_touch()
  wait(600ms)
  expect pressures(tab) == "0% | 0% | 0%"
}

test "the browser's own shortcuts don't pull a lever" {
  tab = open_game()
  tab.key_down("ctrl")
  hold_key(tab, "d", 1s)
  expect pressures(tab) == "0% | 0% | 0%"
}

test "a second finger presses Pause while the first holds a lever" {
  tab = open_game()
  tab.finger_down("Steam", 20.0, 20.0, finger: 1)
  wait(500ms)
  tab.finger_down("Pause", 10.0, 10.0, finger: 2)
  tab.finger_up(finger: 2)
  tab.finger_up(finger: 1)
  wait(1s)
  expect tab.is_visible("Carry on")
  tab.tap("Carry on")
  expect not tab.is_visible("Carry on") and tab.count(css("[aria-pressed=true]")) == 0
}

test "a bare click on Steam starts the clock, and gives a little steam" {
  tab = open_game()
  tab.set_frame_rate(40)
  wait(1s)
  tab.fire_event("Steam", "click")
  var seen = List<Text>()
  for _ in 0..44 {
    wait(25ms)
    seen.push(pressures(tab))
  }

  expect seen.has("0% | 0% | 10%") and not seen.has("0% | 0% | 11%")
  expect pressures(tab) == "0% | 0% | 0%" and text_of(tab, "#time dd") == "0:01 / 1:15"
}

test "Shift neither sticks a lever's key nor keeps it from working" {
  tab = open_game()
  tab.key_down("a")
  wait(500ms)
  tab.key_down("shift")
  wait(500ms)
  expect pressures(tab) == "40% | 0% | 0%"
  tab.key_up("a")
  wait(500ms)
  expect pressures(tab) == "0% | 0% | 0%"
  hold_key(tab, "s", 1s)
  expect pressures(tab) == "0% | 40% | 0%"
}
