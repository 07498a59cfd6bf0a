import test_tabs { BrowserTab, css, wait }
import ./helpers { follow, open_game, phone, text_of }
import ./rules/helpers as journeys { hasty }

with test_tabs

// Presses a point of the window with the mouse or a finger, and returns whether it held a lever.
fn does_pull(tab: BrowserTab, x: F64, y: F64, is_touch: Bool) -> Bool {
  on_top = css(if tab.count(css("dialog")) > 0 { "dialog" } else { "main" })
  corner = tab.bounding_box(on_top)
  if is_touch {
    tab.finger_down(on_top, x - corner.x, y - corner.y)
  } else {
    tab.point_at(on_top, x - corner.x, y - corner.y)
    tab.pointer_down()
  }

  is_held = tab.count(css("[aria-pressed=true]")) > 0
  if is_touch { tab.finger_up() } else { tab.pointer_up() }
  is_held
}

test "a double press never pulls a lever that it uncovers, though a later press does" {
  set_time_limit(5m)
  (button, is_touch) = (each("Drive the Via Appia", "Carry on", "Start over"), each(false, true))
  tab = open_game()

  // On a phone that's held sideways, each of those buttons lies over a lever.
  tab.resize(740, 360)
  lever_boxes = tab.bounding_boxes(css(".lever"))
  tab.press("escape")
  if button == "Drive the Via Appia" { tab.press_in("All lines", "enter") }

  wait(1s)
  box = tab.bounding_box(button)
  lever = lever_boxes.first_where(other => other.overlaps(box)) else panic("no lever is under it")
  x = (max(box.x, lever.x) + min(box.x + box.width, lever.x + lever.width)) / 2.0
  y = (max(box.y, lever.y) + min(box.y + box.height, lever.y + lever.height)) / 2.0
  expect not does_pull(tab, x, y, is_touch)
  wait(200ms)
  expect not does_pull(tab, x, y, is_touch)
  wait(2s)
  expect text_of(tab, "#time dd") == "0:00 / 1:15"

  // Quick presses on a lever all count.
  expect does_pull(tab, x, y, is_touch) and does_pull(tab, x, y, is_touch)
}

test "a finger that came down on a lever presses no button that has covered it by the time it lifts" {
  set_time_limit(2m)
  button = each("Start over", "Carry on", "Watch it again", "All lines", "Ghost")
  tab = open_game(on: phone(800, 390))
  follow(tab, hasty[..1])
  tab.press("escape")
  (paused, box) = (tab.screen(), tab.bounding_box(button))
  tab.press("escape")

  (x, y) = (box.x + box.width / 2.0, box.y + box.height - 5.0)
  tab.finger_down(css("main"), x, y)
  expect tab.count(css(".lever[aria-pressed=true]")) == 1
  tab.press("escape")
  tab.finger_up()
  expect tab.screen() == paused
}

test "a lever that's somewhere else can be pulled straight after carrying on" {
  tab = open_game()
  tab.click("Pause")
  tab.click("Carry on")
  tab.hover("Steam")
  tab.pointer_down()
  expect tab.attribute("Steam", "aria-pressed") == "true"
}

test "a second finger works each button of the cab and the pause, just as a lone one does" {
  set_time_limit(5m)
  tab = open_game()
  tab.set_frame_rate(2)
  if each(true, false) { tab.finger_down("Brake", 20.0, 20.0, finger: 1) }

  var seen = List<Text>()
  for button in [
    "Sound", "Pause", "Carry on", "Sound", "Pause", "Start over", "Pause", "All lines",
  ] {
    wait(600ms)
    tab.finger_down(button, 10.0, 10.0, finger: 2)
    tab.finger_up(finger: 2)
    is_muted = tab.count(css("[aria-checked=false]")) > 0
    screen = if tab.is_visible("Carry on") {
      "pause"
    } else if tab.is_visible("Drive the Via Appia") {
      "menu"
    } else {
      "cab"
    }

    seen.push(if is_muted and screen == "cab" { "muted" } else { screen })
  }

  expect seen == ["muted", "pause", "muted", "cab", "pause", "cab", "pause", "menu"]
}

test "a second finger that slides off a button doesn't press it" {
  tab = open_game()
  tab.finger_down("Brake", 20.0, 20.0, finger: 1)
  tab.finger_down("Pause", 10.0, 10.0, finger: 2)
  tab.finger_move("Pause", 10.0, 150.0, finger: 2)
  tab.finger_up(finger: 2)
  expect not tab.is_visible("Carry on")
}

test "a bare click holds any lever for a quarter of a second, and a press only while it lasts" {
  set_time_limit(5m)
  tab = open_game()
  tab.set_frame_rate(2)
  for lever in ["Reverse", "Brake", "Steam"] {
    wait(1s)
    for way in ["mouse", "finger", "enter", "space"] {
      match way {
        "mouse" => tab.click(lever)
        "finger" => tab.tap(lever)
        else => tab.press_in(lever, way)
      }

      expect (way, text_of(tab, "[aria-pressed=true] b")) == (way, "")
      tab.fire_event(lever, "click")
      wait(240ms)
      expect (way, text_of(tab, "[aria-pressed=true] b")) == (way, lever)
      wait(20ms)
      expect text_of(tab, "[aria-pressed=true] b") == ""
    }
  }
}
