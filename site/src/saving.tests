import test_tabs { BrowserTab, css, role, wait }
import ./helpers {
  coarse, coarse_desktop, follow, hold_finger, hold_key, is_within, open_game, phone, pressures,
  text_of, windows,
}
import ./rules/helpers as journeys { hasty, wild }

with test_tabs

fn is_told(tab: BrowserTab) -> Bool {
  tab.texts(role(:alert)) == ["Your changes couldn't be saved on this device. Dismiss"]
}

test "with a failed save's notice up, every part of each lever can be pressed, and so can Pause" {
  set_time_limit(2m)
  (width, height) = each((390, 800), (800, 390))
  tab = open_game(on: phone(width, height))
  tab.set_storage_full(true)
  tab.tap("Sound")
  expect is_told(tab)
  hold_finger(tab, "Brake", 1s)
  expect pressures(tab) == "0% | 40% | 0%"

  for lever in ["Reverse", "Brake", "Steam"] {
    box = tab.bounding_box(lever)
    for (x, y) in [(0.05, 0.1), (0.95, 0.1), (0.5, 0.5), (0.05, 0.9), (0.95, 0.9)] {
      tab.finger_down(lever, x * box.width, y * box.height)
      expect text_of(tab, "[aria-pressed=true] b") == lever
      tab.finger_up()
    }
  }

  expect is_told(tab)
  tab.tap("Pause")
  expect tab.is_visible("Carry on")
}

test "after a journey that couldn't be saved, the tablet, the replay and the levers all work" {
  set_time_limit(5m)
  (width, height) = each((390, 800), (800, 390))
  tab = open_game(on: phone(width, height))
  tab.set_storage_full(true)
  follow(tab, hasty, by_touch: true)
  wait(2s)
  expect is_told(tab) and tab.is_visible("Drive it again")

  tab.tap("Watch it again")
  wait(1s)
  tab.tap("Moment")
  expect is_told(tab) and text_of(tab, "#time dd") == "0:24 / 1:15"
  tab.tap("Back")
  wait(1s)
  tab.tap("Drive it again")
  for (lever, expected) in [
    ("Reverse", "40% | 0% | 0%"), ("Brake", "0% | 40% | 0%"), ("Steam", "0% | 0% | 40%"),
  ] {
    wait(1s)
    hold_finger(tab, lever, 1s)
    expect is_told(tab) and pressures(tab) == expected
  }
}

type Screen = menu | cab | pause | replay | tablet

// The longest train has just snapped a chain, so the orders and the replay have much to say.
fn open_screen(screen: Screen) -> BrowserTab {
  tab = open_game(
    line: if screen == :tablet { "Via Appia" } else { "Via Augusta" },
    on: phone(800, 390),
  )
  follow(tab, if screen == :tablet { hasty } else { wild }, by_touch: true)
  if screen is (:menu | :pause | :replay) { tab.tap("Pause") }
  wait(2s)
  if screen == :menu { tab.tap("All lines") }
  if screen == :replay {
    tab.tap("Watch it again")
    wait(1s)
    tab.tap("Run-in at 0:05")
  }

  tab
}

test "on any screen and in any window, the notice can be dismissed, and is in nothing's way" {
  set_time_limit(5m)
  screen = each(Screen.all)
  tab = open_screen(screen)
  tab.set_storage_full(true)
  needed = css(
    if screen is (:pause | :tablet) {
      "dialog :is(h2, .inscription, footer button)"
    } else {
      "main :is(button, input, .gauge, .orders, .readouts):not([role=alert] *)"
    }
  )

  for (width, height) in windows() {
    tab.resize(width, height, pixel_ratio: coarse)
    (window, before) = (tab.bounding_box(css("main")), tab.bounding_boxes(needed))
    tab.press("g")
    expect is_told(tab)
    notice = tab.bounding_box(role(:alert))
    expect is_within(notice, window) and notice.height < 50.0
    for i, box in tab.bounding_boxes(needed) {
      // Nor may it push anything out of the window.
      is_pushed_out = is_within(before[i], window) and not is_within(box, window)
      expect (window, box.overlaps(notice), is_pushed_out) == (window, false, false)
    }

    tab.tap("Dismiss")
    expect tab.count(role(:alert)) == 0
  }
}

test "whatever fails to save is told of each time, until it's dismissed or has been saved" {
  set_time_limit(5m)
  (key, other) = each(("m", "g"), ("g", "m"))
  tab = open_game(on: coarse_desktop)
  tab.set_storage_full(true)
  for _ in 0..2 {
    tab.press(key)
    wait(1s)
    expect is_told(tab)
    tab.click("Dismiss")
    expect tab.count(role(:alert)) == 0
  }

  tab.press(key)
  tab.set_storage_full(false)
  tab.press(other)
  wait(20s)
  expect is_told(tab)
  tab.press(key)
  expect tab.count(role(:alert)) == 0
}

test "a switch that can't be saved still works, and the notice stays until each has been saved" {
  tab = open_game(on: coarse_desktop)
  tab.set_storage_full(true)
  for key in ["g", "m"] { tab.press(key) }
  expect tab.count(css("#whose")) == 0 and tab.attribute("Sound", "aria-checked") == "false"
  expect is_told(tab)

  tab.set_storage_full(false)
  tab.press("g")
  expect tab.count(css("#whose")) == 1 and is_told(tab)
  tab.press("m")
  expect tab.attribute("Sound", "aria-checked") == "true" and tab.count(role(:alert)) == 0
}

test "a second finger dismisses the notice, and the keys still work the levers afterward" {
  set_time_limit(2m)
  tab = open_game(on: phone(800, 390))
  tab.set_storage_full(true)
  tab.tap("Sound")
  tab.finger_down("Brake", 20.0, 20.0, finger: 1)
  tab.finger_down("Dismiss", 10.0, 10.0, finger: 2)
  tab.finger_up(finger: 2)
  wait(1s)
  expect tab.count(role(:alert)) == 0 and pressures(tab) == "0% | 40% | 0%"
  tab.finger_up(finger: 1)

  tab.press("m")
  tab.press_in("Dismiss", "enter")
  hold_key(tab, "right", 1s)
  expect tab.count(role(:alert)) == 0 and pressures(tab) == "0% | 0% | 40%"
}
