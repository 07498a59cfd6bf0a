import test_tabs { BrowserTab, css, role, wait }
import ./helpers { follow_by_touch, hold_finger, open_phone, pressures, text_of }
import ./rules/helpers as journeys { hasty }

with test_tabs

fn is_told(tab: BrowserTab) -> Bool {
  tab.texts(role(:alert)) == ["Your changes couldn't be saved on this device. Dismiss"]
}

test "with a failed save's notice up, every part of each lever can be pressed, and so can Pause" {
  set_time_limit(2m)
  (width, height) = each((390, 800), (800, 390))
  tab = open_phone(width, height)
  tab.set_storage_full(true)
  tab.tap("Sound")
  expect is_told(tab)
  hold_finger(tab, "Brake", 1s)
  expect pressures(tab) == "0% | 40% | 0%"

  for lever in ["Reverse", "Brake", "Steam"] {
    box = tab.bounding_box(lever)
    for (x, y) in [(0.05, 0.1), (0.95, 0.1), (0.5, 0.5), (0.05, 0.9), (0.95, 0.9)] {
      tab.finger_down(lever, x * box.width, y * box.height)
      expect text_of(tab, "[aria-pressed=true] b") == lever
      tab.finger_up()
    }
  }

  expect is_told(tab)
  tab.tap("Pause")
  expect tab.is_visible("Carry on")
}

test "after a journey that couldn't be saved, the tablet, the replay and the levers all work" {
  set_time_limit(5m)
  (width, height) = each((390, 800), (800, 390))
  tab = open_phone(width, height)
  tab.set_storage_full(true)
  follow_by_touch(tab, hasty)
  wait(2s)
  expect is_told(tab) and tab.is_visible("Drive it again")

  tab.tap("Watch it again")
  wait(1s)
  tab.tap("Moment")
  expect is_told(tab) and text_of(tab, "#time dd") == "0:24 / 1:15"
  tab.tap("Back")
  wait(1s)
  tab.tap("Drive it again")
  for (lever, expected) in [
    ("Reverse", "40% | 0% | 0%"), ("Brake", "0% | 40% | 0%"), ("Steam", "0% | 0% | 40%"),
  ] {
    wait(1s)
    hold_finger(tab, lever, 1s)
    expect is_told(tab) and pressures(tab) == expected
  }
}
