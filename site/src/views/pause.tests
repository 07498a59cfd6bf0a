import test_tabs { css, wait }
import ../helpers {
  expect_in_groove, expect_to_fit, hold_finger, hold_key, open_game, phone, pressures, text_of,
}

with test_tabs

test "a pause stops the clock and the train, and lets go of the levers" {
  tab = open_game()
  tab.key_down("right")
  wait(2_500ms)
  tab.press("escape")
  before = (text_of(tab, ".readouts dd"), text_of(tab, "#goal"))
  hold_key(tab, "down", 3s)
  expect (text_of(tab, ".readouts dd"), text_of(tab, "#goal")) == before

  tab.press("escape")
  wait(2s)
  expect text_of(tab, "#time dd") == "0:04 / 1:15" and pressures(tab) == "0% | 0% | 0%"
}

test "the pause stays up while Esc is held" {
  tab = open_game()
  hold_key(tab, "right", 500ms)
  tab.key_down("escape")
  wait(500ms)
  tab.key_repeat("escape")
  tab.key_up("escape")
  wait(2s)
  expect tab.is_visible("Carry on") and text_of(tab, "#time dd") == "0:00 / 1:15"
}

test "leaving the window pauses the game" {
  tab = open_game()
  hold_key(tab, "right", 500ms)
  tab.hide()
  wait(1m)
  tab.show()
  wait(1s)
  expect tab.is_visible("Carry on") and text_of(tab, "#time dd") == "0:00 / 1:15"
}

test "leaving the window before the first lever brings no pause" {
  tab = open_game()
  tab.hide()
  wait(10s)
  tab.show()
  wait(1s)
  expect not tab.is_visible("Carry on") and text_of(tab, "#time dd") == "0:00 / 1:15"
  hold_key(tab, "right", 1s)
  expect pressures(tab) == "0% | 0% | 40%"
}

test "after carrying on, Space is the brake, and doesn't press Pause again" {
  tab = open_game()
  tab.click("Pause")
  tab.click("Carry on")
  hold_key(tab, "space", 1s)
  expect pressures(tab) == "0% | 40% | 0%" and not tab.is_visible("Carry on")
}

test "a click outside the pause carries on" {
  tab = open_game()
  tab.hover("Sound")
  tab.press("escape")
  tab.pointer_down()
  tab.pointer_up()
  expect not tab.is_visible("Carry on") and tab.attribute("Sound", "aria-checked") == "true"
}

test "starting over, by the key or the button, puts the train back and waits" {
  tab = open_game()
  tab.key_down("right")
  wait(3s)
  (is_paused, by_key) = each((false, true), (true, true), (true, false))
  if is_paused { tab.click("Pause") }
  if by_key { tab.press("r") } else { tab.click("Start over") }

  wait(2s)
  expect text_of(tab, ".readouts dd") == "0 km/h | 0:00 / 1:15 | 0 / 2 | 0 / 0"
  expect text_of(tab, "#goal") == "Bovillae wants wagon II · 160 m"
  expect tab.attribute("Steam", "aria-pressed") == "false"
  tab.key_up("right")
  hold_key(tab, "right", 1s)
  expect pressures(tab) == "0% | 0% | 40%"
}

test "a journey that's given up leaves no record, and another line can be chosen" {
  tab = open_game()
  hold_key(tab, "right", 1s)
  tab.click("Pause")
  tab.click("All lines")
  expect text_of(tab, "#best-appia small") == "Not yet driven"
  tab.click("Drive the Via Campana")
  wait(300ms)
  hold_key(tab, "down", 1s)
  expect text_of(tab, "h1") == "Via Campana" and pressures(tab) == "0% | 40% | 0%"
}

test "the pause fits a phone either way, with the replay's button and the ghost's switch" {
  tab = open_game()
  hold_key(tab, "down", 500ms)
  tab.press("escape")
  expect tab.is_visible("Watch it again") and tab.is_visible("Ghost")
  expect tab.has_text(css("dialog"), "The porters make each wine delivery up to 12 jars")
  for (width, height) in [(390, 800), (800, 390)] { expect_to_fit(tab, width, height) }
}

test "by touch, the pause fits a phone either way, and a lower window still has its buttons" {
  set_time_limit(2m)
  (width, height) = each((800, 390), (390, 800), (844, 340), (667, 331), (568, 320))
  tab = open_game(on: phone(width, height))
  hold_finger(tab, "Steam", 1s)
  tab.tap("Pause")
  buttons = tab.bounding_boxes(css("dialog button"))
  expect buttons.map(box => box.height.round()) == List.filled(5, 44.0)
  expect_in_groove(tab, "button")

  // The explanation can be read from its start to its end, and scrolls only in the lower windows.
  (first, last) = (css("dialog li:first-child"), css("dialog li:last-child"))
  (title, start) = (tab.bounding_box(css("dialog h2")), tab.bounding_box(first))
  expect start.y >= title.y + title.height
  tab.scroll_by(first, 0.0, 1_000.0)
  end = tab.bounding_box(last)
  expect end.y >= title.y + title.height and end.y + end.height <= buttons[0].y
  expect height < 390 or tab.bounding_box(first) == start
  expect tab.bounding_boxes(css("dialog button")) == buttons
}
