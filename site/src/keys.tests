import test_tabs { BrowserTab, css, wait }
import ./helpers { coarse_desktop, follow, open_game, text_of }
import ./rules/helpers as journeys { hasty }

with test_tabs

// The screen that's up, and which of its levers and switches are over.
fn setting(tab: BrowserTab) -> List<Text> {
  ["h1", "dialog h2", "[aria-pressed=true] b"].map(selector => text_of(tab, selector))
    + ["sound {tab.count(css("[aria-checked=true]"))}"]
}

test "a key that's held does no more than it did as it went down" {
  set_time_limit(5m)
  in_pause = each(none, some("Carry on"), some("Start over"), some("All lines"))
  tab = open_game()
  tab.set_frame_rate(2)
  for in_cab in ["Steam", "Sound", "Pause"] {
    for key in ["escape", "enter", "space", "r", "m"] {
      // When the pause closes, the focus goes back to where it was in the cab.
      tab.focus(in_cab)
      if in_pause is some(button) {
        tab.press("escape")
        tab.focus(button)
      }

      tab.key_down(key)
      pressed = setting(tab)
      tab.key_repeat(key)
      expect (in_cab, key, setting(tab)) == (in_cab, key, pressed)
      tab.key_up(key)

      if tab.is_visible("Drive the Via Appia") { tab.press_in("Drive the Via Appia", "enter") }
      tab.press("r")
    }
  }
}

test "braking with Space at the last station leaves the sound off, whenever it's let go" {
  set_time_limit(5m)
  waits_for_tablet = each(false, true)
  tab = open_game(on: coarse_desktop)
  tab.click("Sound")
  follow(tab, hasty[..4])
  tab.key_down("space")
  wait(11s)
  for _ in 0..(if waits_for_tablet { 12 } else { 4 }) {
    wait(250ms)
    tab.key_repeat("space")
  }

  expect tab.is_visible(if waits_for_tablet { "Drive it again" } else { "Every station is served" })
  tab.key_up("space")
  wait(2s)
  expect tab.is_visible("Drive it again") and tab.attribute("Sound", "aria-checked") == "false"
  tab.reload()
  tab.click("Drive the Via Appia")
  expect tab.attribute("Sound", "aria-checked") == "false"
}

test "in a pause, a fresh press of Space carries on, though the last one braked" {
  set_time_limit(2m)
  tab = open_game(on: coarse_desktop)
  tab.key_down("space")
  wait(500ms)
  tab.click("Pause")
  tab.key_up("space")
  tab.focus("Carry on")
  tab.key_down("space")
  tab.key_repeat("space")
  tab.key_up("space")
  expect not tab.is_visible("Carry on")
}

test "a key that went down as a lever does nothing else, wherever the page and the focus go" {
  set_time_limit(5m)
  key = each("space", "enter", "left", "right", "down")
  tab = open_game(on: coarse_desktop)
  for (buttons, focused) in [
    ("Pause", "Carry on"),
    ("Pause", "Start over"),
    ("Pause", "Ghost"),
    ("Pause, Watch it again", "Moment"),
    ("Pause, Watch it again", "Back"),
    ("Pause, Watch it again", "Sound"),
    ("Pause, All lines", "Drive the Via Latina"),
    ("Pause, Carry on", "Sound"),
  ] {
    tab.focus("Brake")
    tab.key_down(key)
    wait(2s)
    for button in buttons.split_text(", ") { tab.fire_event(button, "click") }
    if focused == "Moment" { tab.type("Moment", "200") }

    // With Ctrl, a key is the browser's even at the levers.
    is_at_the_levers = buttons.ends_with("Carry on")
    if is_at_the_levers { tab.key_down("ctrl") }
    tab.focus(focused)
    before = tab.screen()
    tab.key_repeat(key)
    if is_at_the_levers { tab.key_up("ctrl") }
    tab.key_up(key)
    expect (focused, tab.screen()) == (focused, before)

    if buttons.ends_with("All lines") { tab.fire_event("Drive the Via Appia", "click") }
    tab.press("r")
  }
}

test "a lever's key that's held through a pause takes hold again as it repeats" {
  set_time_limit(2m)
  tab = open_game(on: coarse_desktop)
  tab.key_down("space")
  tab.click("Pause")
  tab.key_repeat("space")
  tab.click("Carry on")
  tab.key_repeat("space")
  expect text_of(tab, "[aria-pressed=true] b") == "Brake"
  tab.key_up("space")
  expect text_of(tab, "[aria-pressed=true] b") == "" and not tab.is_visible("Carry on")
}

test "during the last cheer and at the menu, R, M and Esc do nothing, though G works" {
  set_time_limit(5m)
  tab = open_game(on: coarse_desktop)
  follow(tab, hasty)
  for key in ["r", "m", "escape"] { tab.press(key) }
  expect tab.is_visible("Every station is served") and text_of(tab, "#time dd") == "0:49 / 1:15"
  expect tab.attribute("Sound", "aria-checked") == "true" and not tab.is_visible("Carry on")
  expect tab.count(css("#whose")) == 1
  tab.press("g")
  expect tab.count(css("#whose")) == 0

  wait(2s)
  expect tab.is_visible("Drive it again") and tab.count(css("#finish")) == 0
  tab.press("escape")
  for key in ["r", "m"] { tab.press(key) }
  expect text_of(tab, "#best-appia") == "1 wreath 0:49, 5 broken"
  tab.click("Drive the Via Appia")
  expect tab.attribute("Sound", "aria-checked") == "true"
}

test "each screen has its own shortcuts" {
  expect Screen.all.map(place => {
    "{place.name}: {commands_on[Int(place)].map(command => command.keys).join(" ")}"
  })
    == [
      "menu: g",
      "levers: escape r w m g",
      "pause: escape r w m g",
      "cheer: g",
      "tablet: r m g",
      "replay: escape r m g",
    ]
}
