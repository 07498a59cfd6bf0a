import test_tabs { BrowserTab, css, wait }
import ./helpers { open_game, text_of }

with test_tabs

// The screen that's up, and which of its levers and switches are over.
fn setting(tab: BrowserTab) -> List<Text> {
  ["h1", "dialog h2", "[aria-pressed=true] b"].map(selector => text_of(tab, selector))
    + ["sound {tab.count(css("[aria-checked=true]"))}"]
}

test "a key that's held does no more than it did as it went down" {
  set_time_limit(5m)
  in_pause = each(none, some("Carry on"), some("Start over"), some("All lines"))
  tab = open_game()
  tab.set_frame_rate(2)
  for in_cab in ["Steam", "Sound", "Pause"] {
    for key in ["escape", "enter", "space", "r", "m"] {
      // When the pause closes, the focus goes back to where it was in the cab.
      tab.focus(in_cab)
      if in_pause is some(button) {
        tab.press("escape")
        tab.focus(button)
      }

      tab.key_down(key)
      pressed = setting(tab)
      tab.key_repeat(key)
      expect (in_cab, key, setting(tab)) == (in_cab, key, pressed)
      tab.key_up(key)

      if tab.is_visible("Drive the Via Appia") { tab.press_in("Drive the Via Appia", "enter") }
      tab.press("r")
    }
  }
}
