import test_tabs { BrowserTab, css, open_tab, wait }

// Opens the first line in a small window, at ten frames a second, so that long runs are quick.
pub fn open_game() -> BrowserTab {
  tab = open_tab("/")
  tab.resize(900, 600)
  tab.set_frame_rate(10)
  wait(300ms)
  tab
}

pub fn text_of(tab: BrowserTab, selector: Str) -> Text { tab.texts(css(selector)).join(" | ") }

pub fn hold_key(tab: BrowserTab, key: Str, time: Duration) {
  tab.key_down(key)
  wait(time)
  tab.key_up(key)
}

// The percentages on the reverse, brake and steam levers.
pub fn pressures(tab: BrowserTab) -> Text { text_of(tab, ".lever small") }
