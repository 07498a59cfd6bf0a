import test_tabs { BrowserTab, becomes_true, css, wait }
import ../helpers { hold_key, open_game, text_of }

with test_tabs

// From the engine backward.
fn grips(tab: BrowserTab) -> List<Text> {
  [2, 3, 4, 5, 6].map(n => {
    tab.attribute(css(".gauge svg > g:nth-of-type({n}) > .link"), "data-grip") else "missing"
  })
}

test "the gauge lists each wagon's load, and marks the one that's wanted" {
  tab = open_game()
  expect text_of(tab, ".gauge .number") == "I | II | III | IV | V"
  expect text_of(tab, ".gauge .load") == "12 jars | 12 jars | senators | 12 jars | 12 jars"
  expect text_of(tab, ".gauge .wanted .number") == "II"
}

test "steam draws the chains taut from the front, and the brake bunches the wagons" {
  tab = open_game()
  expect grips(tab) == List.filled(5, Text("slack"))

  tab.key_down("right")
  expect becomes_true(2s, () => grips(tab)[0] == "taut")
  expect grips(tab)[4] == "slack"
  expect becomes_true(6s, () => grips(tab).all(grip => grip == "taut"))
  stretched = tab.bounding_boxes(css(".gauge .car"))

  tab.key_up("right")
  tab.key_down("down")
  expect becomes_true(6s, () => grips(tab).all(grip => grip == "touching"))
  bunched = tab.bounding_boxes(css(".gauge .car"))
  expect stretched[5].x < bunched[5].x < bunched[0].x < stretched[0].x
}
