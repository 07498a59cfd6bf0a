import test_tabs
import ./helpers { open_game }

test "sound is switched by its button or its key, and the choice is remembered" with test_tabs {
  tab = open_game()
  tab.press("w")
  expect tab.attribute("Sound", "aria-checked") == "true"
  tab.click("Sound")
  tab.reload()
  tab.click("Drive the Via Appia")
  expect tab.attribute("Sound", "aria-checked") == "false"
  tab.press("m")
  expect tab.attribute("Sound", "aria-checked") == "true"
}
