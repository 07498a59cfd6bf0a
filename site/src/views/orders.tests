import test_tabs { wait }
import ../helpers { hold_key, open_game, text_of }

with test_tabs

test "the goal counts down the meters, and notices an overshoot" {
  tab = open_game()

  // Wagon II starts six spacings of 4.975 m along, and Bovillae is at 190 m.
  expect text_of(tab, "#goal") == "Bovillae wants wagon II · 160 m"
  hold_key(tab, "right", 17s)
  wait(1s)
  expect text_of(tab, "#goal").ends_with("m past Bovillae")
  expect text_of(tab, "#hint") == "Reverse to the platform."
}
