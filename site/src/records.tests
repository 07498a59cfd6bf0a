import test_tabs { wait }
import ./helpers { drive_to_the_end, hurriedly, open_game, text_of }

with test_tabs

test "a journey isn't called the best if another tab did better while this one slept" {
  set_time_limit(5m)
  tab = open_game()
  better = `{"lines":{"appia":{"wreaths":3,"broken":0,"seconds":70}}}`
  tab.hide()
  tab.store(:local, "records", better, is_heard: false)
  tab.show()

  _ = drive_to_the_end(tab, :appia, hurriedly)
  wait(2s)
  expect text_of(tab, "#record") == "Your best: 3 wreaths, 1:10, 0 broken."
  expect tab.stored(:local, "records") == better
}
