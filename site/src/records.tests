import test_tabs { wait }
import ./helpers { drive_to_the_end, hurriedly, open_game, text_of }

with test_tabs

test "a journey isn't called the best if another tab did better while this one slept" {
  set_time_limit(5m)
  tab = open_game()
  better = `{"lines":{"appia":{"wreaths":3,"broken":0,"seconds":70}}}`
  tab.hide()
  tab.store(:local, "records", better, is_heard: false)
  tab.show()

  _ = drive_to_the_end(tab, :appia, hurriedly)
  wait(2s)
  expect text_of(tab, "#record") == "Your best: 3 wreaths, 1:10, 0 broken."
  expect tab.stored(:local, "records") == better
}

test "the tablet says what's kept for its line, whatever another tab saves" {
  set_time_limit(5m)
  tab = open_game()
  _ = drive_to_the_end(tab, :appia, hurriedly)
  wait(2s)

  // That took 42 seconds, broke 16 jars and won one wreath.
  for (wreaths, broken, seconds, expected) in [
    (1, 16, 42, "Your best on this line."),
    (1, 16, 41, "Your best: 1 wreath, 0:41, 16 broken."),
    (1, 15, 42, "Your best: 1 wreath, 0:42, 15 broken."),
    (2, 16, 42, "Your best: 2 wreaths, 0:42, 16 broken."),
  ] {
    var kept = Records {}
    kept.lines["appia"] = Best { wreaths, broken, seconds }
    kept.lines["latina"] = Best { wreaths: 3, broken: 0, seconds: 30 }
    tab.store(:local, "records", json.encode(kept))
    wait(250ms)
    expect text_of(tab, "#record") == expected
  }
}
