import test_tabs { css, open_tab, wait }
import ./helpers { coarse, coarse_desktop, expect_in_groove, follow, open_game, phone, windows }
import ./rules/helpers as journeys { hasty }

with test_tabs

test "the canvas has sky above and grass below" {
  tab = open_tab("/")
  wait(100ms)
  (sky, grass) = (tab.color_at(css("canvas"), 5.0, 5.0), tab.color_at(css("canvas"), 5.0, 790.0))
  expect sky.b > sky.g > sky.r
  expect grass.g > grass.r > grass.b
}

test "the longest train's controls fit a phone, whichever way it's held" {
  (width, height) = each((360, 740), (740, 360))
  tab = open_game(line: "Via Augusta")
  tab.resize(width, height)
  wait(200ms)
  for box in tab.bounding_boxes(css("main button, .readouts, .orders, .gauge, .map")) {
    expect box.x >= 0.0 and box.x + box.width <= F64(width) and box.y + box.height <= F64(height)
  }

  expect tab.bounding_box(css("main > header")).height < 90.0

  tab.click("Pause")
  way_out = tab.bounding_box("Carry on")
  expect way_out.y + way_out.height <= F64(height)
}

test "in any window, the pause and the tablet open with every button whole and in sight" {
  set_time_limit(5m)
  (is_finished, is_touch) = (each(false, true), each(true, false))
  tab = open_game(on: if is_touch { phone(800, 390) } else { coarse_desktop })
  follow(tab, if is_finished { hasty } else { hasty[..1] }, by_touch: true)
  if is_finished { wait(2s) } else { tab.tap("Pause") }

  for (width, height) in windows() {
    tab.resize(width, height, pixel_ratio: coarse)
    expect_in_groove(tab, "h2, button")
  }
}

test "clicking and typing at random breaks nothing" {
  set_time_limit(5m)
  open_game().run_random_steps(40)
}
