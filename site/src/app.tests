import test_tabs { css, open_tab, wait }

test "the canvas has sky above and grass below" with test_tabs {
  tab = open_tab("/")
  wait(100ms)
  (sky, grass) = (tab.color_at(css("canvas"), 5.0, 5.0), tab.color_at(css("canvas"), 5.0, 790.0))
  expect sky.b > sky.g > sky.r
  expect grass.g > grass.r > grass.b
}
