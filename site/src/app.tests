import test_tabs { css, open_tab, wait }

test "the park is painted under a blue sky" with test_tabs {
  tab = open_tab("/")
  wait(100ms)
  (sky, grass) =
    (tab.color_at(css("canvas"), 640.0, 2.0), tab.color_at(css("canvas"), 100.0, 600.0))
  expect sky.b > sky.g > sky.r
  expect grass.g > grass.r > grass.b
}
