import test_tabs { css, open_tab, wait }

test "the first blister is lit from the left" with test_tabs {
  tab = open_tab("/")
  wait(300ms)
  scale = tab.bounding_box(css("canvas")).width / 100.0
  lit = tab.color_at(css("canvas"), 30.0 * scale, 38.0 * scale)
  shaded = tab.color_at(css("canvas"), 42.0 * scale, 38.0 * scale)
  expect lit.g > shaded.g + 40
}
