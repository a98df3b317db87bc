import test_tabs { css, open_tab, wait }

test "the stairs are drawn" with test_tabs {
  tab = open_tab("/")
  wait(100ms)
  color = tab.color_at(css("#stage"), 20.0, 780.0)
  expect (color.r, color.g, color.b) == (0x14, 0x10, 0x20)
}
