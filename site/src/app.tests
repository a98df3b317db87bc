import test_tabs { css, open_tab, wait }

test "the stairs are drawn" with test_tabs {
  tab = open_tab("/")
  wait(100ms)
  color = tab.color_at(css("#stage"), 20.0, 780.0)
  expect (color.r, color.g, color.b) == (0x14, 0x10, 0x20)
}

test "the graveyard comes after the bottom step" with test_tabs {
  tab = open_tab("/")
  tab.resize(400, 400)
  tab.set_frame_rate(10)
  wait(43s)
  turf = tab.color_at(css("#stage"), 395.0, 303.0)
  expect (turf.r, turf.g, turf.b) == (0x2f, 0x5a, 0x58)
}
