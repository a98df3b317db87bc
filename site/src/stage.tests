// What the canvas shows from scene to scene.
import test_tabs { css, wait }
import ./page_helpers { color_at, cut, move, on_the_stairs, watching }
import ./specimens { near_miss }

with test_tabs

test "the stairs are drawn, and then the graveyard" {
  tab = on_the_stairs()
  wait(1s)
  expect color_at(tab, "#stage", 5.0, 595.0) == 0x141020
  cut(tab, "That’ll do")
  wait(2s)
  expect color_at(tab, "#stage", 395.0, 453.0) == 0x2f5a58
}

test "a screen reader is told what the canvas shows, and whether there's a ghost" {
  set_time_limit(120s)
  alone = "A wrongly assembled skeleton crosses a graveyard"
  racing = "A wrongly assembled skeleton races its own ghost across a graveyard"
  tab = watching(near_miss())
  expect tab.name_of(css("#stage")) == alone
  for button in ["Skip to the plate", "Re-set its bones"] { cut(tab, button) }
  expect tab.name_of(css("#stage")) == "A wrongly assembled skeleton lies on the bonesetter’s table"

  move(tab, "left upper arm", "chin")
  cut(tab, "Send it out")
  expect tab.name_of(css("#stage")) == racing
  for button in ["Skip to the plate", "Re-set its bones", "Leave it be", "Watch again"] {
    cut(tab, button)
  }

  expect tab.name_of(css("#stage")) == racing
  for button in ["Skip to the plate", "Back to the old one", "Watch again"] { cut(tab, button) }
  expect tab.name_of(css("#stage")) == alone
  for button in ["Skip to the plate", "Fall down the stairs again"] { cut(tab, button) }
  expect tab.name_of(css("#stage")) == "A skull rolls down the crypt stairs after its bones"
}
