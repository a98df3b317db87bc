// The table in small windows.
import test_tabs { BoundingBox, BrowserTab, css }
import ./bones { Bone }
import ./page_helpers {
  at_the_table, expect_in_view_and_apart, gauges, is_inside, window_of, windows, words,
}
import ./recipe
import ./specimens { hexapod }

with test_tabs

fn five_buttons(tab: BrowserTab) -> List<BoundingBox> {
  tab.bounding_boxes(css(".controls button"))
}

// The creature is fitted to the cloth, so it's in view if that is.
fn expect_all_in_view(tab: BrowserTab) {
  boxes = tab.bounding_boxes(css(".gauges dt, .gauges dd, .song, .cloth, .controls button, .mute"))
  expect boxes.size == 10
  expect_in_view_and_apart(tab, boxes)
}

// Scrolls the names as little as it takes, and presses one. A name is at least 34 pixels high.
fn press_name(tab: BrowserTab, name: Str) {
  row = css(".names", showing: name)
  (box, list) = (tab.bounding_box(name), tab.bounding_box(row))
  if not is_inside(box, list) { tab.scroll_by(row, 0.0, box.y - list.y - 4.0) }
  expect is_inside(tab.bounding_box(name), list) and is_inside(list, window_of(tab))
  expect box.height >= 34.0
  tab.tap(name)
}

test "on a small phone, all but the names stay in view, and every name can be pressed" {
  set_time_limit(120s)
  (width, height) = each((568, 320), (640, 280), (568, 280), (667, 331), (320, 450))
  tab = at_the_table(recipe.write(hexapod()))
  tab.resize(width, height)
  expect_all_in_view(tab)
  buttons = five_buttons(tab)
  for bone in Bone.all[1..] {
    press_name(tab, bone.label)
    expect tab.texts(css(".song em"))[0] == bone.label
  }

  press_name(tab, "left foot")
  tab.tap("Swap it")
  press_name(tab, "right hand")
  expect gauges(tab) == ["2"] and five_buttons(tab) == buttons

  for name in ["jaw", "right toe"] { press_name(tab, name) }
  expect gauges(tab) == ["1"] and five_buttons(tab) == buttons
  expect_all_in_view(tab)
}

test "a swipe scrolls the names, and picks none" {
  set_time_limit(120s)
  tab = at_the_table(recipe.write(hexapod()))
  tab.resize(568, 280)
  list = tab.bounding_box(css("#bones"))
  expect not is_inside(tab.bounding_box("right hand"), list)
  tab.finger_down(css("#bones"), 50.0, 60.0)
  tab.finger_move(css("#bones"), 50.0, -60.0)
  tab.finger_up()
  expect is_inside(tab.bounding_box("right hand"), list)
  expect words(tab) == "Pick a bone to move or take off."
}

// Picking its right upper arm brings the longest words, and as many glowing joints as there can be.
const wordiest = "spine.neck-ribs.back-pelvis.tailbone-left_arm.left_shoulder-right_hand.crown"
  + "-right_forearm.right_shoulder-left_forearm.left_elbow-left_hand.left_wrist-left_thigh.left_hip"
  + "-right_thigh.right_hip-left_shin.left_knee-right_shin.right_knee-left_foot.left_ankle"
  + "-right_foot.right_ankle-jaw.mouth-right_arm.right_fingertip"

test "in any window, all but the names stay in view, and no name is squeezed or out of reach" {
  set_time_limit(120s)
  tab = at_the_table(each(wordiest, "right_arm.neck"))
  for (width, height) in windows(24) {
    tab.resize(width, height)
    expect_all_in_view(tab)
    buttons = five_buttons(tab)
    press_name(tab, "right upper arm")
    expect_all_in_view(tab)
    expect five_buttons(tab) == buttons

    // Four bones or five joints fill a row that's as wide as the five buttons.
    (row, list) = (tab.bounding_box(css(".controls")), tab.bounding_box(css("#bones")))
    for box in tab.bounding_boxes(css("#bones button")) {
      expect box.width >= row.width / 4.0 - 4.0 and box.height >= 34.0 and box.height <= list.height
    }

    for box in tab.bounding_boxes(css(".joints button")) {
      expect box.width >= row.width / 5.0 - 4.0 and box.height >= 34.0
      expect is_inside(box, window_of(tab)) and not (buttons + [list]).any(it => it.overlaps(box))
    }

    tab.press("escape")
  }
}
