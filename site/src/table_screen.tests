// Plays at the table by its buttons.
import test_tabs { css, wait }
import ./page_helpers {
  at_the_table, bones_named, cut, gauges, joints_named, plate_of, plate_words, take_off, words,
}
import ./recipe
import ./specimens { hexapod, near_miss_link }

with test_tabs

test "a second pick or Escape lets go, and spends no change" {
  tab = at_the_table(near_miss_link)
  tab.click("jaw")
  expect tab.attribute("jaw", "aria-pressed") == "true" and tab.is_enabled("Take it off")
  expect joints_named(tab) == ["mouth", "left knee"]
  if each(true, false) { tab.click("jaw") } else { tab.press("escape") }
  expect tab.attribute("jaw", "aria-pressed") == "false" and tab.is_disabled("Take it off")
  expect joints_named(tab).is_empty() and gauges(tab) == ["3"]
  expect words(tab) == "Pick a bone to move or take off."
}

test "Undo brings back what was taken off, and Leave it be keeps nothing" {
  tab = plate_of(near_miss_link)
  (plate, cabinet) = (tab.screen(), tab.stored(:local, "cabinet"))
  cut(tab, "Re-set its bones")
  take_off(tab, "left upper arm")
  expect bones_named(tab) == ["jaw"] and gauges(tab) == ["2"]
  tab.click("Undo")
  expect bones_named(tab) == ["jaw", "left thigh", "left upper arm"] and gauges(tab) == ["3"]
  expect tab.is_disabled("Undo") and tab.is_disabled("Send it out")

  take_off(tab, "jaw")
  cut(tab, "Leave it be")
  expect plate_words(tab).name == "Brachiodipus vertens" and tab.is_visible("Cabinet (1)")
  expect tab.screen() == plate and tab.stored(:local, "cabinet") == cabinet

  cut(tab, "Re-set its bones")
  expect bones_named(tab).size == 3 and gauges(tab) == ["3"]
}

test "the words say when only the skull is left, and when the changes are all spent" {
  tab = at_the_table(near_miss_link)
  for bone in ["jaw", "left upper arm"] { take_off(tab, bone) }
  expect words(tab) == "Only the skull is left." and gauges(tab) == ["1"]
  expect tab.is_enabled("Send it out")

  tab.click("Undo")
  for bone in ["left thigh", "left upper arm"] { take_off(tab, bone) }
  expect words(tab) == "That’s all three changes." and gauges(tab) == ["0"]
  tab.click("Undo")
  expect words(tab) == "Pick a bone to move or take off." and gauges(tab) == ["1"]
}

test "the table takes no presses while it fades in" {
  tab = plate_of(near_miss_link)
  tab.click("Re-set its bones")
  wait(200ms)
  tab.click(css(".cloth"))
  expect tab.count(css(".table-screen button:not([disabled])")) == 0
    and joints_named(tab).is_empty()
  wait(500ms)
  expect tab.count(css(".table-screen button:not([disabled])")) == 4
}

test "nothing that's pressed at random breaks the table" {
  set_time_limit(120s)
  at_the_table(recipe.write(hexapod())).run_random_steps(40)
}

// Otherwise the second half of a double click on "Take it off" could land on "Leave it be".
test "the buttons stay where they are when a row of names goes" {
  set_time_limit(120s)
  tab = at_the_table(recipe.write(hexapod()))
  (width, height) = each((1280, 800), (390, 800), (800, 390))
  tab.resize(width, height)
  tab.click("spine")
  before = tab.bounding_boxes(css(".controls button"))
  tab.click("Take it off")
  expect bones_named(tab) == ["jaw", "right hand"]
  expect tab.bounding_boxes(css(".controls button")) == before
}
