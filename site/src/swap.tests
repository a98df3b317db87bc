// Swaps bones by their names, and sends the creature out.
import test_tabs { BrowserTab, css }
import ./page_helpers {
  at_the_table, begin_swap, gauges, joints_named, key_in, move, plate_of, plate_words,
  send_and_skip, words,
}
import ./specimens { biped_link, near_miss_link }

with test_tabs

fn swap(tab: BrowserTab, one: Str, other: Str) {
  begin_swap(tab, one)
  tab.click(other)
}

// The picked bone's name, and "Swap it" during a swap.
fn pressed(tab: BrowserTab) -> List<Text> { tab.texts(css(`.table-screen [aria-pressed="true"]`)) }

test "the jaw and the arm swap for one change, and the near miss gets home" {
  set_time_limit(120s)
  tab = at_the_table(near_miss_link)
  expect tab.is_disabled("Swap it")
  begin_swap(tab, "jaw")
  expect joints_named(tab).is_empty() and words(tab) == "Swap the jaw with which bone?"
  expect pressed(tab) == ["jaw", "Swap it"] and tab.is_disabled("Take it off")
  tab.click("left upper arm")
  expect gauges(tab) == ["2"] and pressed(tab).is_empty() and tab.is_disabled("Swap it")

  send_and_skip(tab)
  plate = plate_words(tab)
  expect plate.name == "Brachiodipus vertens"
    and plate.outcome.starts_with("Got home in 29.8 seconds")
  expect plate.comparison == "Got home, where before it fell 5.5 m short."
  tab.click("Copy link")
  expect (tab.copied() else "").ends_with(
    "/?skeleton=jaw.neck-left_arm.crown-left_thigh.left_elbow"
  )
}

test "a second swap brings the creature back, and Undo takes back a whole swap" {
  set_time_limit(120s)
  tab = at_the_table(biped_link)
  for _ in 0..2 { swap(tab, "left upper arm", "right thigh") }
  expect gauges(tab) == ["1"] and tab.is_disabled("Send it out")
  tab.click("Undo")
  expect gauges(tab) == ["2"]
  send_and_skip(tab)
  plate = plate_words(tab)
  expect plate.name == "Merodipus saltans"
    and plate.outcome.starts_with("Found at sunrise 15.7 m from home")
  expect plate.comparison == "Ended 10.1 m nearer home than before."
}

test "a swap that's called off spends nothing, and doesn't come back" {
  set_time_limit(120s)
  tab = at_the_table(near_miss_link)
  begin_swap(tab, "jaw")
  tab.click("Swap it")
  expect pressed(tab) == ["jaw"] and joints_named(tab) == ["mouth", "left knee"]
  expect tab.is_enabled("Take it off") and gauges(tab) == ["3"]
  tab.click("Swap it")
  if each(true, false) { tab.press("escape") } else { tab.click("jaw") }
  expect pressed(tab).is_empty() and gauges(tab) == ["3"]
  tab.click("jaw")
  tab.click("left thigh")
  expect pressed(tab) == ["left thigh"] and gauges(tab) == ["3"] and tab.is_disabled("Send it out")
}

test "an Undo of an earlier change calls a swap off, and lets go" {
  set_time_limit(120s)
  tab = at_the_table(near_miss_link)
  move(tab, "jaw", "mouth")
  begin_swap(tab, "jaw")
  tab.click("Undo")
  expect pressed(tab).is_empty() and gauges(tab) == ["3"] and tab.is_disabled("Send it out")
  expect words(tab) == "Pick a bone to move or take off."
}

test "the keyboard alone swaps a thigh with its twin, which makes another creature" {
  set_time_limit(120s)
  tab = plate_of("left_thigh.neck-right_thigh.mouth")
  key = each("enter", "space")
  for button in ["Re-set its bones", "left thigh", "Swap it"] { key_in(tab, button, key: key) }
  expect tab.is_focused("Swap it") and words(tab) == "Swap the left thigh with which bone?"
  key_in(tab, "right thigh", key: key)
  expect tab.is_enabled("Send it out")
  for button in ["Send it out", "Skip to the plate"] { key_in(tab, button, key: key) }
  plate = plate_words(tab)
  expect plate.name == "Merodipus saltans"
    and plate.outcome.starts_with("Found at sunrise 22.0 m from home")
  expect plate.comparison == "Ended 0.7 m farther from home than before."
  expect tab.is_visible("Cabinet (2)")
}

test "the keyboard starts again at the bones when a swap disables the button that it's on" {
  set_time_limit(120s)
  tab = at_the_table(near_miss_link)
  for _ in 0..2 { swap(tab, "jaw", "left thigh") }
  for button in ["jaw", "Swap it"] { key_in(tab, button) }
  if each(true, false) { tab.press("escape") } else { key_in(tab, "left thigh") }
  expect tab.is_focused(css("#bones")) and pressed(tab).is_empty()
}

test "swapping the jaw with the spine makes a Homo" {
  set_time_limit(120s)
  tab = at_the_table("jaw.neck-spine.mouth-ribs.back-pelvis.tailbone")
  swap(tab, "jaw", "spine")
  send_and_skip(tab)
  plate = plate_words(tab)
  expect plate.name == "Homo arans"
    and plate.outcome.starts_with("Found at sunrise 20.6 m from home")
  expect plate.evidence.contains("Correctly placed: 4.")
  expect plate.comparison == "Ended 0.3 m farther from home than before."
}

test "a lone bone can't be swapped, and three swaps use up the visit" {
  set_time_limit(120s)
  tab = at_the_table(near_miss_link)
  for button in ["left upper arm", "Take it off", "jaw"] { tab.click(button) }
  expect tab.is_enabled("Take it off") and tab.is_disabled("Swap it")
  tab.click("Undo")
  for _ in 0..3 { swap(tab, "jaw", "left thigh") }
  expect gauges(tab) == ["0"] and tab.count(css("#bones button[disabled]")) == 3
  send_and_skip(tab)
  plate = plate_words(tab)
  expect plate.name == "Brachiodipus saltans"
    and plate.outcome.starts_with("Found at sunrise 21.4 m from home")
  expect plate.comparison == "Ended 15.9 m farther from home than before."
}

test "only a bone on another branch is offered, and a chain has none" {
  set_time_limit(120s)
  tab = at_the_table("jaw.crown-left_arm.neck-left_thigh.left_elbow-left_shin.left_knee")
  begin_swap(tab, "left thigh")
  expect tab.texts(css("#bones button[disabled]")) == ["left shin", "left upper arm"]
  tab.press("escape")
  expect tab.count(css("#bones button[disabled]")) == 0
  for button in ["jaw", "Take it off", "left thigh"] { tab.click(button) }
  expect tab.is_enabled("Take it off") and tab.is_disabled("Swap it")
}
