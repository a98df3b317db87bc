// Re-sets a creature, and follows it and its ghost through the night.
import test_tabs { BrowserTab, css, wait }
import ./art/night_scene { night_camera }
import ./night { Night }
import ./page_helpers {
  PlateWords, at_the_table, cut, download_plate, gauges, key_in, move, plate_of, plate_words,
  send_and_skip,
}
import ./specimens { near_miss, near_miss_link }
import ./vector { Vector }

with test_tabs

// The near miss with its arm on its chin, which gets home in 27.0 seconds.
const mended_link = "jaw.crown-left_arm.chin-left_thigh.left_elbow"

fn ghost_on_map(tab: BrowserTab) -> Text? {
  if tab.count(css(".haunt")) == 0 { none } else { tab.attribute(css(".haunt"), "style") }
}

test "a re-set creature has the plate, link, picture and card of one that was caught so" {
  set_time_limit(120s)
  tab = at_the_table(near_miss_link)
  move(tab, "left upper arm", "chin")
  expect tab.address() == "/?skeleton={near_miss_link}"
  send_and_skip(tab)
  plate = plate_words(tab)
  expect plate.name == "Gnathocercus vertens"
    and plate.outcome.starts_with("Got home in 27.0 seconds")
  expect plate.comparison == "Got home, where before it fell 5.5 m short."
  expect tab.is_visible("Cabinet (2)") and tab.address() == "/"
  tab.click("Copy link")
  expect (tab.copied() else "").ends_with("/?skeleton={mended_link}")
  download_plate(tab)
  cabinet = tab.stored(:local, "cabinet")

  friend = plate_of(mended_link)
  expect plate_words(friend) == PlateWords { ..plate, comparison: none }
  expect friend.stored(:local, "cabinet") == cabinet
  download_plate(friend)
  expect friend.downloads()[0].body == tab.downloads()[0].body
  cut(friend, "Watch again")
  expect ghost_on_map(friend) is none
}

test "a creature gets its card as it's sent out, and the old one keeps its own" {
  set_time_limit(120s)
  tab = at_the_table(near_miss_link)
  move(tab, "left upper arm", "chin")
  tab.click("Send it out")
  tab.reload()
  tab.click("Cabinet (2)")
  expect tab.texts(css(".cabinet i, .cabinet small"))
    == ["Gnathocercus vertens", "Home in 27.0 s", "Brachiodipus vertens", "5.5 m short"]
}

test "a second re-setting races the latest creature, which waits at the door" {
  set_time_limit(120s)
  tab = at_the_table(near_miss_link)
  move(tab, "left upper arm", "chin")
  send_and_skip(tab)
  cut(tab, "Re-set its bones")
  expect gauges(tab) == ["3"]
  move(tab, "left upper arm", "mouth")
  tab.click("Send it out")

  at_the_door = "left: 100%;"
  wait(26800ms)
  expect ghost_on_map(tab) is not none and ghost_on_map(tab) != at_the_door
  wait(300ms)
  expect ghost_on_map(tab) == at_the_door and gauges(tab)[0] != "0 m"
  wait(15300ms)
  expect ghost_on_map(tab) == at_the_door and tab.count(css(".verdict span")) == 0
  wait(200ms)
  expect tab.is_visible("Home before dawn!")
  wait(3200ms)
  expect plate_words(tab).outcome.starts_with("Got home in 42.5 seconds")
  expect plate_words(tab).comparison == "Got home 15.5 seconds later than before."

  tab.click("Watch again")
  expect ghost_on_map(tab) == "left: 0%;"
  wait(700ms)
  tab.click("Hurry the night")
  wait(6400ms)
  expect ghost_on_map(tab) is not none and ghost_on_map(tab) != at_the_door
  wait(300ms)
  expect ghost_on_map(tab) == at_the_door
  wait(7s)
  expect plate_words(tab).outcome.starts_with("Got home in 42.5 seconds")
  expect plate_words(tab).comparison == "Got home 15.5 seconds later than before."
}

test "at dawn the gauges follow the new creature, and the map has the ghost where it ended" {
  set_time_limit(120s)
  tab = at_the_table(near_miss_link)
  move(tab, "left thigh", "mouth")
  cut(tab, "Send it out")
  tab.click("Hurry the night")
  wait(12s)
  expect tab.is_visible("Caught by the dawn.") and gauges(tab) == ["23 m", "0 s"]

  (route, ghost) = (tab.bounding_box(css(".route")), tab.bounding_box(css(".haunt")))
  meters_short = 30.0 * (1.0 - (ghost.x + ghost.width / 2.0 - route.x) / route.width)
  expect 5.4 < meters_short < 5.52
  wait(3s)
  plate = plate_words(tab)
  expect plate.name == "Brachiotripus saltans"
    and plate.outcome.starts_with("Found at sunrise 22.8 m from home")
  expect plate.comparison == "Ended 17.3 m farther from home than before."

  cut(tab, "Back to the old one")
  expect plate_words(tab) == plate_words(plate_of(near_miss_link))
  expect plate_words(tab).comparison is none and not tab.is_visible("Back to the old one")
}

test "a move there and back spends two changes, and after a third no bone can be picked" {
  set_time_limit(120s)
  tab = at_the_table(near_miss_link)
  move(tab, "jaw", "mouth")
  expect tab.is_enabled("Send it out")
  move(tab, "jaw", "crown")
  expect gauges(tab) == ["1"] and tab.is_disabled("Send it out")
  move(tab, "jaw", "left knee")
  expect gauges(tab) == ["0"] and tab.count(css("#bones button[disabled]")) == 3
  send_and_skip(tab)
  plate = plate_words(tab)
  expect plate.name == "Brachiocercus vertens"
    and plate.outcome.starts_with("Found at sunrise 5.9 m from home")
  expect plate.comparison == "Ended 0.4 m farther from home than before."
}

// The two tabs show the same frames of the same creature, and only one of them has a ghost.
test "the ghost is drawn pale, just where the old creature was" {
  set_time_limit(120s)
  (haunted, alone) = (at_the_table(near_miss_link), plate_of(mended_link))
  move(haunted, "left upper arm", "chin")
  for tab in [haunted, alone] { tab.resize(1280, 400) }
  haunted.click("Send it out")
  alone.click("Watch again")
  wait(2500ms)

  var night = Night(near_miss().with_moved(:left_arm, :chin)), before = Night(near_miss())
  var camera = night_camera(night)
  for _ in 0..25 {
    night.advance(0.1)
    before.advance(0.1)
    camera.follow(night_camera(night), 0.1)
  }

  // The turf is three quarters of the way down, and the ghost's halo pales what's near it a little.
  pose = before.creature.pose()
  brow = pose.of(:skull).point(Vector(-5.0, -15.0))
  for (place, is_on_ghost) in [
    (brow, true),
    (pose.of(:left_thigh).middle(), true),
    (brow - Vector(40.0, 20.0), false),
  ] {
    pixel = (place - camera.focus) * camera.zoom(Vector(1280.0, 400.0)) + Vector(640.0, 300.0)
    reds = [haunted, alone].map(tab => tab.color_at(css("#stage"), pixel.x, pixel.y).r)
    expect (reds[0] > reds[1] + 60) == is_on_ghost and reds[0] < 0xd0
  }
}

test "the keyboard alone moves an arm, and then takes it off" {
  set_time_limit(120s)
  tab = plate_of("left_arm.neck")
  for button in [
    "Re-set its bones", "left upper arm", "mouth", "Send it out", "Skip to the plate",
  ] {
    key_in(tab, button)
  }

  expect plate_words(tab).outcome.starts_with("Found at sunrise 10.8 m from home")
  expect plate_words(tab).comparison == "Ended 0.4 m nearer home than before."

  for button in [
    "Re-set its bones", "left upper arm", "Take it off", "Send it out", "Skip to the plate",
  ] {
    key_in(tab, button, key: "space")
  }

  expect plate_words(tab).name == "Calvaria iacens"
  expect plate_words(tab).comparison == "Ended 19.2 m farther from home than before."
  expect not tab.is_visible("Re-set its bones") and tab.is_visible("Back to the old one")
}

test "a change may make no difference, or lose the way home" {
  set_time_limit(120s)
  (link, bone, joint, sentence) = each(
    ("jaw.mouth", "jaw", "crown", "Did just as well as before."),
    (mended_link, "left thigh", "mouth", "Fell short, where before it got home in 27.0 seconds."),
  )
  tab = at_the_table(link)
  move(tab, bone, joint)
  send_and_skip(tab)
  expect plate_words(tab).comparison == sentence
  if link == "jaw.mouth" {
    tab.click("Cabinet (2)")
    expect tab.texts(css(".cabinet small")) == ["25.8 m short", "25.8 m short"]
  }
}

test "Leave it be keeps a plate's ghost, and a card, Back or the stairs loses it" {
  set_time_limit(120s)
  tab = at_the_table(near_miss_link)
  move(tab, "left upper arm", "chin")
  send_and_skip(tab)
  way = each("leave", "its own card", "back", "stairs")
  match way {
    "leave" => {
      plate = tab.screen()
      cut(tab, "Re-set its bones")
      move(tab, "jaw", "mouth")
      cut(tab, "Leave it be")
      expect tab.screen() == plate
    }
    "its own card" => {
      tab.click("Cabinet (2)")
      cut(tab, css(".cabinet li:first-child button"))
      expect plate_words(tab).name == "Gnathocercus vertens"
    }
    "back" => cut(tab, "Back to the old one")
    else => for button in ["Fall down the stairs again", "That’ll do", "Skip to the plate"] {
      cut(tab, button)
    }
  }

  is_kept = way == "leave"
  expect (plate_words(tab).comparison is not none) == is_kept
    and tab.is_visible("Back to the old one") == is_kept
  tab.click("Watch again")
  expect (ghost_on_map(tab) is not none) == is_kept
}

test "closing the cabinet leaves the plate its ghost, and its link can still be copied" {
  set_time_limit(120s)
  tab = at_the_table(near_miss_link)
  move(tab, "left upper arm", "chin")
  send_and_skip(tab)
  for by_key in [false, true] {
    tab.click("Cabinet (2)")
    expect tab.count(css("dialog")) == 1
    if by_key { tab.press("escape") } else { tab.click("Close") }
    expect tab.count(css("dialog")) == 0 and tab.is_visible("Back to the old one")
    expect plate_words(tab).comparison == "Got home, where before it fell 5.5 m short."
  }

  tab.click("Copy link")
  expect tab.is_visible("Copied. Whoever opens the link can watch this creature.")
}
