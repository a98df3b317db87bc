// The plate's words and buttons.
import test_tabs { css, wait }
import ./page_helpers {
  PlateWords, cut, download_plate, gauges, on_the_stairs, plate_of, plate_words, watching,
}
import ./skeleton { Skeleton }
import ./specimens { assembled, homecomer, tripod }

with test_tabs

test "the plate says the same whether the night is watched, hurried or skipped" {
  set_time_limit(120s)
  tab = watching(assembled([(:left_arm, :neck)]))
  match each("watched", "hurried", "skipped") {
    "watched" => wait(48s)
    "hurried" => {
      tab.click("Hurry the night")
      wait(15s)
    }
    else => tab.click("Skip to the plate")
  }

  expect plate_words(tab) == PlateWords {
    name: "Brachiocercus vertens",
    common_name: "The Head-Spinning Arm-Necked Tadpole",
    outcome: "Found at sunrise 11.2 m from home, past 3 of the 5 gravestones.",
    comparison: none,
    evidence: "A skull and 1 bone in 1 limb, built on the left upper arm. Correctly placed: 0."
      + " Spun its head round 29 times. Pushed off chiefly with the skull.",
  }

  expect tab.name_of(css("#plate"))
    == "An anatomical plate. The left upper arm windmills on the neck."
}

test "the plate shows the bones that were caught, and the next game starts with none" {
  tab = on_the_stairs()
  wait(1s)
  offer = tab.texts(css(".offer em"))
  tab.press("space")
  cut(tab, "That’ll do")
  tab.click("Hurry the night")
  cut(tab, "Skip to the plate")
  description = tab.name_of(css("#plate"))
  expect description.starts_with("An anatomical plate. The {offer[0]} ")
    and description.ends_with(" on the mouth.")

  tab.click("Fall down the stairs again")
  wait(3300ms)
  expect gauges(tab) == ["0 of 16", "118"]
}

const person = "spine.neck-jaw.mouth-ribs.back-pelvis.tailbone-left_arm.left_shoulder"
  + "-right_arm.right_shoulder-left_thigh.left_hip-right_thigh.right_hip-left_shin.left_knee"
  + "-right_shin.right_knee-left_foot.left_ankle-right_foot.right_ankle-left_forearm.left_elbow"
  + "-right_forearm.right_elbow-left_hand.left_wrist-right_hand.right_wrist"

const crossed_person = "spine.neck-jaw.mouth-ribs.back-pelvis.tailbone-left_arm.right_shoulder"
  + "-right_arm.left_shoulder-left_thigh.right_hip-right_thigh.left_hip-left_shin.right_knee"
  + "-right_shin.left_knee-left_foot.right_ankle-right_foot.left_ankle-left_forearm.right_elbow"
  + "-right_forearm.left_elbow-left_hand.right_wrist-right_hand.left_wrist"

test "sixteen bones in their proper places are a person, on whichever side they are" {
  set_time_limit(120s)
  (link, from_home) = each((person, "4.8"), (crossed_person, "7.0"))
  plate = plate_words(plate_of(link))
  expect plate.name == "Homo repens" and plate.common_name == "The Creeping Person"
  expect plate.outcome.starts_with("Found at sunrise {from_home} m from home,")
  expect plate.evidence.starts_with(
    "A skull and 16 bones in 5 limbs, built on the spine. Correctly placed: 16."
  )
}

test "the English name tells the gait, the oddest bone on the skull and the limbs" {
  set_time_limit(120s)
  (link, common_name) = each(
    ("left_thigh.neck-ribs.crown", "The Wrong-Way Rib-Crowned Biped"),
    ("left_arm.neck-jaw.mouth", "The Somersaulting Arm-Necked Biped"),
    ("left_thigh.neck-right_thigh.mouth", "The Bounding Thigh-Tongued Biped"),
    ("left_forearm.crown", "The Face-Plowing Elbow-Crowned Tadpole"),
    ("spine.mouth", "The Face-Plowing Spine-Tongued Tadpole"),
  )
  expect plate_words(plate_of(link)).common_name == common_name
}

test "the plate is saved as a picture, under the creature's name" {
  set_time_limit(120s)
  tab = watching(tripod())
  cut(tab, "Skip to the plate")
  download_plate(tab)
  expect tab.downloads().size == 1
  expect tab.downloads()[0].name == "Rachiotripus saltans.png"
  expect tab.downloads()[0].body[1..4] == "PNG".bytes
}

test "on a phone the plate starts at its top, and fits across" {
  tab = watching(tripod())
  tab.click("Skip to the plate")
  wait(1s)
  expect tab.bounding_box(css("#plate")).y >= 0.0
  expect not tab.overflows_horizontally(css(".plate-screen"))
}

// On this screen "Fall down the stairs again" appears just where the first tap was.
test "a double tap on Skip leaves the plate showing" {
  tab = watching(tripod())
  tab.resize(375, 812)
  tab.point_at("Skip to the plate", 70.0, 20.0)
  for _ in 0..2 {
    tab.pointer_down()
    tab.pointer_up()
    wait(150ms)
  }

  expect tab.count(css("#plate")) == 1
}

test "however a plate comes, its buttons all wait until it has faded in" {
  set_time_limit(120s)
  watching(Skeleton()).click("Skip to the plate")
  tab = watching(homecomer())
  way = each("skip", "verdict", "title", "its own card", "another card")
  match way {
    "skip" => tab.click("Skip to the plate")
    "verdict" => {
      tab.click("Hurry the night")
      while tab.count(css("#plate")) == 0 { wait(100ms) }
    }
    else => {
      cut(tab, "Skip to the plate")
      if way == "title" { tab.visit("/") }
      tab.click("Cabinet (2)")
      tab.click(css(".cabinet li:nth-child({if way == "another card" { 2 } else { 1 }}) button"))
    }
  }

  wait(300ms)
  expect tab.count(css("#plate")) == 1 and tab.count(css("button:not([disabled])")) == 0
  wait(200ms)

  // A bare skull has no bones to re-set.
  expect tab.count(css("button:not([disabled])")) == if way == "another card" { 5 } else { 6 }

  // The keyboard hasn't lost its place meanwhile.
  tab.press("tab")
  expect tab.is_focused("Fall down the stairs again")
}
