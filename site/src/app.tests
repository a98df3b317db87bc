import test_tabs { css, open_tab, role, wait }
import ./bones { Bone, Joint }
import ./page_helpers {
  PlateWords, color_at, cut, description_of, gauges, on_the_stairs, open, plate_of, plate_words,
  save_plate, watching,
}
import ./skeleton { Skeleton }
import ./specimens { assembled, finished, homecomer, near_miss_link, tripod }

with test_tabs

test "Space, a tap and the button each catch the offered bone on the glowing joint" {
  tab = on_the_stairs()
  wait(300ms)
  offer = tab.texts(css(".offer em"))
  expect offer[1] == "crown"
  match each("key", "tap", "button") {
    "key" => tab.press("space")
    "tap" => tab.tap(css("#stage"))
    else => tab.click("Catch")
  }

  kind = offer[0].replace("left ", "").replace("right ", "")
  expect tab.texts(css(".song")) == ["The {kind}’s connected to the crown"]
  expect gauges(tab)[0] == "1 of 16"
}

test "on the stairs, a finger catches a bone as it lands" {
  tab = on_the_stairs()
  tab.finger_down(css("#stage"), 200.0, 300.0)
  expect gauges(tab)[0] == "1 of 16"
}

test "a press with no bone in reach catches nothing" {
  tab = on_the_stairs()
  for _ in 0..5 { tab.press("space") }
  expect gauges(tab) == ["1 of 16", "126"] and tab.is_visible("no bone in reach")
}

test "holding Space catches one bone, even while a button has the focus" {
  tab = on_the_stairs()
  wait(6s)
  tab.focus(each("Catch", "That’ll do"))
  tab.key_down("space")
  wait(3s)
  tab.key_repeat("space")
  tab.key_up("space")
  expect gauges(tab)[0] == "1 of 16"
}

test "the stairs wait while the tab is hidden" {
  tab = on_the_stairs()
  wait(2600ms)
  expect gauges(tab)[1] == "118"
  tab.hide()
  wait(2m)
  tab.show()
  wait(100ms)
  expect gauges(tab)[1] == "118"
}

test "someone who never presses is left as a skull at the crypt's door" {
  set_time_limit(120s)
  tab = on_the_stairs()
  wait(40800ms)
  expect gauges(tab)[1] == "45 s"
  wait(10s)
  expect gauges(tab) == ["30 m", "35 s"]
  wait(35s)
  expect tab.is_visible("Caught by the dawn.") and gauges(tab) == ["30 m", "0 s"]
}

test "the night can be hurried to four times its speed, and slowed again" {
  tab = watching(Skeleton())
  tab.click("Hurry the night")
  wait(5s)
  expect gauges(tab)[1] == "25 s"
  tab.click("Hurry the night")
  wait(5s)
  expect gauges(tab)[1] == "20 s"
}

test "a linked skeleton gets home, and the map follows it" {
  tab = watching(homecomer())
  expect tab.bounding_box(css(".traveler")).x < 50.0
  wait(24s)
  expect tab.is_visible("Home before dawn!") and gauges(tab) == ["0 m", "22 s"]
  expect tab.bounding_box(css(".traveler")) == tab.bounding_box(css(".house"))
}

test "a link that uses a bone twice is refused, and the game can still be played" {
  tab = open("/?skeleton=jaw.neck-jaw.crown")
  expect tab.texts(role(:alert)) == ["The skeleton in that link doesn’t hold together."]
  tab.click("Fall down the stairs")
  expect tab.address() == "/" and gauges(tab) == ["0 of 16", "128"]
}

test "the stairs are drawn, and then the graveyard" {
  tab = on_the_stairs()
  wait(1s)
  expect color_at(tab, "#stage", 5.0, 595.0) == 0x141020
  cut(tab, "That’ll do")
  wait(2s)
  expect color_at(tab, "#stage", 395.0, 453.0) == 0x2f5a58
}

test "the plate says the same whether the night is watched, hurried or skipped" {
  set_time_limit(120s)
  tab = watching(assembled([(:left_arm, :neck)]))
  match each("watched", "hurried", "skipped") {
    "watched" => wait(48s)
    "hurried" => {
      tab.click("Hurry the night")
      wait(15s)
    }
    else => tab.click("Skip to the plate")
  }

  expect plate_words(tab) == PlateWords {
    name: "Brachiocercus vertens",
    common_name: "The Head-Spinning Arm-Necked Tadpole",
    outcome: "Found at sunrise 11.2 m from home, past 3 of the 5 gravestones.",
    comparison: none,
    evidence: "A skull and 1 bone in 1 limb, built on the left upper arm. Correctly placed: 0."
      + " Spun its head round 29 times. Pushed off chiefly with the skull.",
  }

  expect tab.name_of(css("#plate"))
    == "An anatomical plate. The left upper arm windmills on the neck."
}

test "the plate shows the bones that were caught, and the next game starts with none" {
  tab = on_the_stairs()
  wait(1s)
  offer = tab.texts(css(".offer em"))
  tab.press("space")
  cut(tab, "That’ll do")
  tab.click("Hurry the night")
  cut(tab, "Skip to the plate")
  description = tab.name_of(css("#plate"))
  expect description.starts_with("An anatomical plate. The {offer[0]} ")
    and description.ends_with(" on the mouth.")

  tab.click("Fall down the stairs again")
  wait(3300ms)
  expect gauges(tab) == ["0 of 16", "118"]
}

test "a copied link gives a friend the same plate" {
  set_time_limit(120s)
  tab = watching(tripod())
  cut(tab, "Skip to the plate")
  tab.click("Copy link")
  (_, some(query)) = (tab.copied() else "").cut('?') else panic("no link was copied")
  friend = open_tab("/?{query}", browser: "phone")
  cut(friend, "Watch it go")
  friend.click("Skip to the plate")
  expect plate_words(friend) == plate_words(tab)
  expect plate_words(friend).name == "Rachiotripus saltans"
}

test "the plate is saved as a picture, under the creature's name" {
  set_time_limit(120s)
  tab = watching(tripod())
  cut(tab, "Skip to the plate")
  save_plate(tab)
  expect tab.downloads().size == 1
  expect tab.downloads()[0].name == "Rachiotripus saltans.png"
  expect tab.downloads()[0].body[1..4] == "PNG".bytes
}

test "the cabinet ranks the creatures of every tab, keeps each once, and outlasts a reload" {
  set_time_limit(120s)
  tab = open("/")
  expect tab.count(css(".controls button")) == 1
  others =
    [Skeleton(), homecomer(), assembled([(:left_arm, :neck)]), homecomer()].map(it => watching(it))
  for other in others { other.click("Skip to the plate") }
  tab.reload()
  tab.click("Cabinet (3)")
  expect tab.texts(css(".cabinet i"))
    == ["Brachiodipus vertens", "Brachiocercus vertens", "Calvaria iacens"]
  expect tab.texts(css(".cabinet small")) == ["Home in 23.8 s", "11.2 m short", "30.0 m short"]
}

test "a creature from the cabinet replaces the plate's words and its picture" {
  watching(Skeleton()).click("Skip to the plate")
  tab = watching(homecomer())
  cut(tab, "Skip to the plate")

  // A lone skull's eye is at the center of the figure, where the homecomer has only paper.
  expect color_at(tab, "#plate", 187.0, 161.0) != 0x33261a
  tab.click("Cabinet (2)")
  tab.click(css(".cabinet li:last-child button"))
  expect plate_words(tab).name == "Calvaria iacens" and tab.count(css("dialog")) == 0
  expect color_at(tab, "#plate", 187.0, 161.0) == 0x33261a
}

test "a card from an earlier version agrees with its plate once that has been opened" {
  tab = open("/")
  tab.store(
    :local,
    "cabinet",
    `{"specimens":[{"recipe":"jaw.mouth-spine.neck","binomial":"Gnathodipus arans","meters_short":0.0,"seconds":9.0}]}`,
  )
  tab.click("Cabinet (1)")
  expect tab.texts(css(".cabinet i, .cabinet small")) == ["Gnathodipus arans", "Home in 9.0 s"]
  cut(tab, css(".cabinet li button"))
  name = plate_words(tab).name
  expect name.starts_with("Rachiodipus ")
  tab.click("Cabinet (1)")
  expect tab.texts(css(".cabinet i")) == [name] and tab.has_text(css(".cabinet small"), "m short")
}

test "a plate is still given when the cabinet can't be read or saved" {
  tab = watching(tripod())
  if each(true, false) {
    tab.set_storage_full(true)
  } else {
    tab.store(:local, "cabinet", "rubbish")
  }

  tab.click("Skip to the plate")
  expect plate_words(tab).name == "Rachiotripus saltans"
}

test "muting lasts, and Space doesn't undo it on the stairs" {
  tab = on_the_stairs()
  tab.click("Mute")
  tab.press("space")
  expect gauges(tab)[0] == "1 of 16"
  tab.reload()
  expect tab.attribute("Mute", "aria-pressed") == "true"
  tab.press("m")
  expect tab.attribute("Mute", "aria-pressed") == "false"
}

test "on a phone the plate starts at its top, and fits across" {
  tab = watching(tripod())
  tab.click("Skip to the plate")
  wait(1s)
  expect tab.bounding_box(css("#plate")).y >= 0.0
  expect not tab.overflows_horizontally(css(".plate-screen"))
}

test "the second half of a double click neither catches a bone nor skips the night" {
  tab = open("/")
  tab.click("Fall down the stairs")
  tab.click("Catch")
  expect gauges(tab)[0] == "0 of 16"
  wait(1s)
  tab.click("That’ll do")
  expect tab.is_disabled("Skip to the plate") and tab.is_disabled("Hurry the night")
}

test "the plate's map traces the skull's own path, and no farther than it went" {
  over_last_stone = finished(homecomer()).notes.sketches
      .map(it => it.of(:skull).origin)
      .first_where(it => it.x > 2520.0)
    else panic("it gets home")

  // The map is 700 of the plate's 900 units wide, and the plate is 368 pixels wide.
  x = (100.0 + over_last_stone.x * 700.0 / 3000.0) * 368.0 / 900.0
  y = (1104.0 + over_last_stone.y * 700.0 / 3000.0) * 368.0 / 900.0
  gets_there = each(true, false)
  tab = watching(if gets_there { homecomer() } else { tripod() })
  tab.click("Skip to the plate")
  expect tab.bounding_box(css("#plate")).width == 368.0
  expect (color_at(tab, "#plate", x, y) == 0x9c2f24) == gets_there
}

test "nothing that's pressed at random breaks the page" {
  set_time_limit(120s)
  open("/").run_random_steps(40)
}

test "a second viewing starts unhurried, and has its verdict too" {
  set_time_limit(120s)
  tab = watching(homecomer())
  tab.click("Hurry the night")
  wait(10s)
  cut(tab, "Watch again")
  expect gauges(tab)[1] == "45 s"
  tab.click("Hurry the night")
  wait(7s)
  expect tab.is_visible("Home before dawn!")
}

test "a reload in the graveyard doesn't lose the creature" {
  tab = on_the_stairs()
  tab.press("space")
  cut(tab, "That’ll do")
  tab.reload()
  expect tab.is_visible("Cabinet (1)")
}

test "however the stairs end and the night is cut short, the cabinet has that creature" {
  set_time_limit(120s)
  (catches, waits_for_bottom, watched) = each((0, false, 0s), (2, false, 5s), (3, true, 0s))
  tab = on_the_stairs()
  var joined = List<(Bone, Joint)>()
  for _ in 0..catches {
    wait(3s)
    offer = tab.texts(css(".offer em"))
    bone = Bone.all.first_where(it => it.label == offer[0]) else panic("a bone is offered")
    joint = Joint.all.first_where(it => it.label == offer[1]) else panic("a joint is offered")
    joined.push((bone, joint))
    tab.press("space")
  }

  if waits_for_bottom { wait(41s - 3s * catches) } else { tab.click("That’ll do") }
  wait(watched)
  expect tab.is_visible("Skip to the plate")
  tab.close()

  later = open("/")
  later.click("Cabinet (1)")
  card = later.texts(css(".cabinet i, .cabinet small"))
  cut(later, css(".cabinet li button"))
  expect later.name_of(css("#plate")) == description_of(joined)

  // The card already told of the whole night, so seeing the plate doesn't change it.
  later.click("Cabinet (1)")
  expect later.texts(css(".cabinet i, .cabinet small")) == card
}

// On this screen "Fall down the stairs again" appears just where the first tap was.
test "a double tap on Skip leaves the plate showing" {
  tab = watching(tripod())
  tab.resize(375, 812)
  tab.point_at("Skip to the plate", 70.0, 20.0)
  for _ in 0..2 {
    tab.pointer_down()
    tab.pointer_up()
    wait(150ms)
  }

  expect tab.count(css("#plate")) == 1
}

test "however a plate comes, its buttons all wait until it has faded in" {
  set_time_limit(120s)
  watching(Skeleton()).click("Skip to the plate")
  tab = watching(homecomer())
  way = each("skip", "verdict", "title", "its own card", "another card")
  match way {
    "skip" => tab.click("Skip to the plate")
    "verdict" => {
      tab.click("Hurry the night")
      while tab.count(css("#plate")) == 0 { wait(100ms) }
    }
    else => {
      cut(tab, "Skip to the plate")
      if way == "title" { tab.visit("/") }
      tab.click("Cabinet (2)")
      tab.click(css(".cabinet li:nth-child({if way == "another card" { 2 } else { 1 }}) button"))
    }
  }

  wait(300ms)
  expect tab.count(css("#plate")) == 1 and tab.count(css("button:not([disabled])")) == 0
  wait(200ms)

  // A bare skull has no bones to re-set.
  expect tab.count(css("button:not([disabled])")) == if way == "another card" { 5 } else { 6 }

  // The keyboard hasn't lost its place meanwhile.
  tab.press("tab")
  expect tab.is_focused("Fall down the stairs again")
}

test "a friend's link leaves the address when a creature of your own is opened" {
  watching(Skeleton()).click("Skip to the plate")
  tab = watching(homecomer())
  cut(tab, "Skip to the plate")
  tab.click("Cabinet (2)")
  tab.click(css(".cabinet li:last-child button"))
  expect plate_words(tab).name == "Calvaria iacens" and tab.address() == "/"
}

test "a link stays in the address for just as long as its creature is the one in play" {
  set_time_limit(120s)
  watching(Skeleton()).click("Skip to the plate")
  tab = watching(homecomer())
  link = tab.address()
  (its_card, other_card) =
    (css(".cabinet li:first-child button"), css(".cabinet li:last-child button"))
  for button in ["Skip to the plate", "Cabinet (2)", its_card, "Watch again", "Skip to the plate"] {
    cut(tab, button)
    expect tab.address() == link and link != "/"
  }

  if each(true, false) {
    tab.click("Fall down the stairs again")
  } else {
    tab.click("Cabinet (2)")
    cut(tab, other_card)
    tab.click("Watch again")
  }

  expect tab.address() == "/"
}

// It backs over three meters past the crypt before it turns for home.
test "the plate's map has room for a path that goes back behind the crypt" {
  tab = watching(assembled([(:right_hand, :mouth), (:left_hand, :neck), (:left_forearm, :crown)]))
  cut(tab, "Skip to the plate")

  // The map's ground begins 60 units from the plate's edge, and this looks at the margin before it.
  for y in 1070..1104 {
    expect tab.color_at(css("#plate"), 50.0 * 368.0 / 900.0, F64(y) * 368.0 / 900.0).g > 0x90
  }
}

// The same bones on the same joints, caught in two orders.
const twins = [
  "left_shin.crown-spine.mouth-left_foot.neck", "spine.mouth-left_shin.crown-left_foot.neck",
]

test "two orders of catching give one plate, one link and one card" {
  set_time_limit(120s)
  (first, second) = (plate_of(twins[0]), plate_of(twins[1]))
  expect plate_words(first).name.starts_with("Podotripus ")
  expect plate_words(first) == plate_words(second)
  expect first.name_of(css("#plate")) == second.name_of(css("#plate"))
  expect second.is_visible("Cabinet (1)")

  var links = List<Text>()
  for tab in [first, second] {
    tab.click("Copy link")
    links.push(tab.copied() else panic("no link was copied"))
    save_plate(tab)
  }

  expect links[0] == links[1]
  expect first.downloads()[0].body == second.downloads()[0].body

  // Neither address is taken for another creature's.
  expect [first, second].map(it => it.address()) == twins.map(it => "/?skeleton={it}")
}

test "twin cards from an earlier version become one when either is opened" {
  set_time_limit(120s)
  cards = [
    `{"recipe":"left_shin.crown-spine.mouth-left_foot.neck","binomial":"Podotripus saltans","meters_short":11.6,"seconds":45.0}`,
    `{"recipe":"spine.mouth-left_shin.crown-left_foot.neck","binomial":"Podotripus incedens","meters_short":20.5,"seconds":45.0}`,
    `{"recipe":"left_arm.neck","binomial":"Brachiocercus vertens","meters_short":11.2,"seconds":45.0}`,
  ]
  tab = open("/")
  tab.store(:local, "cabinet", `{"specimens":[` + cards.join(",") + "]}")
  tab.click("Cabinet (3)")
  cut(tab, css(".cabinet li:nth-child({each(2, 3)}) button"))
  plate = plate_words(tab)
  expect plate.name == "Podotripus saltans"
    and plate.outcome.starts_with("Found at sunrise 6.3 m from home")
  tab.click("Cabinet (2)")
  expect tab.texts(css(".cabinet i, .cabinet small"))
    == ["Podotripus saltans", "6.3 m short", "Brachiocercus vertens", "11.2 m short"]
}

test "the stairs say when every bone is caught, and not before" {
  set_time_limit(120s)
  tab = on_the_stairs()
  var was_empty_handed = false
  while gauges(tab)[0] != "16 of 16" {
    offer = tab.texts(css(".offer"))[0]
    expect offer == "no bone in reach" or offer.contains(" onto the ")
    if offer == "no bone in reach" {
      was_empty_handed = gauges(tab)[0] == "15 of 16"
      wait(500ms)
    } else {
      tab.press("space")
    }
  }

  expect was_empty_handed and tab.texts(css(".offer")) == ["that’s every bone"]
  before = tab.screen()
  tab.press("space")
  expect tab.screen() == before
}

test "someone who's sent a skeleton can assemble their own, and gets no card for the other" {
  tab = open("/?skeleton={near_miss_link}")
  expect tab.is_visible("Someone has sent you a skeleton of their own making.")
  tab.click("Assemble your own")
  expect tab.address() == "/" and gauges(tab) == ["0 of 16", "128"]
  expect tab.texts(css(".song")) == ["Catch enough bones to crawl home with"]
  tab.reload()
  expect tab.texts(css(".controls button")) == ["Fall down the stairs"]
}

const person = "spine.neck-jaw.mouth-ribs.back-pelvis.tailbone-left_arm.left_shoulder"
  + "-right_arm.right_shoulder-left_thigh.left_hip-right_thigh.right_hip-left_shin.left_knee"
  + "-right_shin.right_knee-left_foot.left_ankle-right_foot.right_ankle-left_forearm.left_elbow"
  + "-right_forearm.right_elbow-left_hand.left_wrist-right_hand.right_wrist"

const crossed_person = "spine.neck-jaw.mouth-ribs.back-pelvis.tailbone-left_arm.right_shoulder"
  + "-right_arm.left_shoulder-left_thigh.right_hip-right_thigh.left_hip-left_shin.right_knee"
  + "-right_shin.left_knee-left_foot.right_ankle-right_foot.left_ankle-left_forearm.right_elbow"
  + "-right_forearm.left_elbow-left_hand.right_wrist-right_hand.left_wrist"

test "sixteen bones in their proper places are a person, on whichever side they are" {
  set_time_limit(120s)
  (link, from_home) = each((person, "4.8"), (crossed_person, "7.0"))
  plate = plate_words(plate_of(link))
  expect plate.name == "Homo repens" and plate.common_name == "The Creeping Person"
  expect plate.outcome.starts_with("Found at sunrise {from_home} m from home,")
  expect plate.evidence.starts_with(
    "A skull and 16 bones in 5 limbs, built on the spine. Correctly placed: 16."
  )
}

test "the English name tells the gait, the oddest bone on the skull and the limbs" {
  set_time_limit(120s)
  (link, common_name) = each(
    ("left_thigh.neck-ribs.crown", "The Wrong-Way Rib-Crowned Biped"),
    ("left_arm.neck-jaw.mouth", "The Somersaulting Arm-Necked Biped"),
    ("left_thigh.neck-right_thigh.mouth", "The Bounding Thigh-Tongued Biped"),
    ("left_forearm.crown", "The Face-Plowing Elbow-Crowned Tadpole"),
    ("spine.mouth", "The Face-Plowing Spine-Tongued Tadpole"),
  )
  expect plate_words(plate_of(link)).common_name == common_name
}
