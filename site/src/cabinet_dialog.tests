// Keeps cards in the cabinet, and opens them.
import test_tabs { css, wait }
import ./bones { Bone, Joint }
import ./page_helpers { color_at, cut, description_of, on_the_stairs, open, plate_words, watching }
import ./skeleton { Skeleton }
import ./specimens { assembled, homecomer, tripod }

with test_tabs

test "the cabinet ranks the creatures of every tab, keeps each once, and outlasts a reload" {
  set_time_limit(120s)
  tab = open("/")
  expect tab.count(css(".controls button")) == 1
  others =
    [Skeleton(), homecomer(), assembled([(:left_arm, :neck)]), homecomer()].map(it => watching(it))
  for other in others { other.click("Skip to the plate") }
  tab.reload()
  tab.click("Cabinet (3)")
  expect tab.texts(css(".cabinet i"))
    == ["Brachiodipus vertens", "Brachiocercus vertens", "Calvaria iacens"]
  expect tab.texts(css(".cabinet small")) == ["Home in 23.8 s", "11.2 m short", "30.0 m short"]
}

test "a creature from the cabinet replaces the plate's words and its picture" {
  watching(Skeleton()).click("Skip to the plate")
  tab = watching(homecomer())
  cut(tab, "Skip to the plate")

  // A lone skull's eye is at the center of the figure, where the homecomer has only paper.
  expect color_at(tab, "#plate", 187.0, 161.0) != 0x33261a
  tab.click("Cabinet (2)")
  tab.click(css(".cabinet li:last-child button"))
  expect plate_words(tab).name == "Calvaria iacens" and tab.count(css("dialog")) == 0
  expect color_at(tab, "#plate", 187.0, 161.0) == 0x33261a
}

test "a reload in the graveyard doesn't lose the creature" {
  tab = on_the_stairs()
  tab.press("space")
  cut(tab, "That’ll do")
  tab.reload()
  expect tab.is_visible("Cabinet (1)")
}

test "however the stairs end and the night is cut short, the cabinet has that creature" {
  set_time_limit(120s)
  (catches, waits_for_bottom, watched) = each((0, false, 0s), (2, false, 5s), (3, true, 0s))
  tab = on_the_stairs()
  var joined = List<(Bone, Joint)>()
  for _ in 0..catches {
    wait(3s)
    offer = tab.texts(css(".offer em"))
    bone = Bone.all.first_where(it => it.label == offer[0]) else panic("a bone is offered")
    joint = Joint.all.first_where(it => it.label == offer[1]) else panic("a joint is offered")
    joined.push((bone, joint))
    tab.press("space")
  }

  if waits_for_bottom { wait(41s - 3s * catches) } else { tab.click("That’ll do") }
  wait(watched)
  expect tab.is_visible("Skip to the plate")
  tab.close()

  later = open("/")
  later.click("Cabinet (1)")
  card = later.texts(css(".cabinet i, .cabinet small"))
  cut(later, css(".cabinet li button"))
  expect later.name_of(css("#plate")) == description_of(joined)

  // The card already told of the whole night, so seeing the plate doesn't change it.
  later.click("Cabinet (1)")
  expect later.texts(css(".cabinet i, .cabinet small")) == card
}

test "a card from an earlier version agrees with its plate once that has been opened" {
  tab = open("/")
  tab.store(
    :local,
    "cabinet",
    `{"specimens":[{"recipe":"jaw.mouth-spine.neck","binomial":"Gnathodipus arans","meters_short":0.0,"seconds":9.0}]}`,
  )
  tab.click("Cabinet (1)")
  expect tab.texts(css(".cabinet i, .cabinet small")) == ["Gnathodipus arans", "Home in 9.0 s"]
  cut(tab, css(".cabinet li button"))
  name = plate_words(tab).name
  expect name.starts_with("Rachiodipus ")
  tab.click("Cabinet (1)")
  expect tab.texts(css(".cabinet i")) == [name] and tab.has_text(css(".cabinet small"), "m short")
}

test "twin cards from an earlier version become one when either is opened" {
  set_time_limit(120s)
  cards = [
    `{"recipe":"left_shin.crown-spine.mouth-left_foot.neck","binomial":"Podotripus saltans","meters_short":11.6,"seconds":45.0}`,
    `{"recipe":"spine.mouth-left_shin.crown-left_foot.neck","binomial":"Podotripus incedens","meters_short":20.5,"seconds":45.0}`,
    `{"recipe":"left_arm.neck","binomial":"Brachiocercus vertens","meters_short":11.2,"seconds":45.0}`,
  ]
  tab = open("/")
  tab.store(:local, "cabinet", `{"specimens":[` + cards.join(",") + "]}")
  tab.click("Cabinet (3)")
  cut(tab, css(".cabinet li:nth-child({each(2, 3)}) button"))
  plate = plate_words(tab)
  expect plate.name == "Podotripus saltans"
    and plate.outcome.starts_with("Found at sunrise 6.3 m from home")
  tab.click("Cabinet (2)")
  expect tab.texts(css(".cabinet i, .cabinet small"))
    == ["Podotripus saltans", "6.3 m short", "Brachiocercus vertens", "11.2 m short"]
}

test "a plate is still given when the cabinet can't be read or saved" {
  tab = watching(tripod())
  if each(true, false) {
    tab.set_storage_full(true)
  } else {
    tab.store(:local, "cabinet", "rubbish")
  }

  tab.click("Skip to the plate")
  expect plate_words(tab).name == "Rachiotripus saltans"
}
