// Opens links and copies them.
import test_tabs { css, open_tab, role }
import ./page_helpers { cut, download_plate, gauges, open, plate_of, plate_words, watching }
import ./skeleton { Skeleton }
import ./specimens { homecomer, near_miss_link, tripod }

with test_tabs

test "a link that uses a bone twice is refused, and the game can still be played" {
  tab = open("/?skeleton=jaw.neck-jaw.crown")
  expect tab.texts(role(:alert)) == ["The skeleton in that link doesn’t hold together."]
  tab.click("Fall down the stairs")
  expect tab.address() == "/" and gauges(tab) == ["0 of 16", "128"]
}

test "someone who's sent a skeleton can assemble their own, and gets no card for the other" {
  tab = open("/?skeleton={near_miss_link}")
  expect tab.is_visible("Someone has sent you a skeleton of their own making.")
  tab.click("Assemble your own")
  expect tab.address() == "/" and gauges(tab) == ["0 of 16", "128"]
  expect tab.texts(css(".song")) == ["Catch enough bones to crawl home with"]
  tab.reload()
  expect tab.texts(css(".controls button")) == ["Fall down the stairs"]
}

test "a copied link gives a friend the same plate" {
  set_time_limit(120s)
  tab = watching(tripod())
  cut(tab, "Skip to the plate")
  tab.click("Copy link")
  (_, some(query)) = (tab.copied() else "").cut('?') else panic("no link was copied")
  friend = open_tab("/?{query}", browser: "phone")
  cut(friend, "Watch it go")
  friend.click("Skip to the plate")
  expect plate_words(friend) == plate_words(tab)
  expect plate_words(friend).name == "Rachiotripus saltans"
}

// The same bones on the same joints, caught in two orders.
const twins = [
  "left_shin.crown-spine.mouth-left_foot.neck", "spine.mouth-left_shin.crown-left_foot.neck",
]

test "two orders of catching give one plate, one link and one card" {
  set_time_limit(120s)
  (first, second) = (plate_of(twins[0]), plate_of(twins[1]))
  expect plate_words(first).name.starts_with("Podotripus ")
  expect plate_words(first) == plate_words(second)
  expect first.name_of(css("#plate")) == second.name_of(css("#plate"))
  expect second.is_visible("Cabinet (1)")

  var links = List<Text>()
  for tab in [first, second] {
    tab.click("Copy link")
    links.push(tab.copied() else panic("no link was copied"))
    download_plate(tab)
  }

  expect links[0] == links[1]
  expect first.downloads()[0].body == second.downloads()[0].body

  // Neither address is taken for another creature's.
  expect [first, second].map(it => it.address()) == twins.map(it => "/?skeleton={it}")
}

test "a friend's link leaves the address when a creature of your own is opened" {
  watching(Skeleton()).click("Skip to the plate")
  tab = watching(homecomer())
  cut(tab, "Skip to the plate")
  tab.click("Cabinet (2)")
  tab.click(css(".cabinet li:last-child button"))
  expect plate_words(tab).name == "Calvaria iacens" and tab.address() == "/"
}

test "a link stays in the address for just as long as its creature is the one in play" {
  set_time_limit(120s)
  watching(Skeleton()).click("Skip to the plate")
  tab = watching(homecomer())
  link = tab.address()
  (its_card, other_card) =
    (css(".cabinet li:first-child button"), css(".cabinet li:last-child button"))
  for button in ["Skip to the plate", "Cabinet (2)", its_card, "Watch again", "Skip to the plate"] {
    cut(tab, button)
    expect tab.address() == link and link != "/"
  }

  if each(true, false) {
    tab.click("Fall down the stairs again")
  } else {
    tab.click("Cabinet (2)")
    cut(tab, other_card)
    tab.click("Watch again")
  }

  expect tab.address() == "/"
}
