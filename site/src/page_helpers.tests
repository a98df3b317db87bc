// Steps and questions that the page tests share.
import random
import test_tabs { BoundingBox, BrowserTab, css, open_tab, role, wait }
import ./bones { Bone, Joint }
import ./recipe
import ./skeleton { Skeleton }
import ./specimens { assembled }

// A small window and few frames keep a whole game quick to play.
pub fn open(address: Str) -> BrowserTab {
  tab = open_tab(address)
  tab.resize(400, 600)
  tab.set_frame_rate(10)
  tab
}

// Presses a button that starts a scene, and waits for the scene to fade in.
pub fn cut(tab: BrowserTab, button: Str) {
  tab.click(button)
  wait(700ms)
}

pub fn on_the_stairs() -> BrowserTab {
  tab = open("/")
  cut(tab, "Fall down the stairs")
  tab
}

pub fn watching(skeleton: Skeleton) -> BrowserTab {
  tab = open("/?skeleton={recipe.write(skeleton)}")
  cut(tab, "Watch it go")
  tab
}

pub fn gauges(tab: BrowserTab) -> List<Text> { tab.texts(css(".gauges dd")) }

pub fn color_at(tab: BrowserTab, canvas: Str, x: F64, y: F64) -> Int {
  color = tab.color_at(css(canvas), x, y)
  color.r * 65536 + color.g * 256 + color.b
}

// Windows of at least 568 by 280 or 320 by 450. The smallest come first, with those where the
// layout changes, and then `count` that are drawn, most of them small.
pub fn windows(count: Size) -> List<(Int, Int)> {
  var rng = random.new(count)
  var sizes: List<(Int, Int)> = [
    (568, 280), (320, 450), (450, 450), (451, 450), (577, 576), (1280, 800),
  ]
  for at in 0..count {
    (width, height) = sizes[at % 2]
    sizes.push((width + rng.below(1 + rng.below(800)), height + rng.below(1 + rng.below(500))))
  }

  sizes
}

// The stage fills the window.
pub fn window_of(tab: BrowserTab) -> BoundingBox { tab.bounding_box(css("#stage")) }

pub fn is_inside(box: BoundingBox, frame: BoundingBox) -> Bool {
  box.x >= frame.x
    and box.y >= frame.y
    and box.x + box.width <= frame.x + frame.width
    and box.y + box.height <= frame.y + frame.height
}

pub fn expect_in_view_and_apart(tab: BrowserTab, boxes: [BoundingBox]) {
  window = window_of(tab)
  for at, box in boxes {
    expect is_inside(box, window)
    expect not boxes[..at].any(it => it.overlaps(box))
  }
}

// Only the plate of a creature that raced a ghost has a comparison.
pub data PlateWords {
  name: Text,
  common_name: Text,
  outcome: Text,
  comparison: Text?,
  evidence: Text,
}

// Reads all of the words beside the plate's picture.
pub fn plate_words(tab: BrowserTab) -> PlateWords {
  comparison = tab.texts(css(".outcome + .comparison")).first()
  [name, common_name, outcome, evidence] = tab.texts(
    css(".plate-screen h1, .plate-screen p:not(.comparison)")
  ) else panic("the plate has other words than these")
  PlateWords { name, common_name, outcome, comparison, evidence }
}

// What a screen reader should be told of the plate, once these have been caught.
pub fn description_of(pairs: [(Bone, Joint)]) -> Text {
  var description = "An anatomical plate."
  for it in assembled(pairs).attachments {
    description.add(" The {it.bone.label} {it.bone.kind.verb} on the {it.joint.label}.")
  }

  description
}

pub fn plate_of(link: Str) -> BrowserTab {
  tab = open("/?skeleton={link}")
  cut(tab, "Watch it go")
  cut(tab, "Skip to the plate")
  tab
}

pub fn download_plate(tab: BrowserTab) {
  tab.click("Save plate")

  // The browser encodes the picture in real time, which the test's own clock would skip past.
  while tab.downloads().is_empty() { wait(10ms) }
}

pub fn at_the_table(link: Str) -> BrowserTab {
  tab = plate_of(link)
  cut(tab, "Re-set its bones")
  tab
}

// Picks a bone and then a joint, by their names.
pub fn move(tab: BrowserTab, bone: Str, joint: Str) {
  tab.click(bone)
  tab.click(joint)
}

pub fn begin_swap(tab: BrowserTab, bone: Str) {
  tab.click(bone)
  tab.click("Swap it")
}

pub fn take_off(tab: BrowserTab, bone: Str) {
  tab.click(bone)
  tab.click("Take it off")
}

pub fn bones_named(tab: BrowserTab) -> List<Text> { tab.texts(css("#bones button")) }
pub fn joints_named(tab: BrowserTab) -> List<Text> { tab.texts(css(".joints button")) }
pub fn words(tab: BrowserTab) -> Text { tab.texts(role(:status)).join("") }

pub fn send_and_skip(tab: BrowserTab) {
  cut(tab, "Send it out")
  cut(tab, "Skip to the plate")
}

// Tabs to a button, and presses it.
pub fn key_in(tab: BrowserTab, button: Str, key: Str = "enter") {
  for _ in 0..12 {
    if not tab.is_focused(button) { tab.press("tab") }
  }

  expect tab.is_focused(button)
  tab.press(key)
  wait(700ms)
}
