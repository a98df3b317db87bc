// Presses the cloth. To read the canvas back, a test lays the creature out beside the page.
import math { tau }
import random
import test_tabs { BoundingBox, BrowserTab, TestColor, css, wait }
import ./bones { Bone, Joint }
import ./bounds { Bounds }
import ./page_helpers {
  begin_swap, cut, expect_in_view_and_apart, gauges, joints_named, plate_of, plate_words,
  send_and_skip, window_of, words,
}
import ./recipe
import ./skeleton { Skeleton }
import ./specimens { biped_link, chain, from_link, hexapod, near_miss }
import ./spread { Spread }

with test_tabs

// `seconds` is the table's own clock.
type Surgeon { tab: BrowserTab, spread: Spread, seconds: F64 }

fn Surgeon.new(skeleton: Skeleton, width: Int, height: Int) -> Surgeon {
  tab = plate_of(recipe.write(skeleton))
  tab.resize(width, height)
  cut(tab, "Re-set its bones")
  expect window_of(tab) == BoundingBox { x: 0.0, y: 0.0, width: F64(width), height: F64(height) }
  box = tab.bounding_box(css(".cloth"))
  room = Bounds { left: box.x, top: box.y, right: box.x + box.width, bottom: box.y + box.height }
  Surgeon { tab, spread: Spread(skeleton, room), seconds: 0.7 }
}

fn Surgeon.watch(edit self, frames: Int) {
  wait(100ms * frames)
  @seconds += 0.1 * F64(frames)
}

fn Surgeon.bone_at(self, bone: Bone) -> Vector {
  @spread.on_screen(@spread.pose(@seconds).of(bone).middle())
}

fn Surgeon.joint_at(self, joint: Joint) -> Vector {
  @spread.on_screen(@spread.pose(@seconds).place_of(joint))
}

fn Surgeon.on_cloth(self, pixel: Vector) -> (F64, F64) {
  (pixel.x - @spread.room.left, pixel.y - @spread.room.top)
}

fn Surgeon.touch(self, pixel: Vector, finger: Int = 1) {
  (x, y) = @on_cloth(pixel)
  @tab.finger_down(css(".cloth"), x, y, finger: finger)
}

fn Surgeon.slide(self, pixel: Vector, finger: Int = 1) {
  (x, y) = @on_cloth(pixel)
  @tab.finger_move(css(".cloth"), x, y, finger: finger)
}

fn Surgeon.pinch(self) {
  sides = [(1, Vector(-1.0, 0.0)), (2, Vector(1.0, 0.0))]
  for (finger, side) in sides { @touch(@spread.room.middle() + side * 40.0, finger: finger) }
  for (finger, side) in sides { @slide(@spread.room.middle() + side * 100.0, finger: finger) }
  for (finger, _) in sides { @tab.finger_up(finger: finger) }
}

fn Surgeon.press(self, pixel: Vector, by_touch: Bool) {
  if by_touch {
    @touch(pixel)
    @tab.finger_up()
  } else {
    (x, y) = @on_cloth(pixel)
    @tab.point_at(css(".cloth"), x, y)
    @tab.pointer_down()
    @tab.pointer_up()
  }
}

fn Surgeon.color_at(self, pixel: Vector) -> TestColor {
  @tab.color_at(css("#stage"), pixel.x, pixel.y)
}

// Some bones have a gap or a dark hollow in the middle, so this looks all along. The cloth is never
// pale.
fn Surgeon.is_drawn(self, bone: Bone) -> Bool {
  placement = @spread.pose(@seconds).of(bone)
  points =
    List.filled_by(9, at => Vector(F64(1 + at / 3) * bone.kind.length / 4.0, F64(at % 3 - 1) * 4.0))
  points.any(it => @color_at(@spread.on_screen(placement.point(it))).g > 0x90)
}

// Only a lit bone has both a full green and much red, and only a glow has a full green and little.
// The middle of a hand is between two fingers, where a lit one has its green outline.
fn Surgeon.lit_bones(self) -> List<Bone> {
  @spread.pose(@seconds).placements.map(it => it.bone).filter(bone => {
    color = @color_at(@bone_at(bone))
    (color.g == 0xff and color.r >= 0xc0) or (color.r, color.g, color.b) == (0x1d, 0x9c, 0x6c)
  })
}

fn Surgeon.glowing_joints(self) -> List<Joint> {
  Joint.all.filter(it => @spread.skeleton.has(it.owner)).filter(joint => {
    color = @color_at(@joint_at(joint))
    color.g == 0xff and color.r <= 0x8d
  })
}

test "a press on the arm lights it and the thigh, and a press on the glowing chin moves them" {
  set_time_limit(120s)
  by_touch = each(false, true)
  var surgeon = Surgeon(near_miss(), 900, 600)
  tab = copy surgeon.tab
  surgeon.watch(20)
  expect surgeon.lit_bones().is_empty() and surgeon.glowing_joints().is_empty()

  surgeon.press(surgeon.bone_at(:left_arm), by_touch)
  surgeon.watch(1)
  expect surgeon.lit_bones() == [:left_arm, :left_thigh]
    and surgeon.glowing_joints() == [:mouth, :chin]
  expect tab.texts(css("#bones .lit")) == ["left thigh", "left upper arm"]
  expect joints_named(tab) == ["mouth", "chin"]
  expect words(tab) == "The left upper arm is on the neck. Pick a glowing joint, or take it off."

  surgeon.press(surgeon.joint_at(:chin), by_touch)
  expect gauges(tab) == ["2"] and joints_named(tab).is_empty()
  tab.click("left upper arm")
  expect tab.texts(css(".song em")) == ["left upper arm", "chin"]
  tab.click("left thigh")
  expect tab.texts(css(".song em")) == ["left thigh", "left elbow"]
}

test "on a phone, sixteen bones stay clear of the buttons, and a finger can pick each" {
  set_time_limit(120s)
  skeleton = each(chain(9), hexapod())
  expect [1, 6].has(skeleton.extremities().size)
  var surgeon = Surgeon(skeleton, 390, 800)
  (tab, cloth) = (copy surgeon.tab, surgeon.tab.bounding_box(css(".cloth")))
  for it in skeleton.attachments {
    surgeon.watch(7)
    expect surgeon.is_drawn(it.bone)
    surgeon.press(surgeon.bone_at(it.bone), true)
    expect tab.texts(css(".song em")) == [it.bone.label, it.joint.label]
    expect tab.bounding_box(css(".cloth")) == cloth
    expect_in_view_and_apart(tab, tab.bounding_boxes(css("button, .cloth, .song, .gauges")))

    tab.tap(it.bone.label)
    expect tab.count(css(".song em")) == 0
  }

  expect cloth.width > 350.0 and cloth.height > 380.0
}

test "a hand and a thigh are swapped on the cloth, whichever is picked first" {
  set_time_limit(120s)
  (first, second) = each((Bone.left_hand, Bone.right_thigh), (Bone.right_thigh, Bone.left_hand))
  lit: List<Bone> = if first == :left_hand { [:left_hand] } else { [:right_thigh, :right_foot] }
  var surgeon = Surgeon(from_link(biped_link), 900, 600)
  tab = copy surgeon.tab
  surgeon.press(surgeon.bone_at(first), false)
  surgeon.watch(1)
  expect surgeon.glowing_joints().has(:mouth)
  tab.click("Swap it")
  surgeon.watch(1)
  expect surgeon.lit_bones() == lit and surgeon.glowing_joints().is_empty()

  surgeon.press(surgeon.joint_at(:mouth), false)
  expect gauges(tab) == ["3"]
  surgeon.press(surgeon.bone_at(second), false)
  expect gauges(tab) == ["2"]
  send_and_skip(tab)
  plate = plate_words(tab)
  expect plate.name == "Brachiodipus vertens"
    and plate.outcome.starts_with("Got home in 22.3 seconds")
  expect plate.comparison == "Got home, where before it fell 25.8 m short."
  tab.click("Copy link")
  expect (tab.copied() else "").ends_with(
    "=left_arm.neck-left_hand.crown-right_thigh.left_elbow-right_foot.right_knee"
  )
}

test "a press on a bone that a swap can't take says why, and the question stays open" {
  set_time_limit(120s)
  (first, second, reason) = each(
    (Bone.left_arm, Bone.left_thigh, "Not the left thigh, which it carries."),
    (Bone.left_thigh, Bone.left_arm, "Not the left upper arm, which carries it."),
  )
  surgeon = Surgeon(near_miss(), 390, 800)
  (tab, cloth) = (copy surgeon.tab, surgeon.tab.bounding_box(css(".cloth")))
  question = "Swap the {first.label} with which bone?"
  for button in [first.label, "Swap it"] { tab.tap(button) }
  surgeon.press(surgeon.bone_at(second), true)
  expect words(tab) == "{question} {reason}" and gauges(tab) == ["3"]
  expect tab.bounding_box(css(".cloth")) == cloth

  for _ in 0..2 { tab.tap("Swap it") }
  expect words(tab) == question
  surgeon.press(surgeon.bone_at(:jaw), true)
  expect gauges(tab) == ["2"]
}

test "a refusal outlasts neither its swap nor its visit" {
  set_time_limit(120s)
  surgeon = Surgeon(near_miss(), 900, 600)
  tab = copy surgeon.tab
  question = "Swap the left thigh with which bone?"
  refusal = "{question} Not the left upper arm, which carries it."
  begin_swap(tab, "left thigh")
  surgeon.press(surgeon.bone_at(:left_arm), false)
  expect words(tab) == refusal
  tab.press("escape")
  begin_swap(tab, "jaw")
  expect words(tab) == "Swap the jaw with which bone?"

  tab.press("escape")
  begin_swap(tab, "left thigh")
  surgeon.press(surgeon.bone_at(:left_arm), false)
  expect words(tab) == refusal
  for button in ["Leave it be", "Re-set its bones"] { cut(tab, button) }
  begin_swap(tab, "left thigh")
  expect words(tab) == question and gauges(tab) == ["3"]
}

test "on a phone, a finger swaps the ends of two limbs, and no button moves or goes out of view" {
  set_time_limit(120s)
  (width, height) = each((390, 800), (320, 568), (800, 390))
  var surgeon = Surgeon(hexapod(), width, height)
  (tab, cloth) = (copy surgeon.tab, surgeon.tab.bounding_box(css(".cloth")))
  buttons = tab.bounding_boxes(css(".controls button"))
  expect buttons.size == 5
  expect_in_view_and_apart(tab, buttons + [cloth])

  for bone in [Bone.left_foot, Bone.right_hand] {
    surgeon.press(surgeon.bone_at(bone), true)
    expect tab.bounding_boxes(css(".cloth, .controls button")) == [cloth] + buttons
    if bone == :left_foot { tab.tap("Swap it") }
    expect tab.bounding_boxes(css(".cloth, .controls button")) == [cloth] + buttons
  }

  surgeon.spread = Spread(hexapod().with_swapped(:left_foot, :right_hand), surgeon.spread.room)
  surgeon.watch(1)
  expect hexapod().attachments.all(it => surgeon.is_drawn(it.bone)) and gauges(tab) == ["2"]
  tab.tap("left foot")
  expect tab.texts(css(".song em")) == ["left foot", "crown"]
}

test "a pinch, an interrupted touch and two fingers all leave the picked jaw where it is" {
  set_time_limit(120s)
  surgeon = Surgeon(near_miss(), 390, 800)
  tab = copy surgeon.tab
  tab.tap("jaw")
  match each("pinch", "interrupted", "two fingers") {
    "pinch" => surgeon.pinch()
    "interrupted" => {
      surgeon.touch(surgeon.joint_at(:mouth))
      tab.cancel_touch()
    }
    else => {
      surgeon.touch(surgeon.joint_at(:mouth))
      surgeon.touch(surgeon.bone_at(:left_thigh), finger: 2)
      for finger in [1, 2] { tab.finger_up(finger: finger) }
    }
  }

  expect gauges(tab) == ["3"] and words(tab).starts_with("The jaw is on the crown.")
}

test "a swipe and a pinch leave a swap's question open" {
  set_time_limit(120s)
  surgeon = Surgeon(hexapod(), 390, 800)
  (tab, middle) = (copy surgeon.tab, surgeon.spread.room.middle())
  for button in ["jaw", "Swap it"] { tab.tap(button) }
  surgeon.touch(middle)
  surgeon.slide(middle - Vector(0.0, 100.0))
  tab.finger_up()
  surgeon.pinch()
  expect gauges(tab) == ["3"] and words(tab) == "Swap the jaw with which bone?"
}

test "a slow tap that slips a little still makes a swap" {
  set_time_limit(120s)
  surgeon = Surgeon(near_miss(), 390, 800)
  (tab, arm) = (copy surgeon.tab, surgeon.bone_at(:left_arm))
  for button in ["jaw", "Swap it"] { tab.tap(button) }
  surgeon.touch(arm)
  surgeon.slide(arm + Vector(3.0, 0.0))
  wait(333ms)
  tab.finger_up()
  expect gauges(tab) == ["2"]
  send_and_skip(tab)
  plate = plate_words(tab)
  expect plate.name == "Brachiodipus vertens"
    and plate.outcome.starts_with("Got home in 29.8 seconds")
}

test "a tap goes to the bone that it came down on, though that has moved away" {
  set_time_limit(120s)
  var surgeon = Surgeon(near_miss(), 390, 800)
  pixel = surgeon.bone_at(:left_thigh)
  surgeon.touch(pixel)
  while surgeon.spread.target_at(pixel, [], surgeon.seconds) == Target.bone(:left_thigh) {
    surgeon.watch(3)
  }

  surgeon.tab.finger_up()
  expect surgeon.tab.texts(css(".song em")) == ["left thigh", "left elbow"]
}

test "the mouse picks a bone as its button goes down, and may then be dragged" {
  set_time_limit(120s)
  surgeon = Surgeon(near_miss(), 900, 600)
  (tab, (x, y)) = (copy surgeon.tab, surgeon.on_cloth(surgeon.bone_at(:jaw)))
  tab.point_at(css(".cloth"), x, y)
  tab.pointer_down()
  expect words(tab).starts_with("The jaw is on the crown.")
  if each(true, false) { tab.point_at(css(".cloth"), x + 50.0, y) }
  tab.pointer_up()
  expect words(tab).starts_with("The jaw is on the crown.")
}

// What can keep a touch from being a tap. Another finger may be on any part of the page.
type Stray = swipe | there_and_back | interrupted | already_down(Text) | joined(Text)

fn Surgeon.stray(self, stray: Stray, pixel: Vector, slide: Vector, last_to_lift: Int) {
  if stray is :already_down(target) { @tab.finger_down(target, 15.0, 15.0, finger: 2) }
  @touch(pixel)
  match stray {
    :swipe => @slide(pixel + slide)
    :there_and_back => for it in [pixel + slide, pixel] { @slide(it) }
    :interrupted => return @tab.cancel_touch()
    :already_down(_) => {}
    :joined(target) => @tab.finger_down(target, 15.0, 15.0, finger: 2)
  }

  fingers: List<Int> = match stray {
    :already_down(_) | :joined(_) => [3 - last_to_lift, last_to_lift]
    else => [1]
  }

  for finger in fingers { @tab.finger_up(finger: finger) }
}

test "no touch but a tap changes the visit, and the next tap still does" {
  set_time_limit(120s)
  buttons = ["jaw", "Swap it"][..each(0..=2)]
  surgeon = Surgeon(near_miss(), 390, 800)
  tab = copy surgeon.tab

  // The first of the controls is "Take it off", which is sometimes disabled.
  places = [css(".cloth"), css(".song"), css(".controls"), "left thigh", "Mute"]
  strays = [Stray.swipe, Stray.swipe, Stray.there_and_back, Stray.interrupted]
    + places.flat_map(it => [Stray.already_down(it), Stray.joined(it)])
  var aims =
    [surgeon.bone_at(:left_arm), surgeon.bone_at(:jaw), surgeon.bone_at(:left_thigh)].list()
  if buttons.size == 1 { aims.push(surgeon.joint_at(:mouth)) }

  var rng = random.new(buttons.size)
  for stray in strays {
    for button in buttons { tab.click(button) }
    (before, aim) = (tab.screen(), aims[rng.below(aims.size)])
    slide = Vector.toward(tau * rng.float()) * (12.0 + 100.0 * rng.float().powi(3))
    surgeon.stray(stray, aim, slide, 1 + rng.below(2))
    expect tab.screen() == before
    surgeon.press(aim, true)
    expect tab.screen() != before
    if tab.is_enabled("Undo") { tab.click("Undo") } else { tab.press("escape") }
  }
}
