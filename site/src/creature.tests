import ./bones { Joint }
import ./collection { Specimen }
import ./night { Night }
import ./specimens { assembled, center_of, chain, from_link, homecomer, jumble, tripod }

type BoneCount = Int where 0 <= it <= 16

fn widest_gap(skeleton: Skeleton, pose: Pose) -> F64 {
  gaps =
    skeleton.attachments.map(it => pose.of(it.bone).origin.distance_to(pose.place_of(it.joint)))
  gaps.max() else 0.0
}

test "however it thrashes in the air, it falls straight down" (seed: u16, count: BoneCount) {
  var creature = Creature(jumble(seed, count), drop: 1000.0)
  start = center_of(creature.pose())
  for _ in 0..ticks_a_second { creature.tick() }
  moved = center_of(creature.pose()) - start
  expect moved.x.abs() < 1e-6
  expect moved.y.is_near(981.0 / 2.0, 3.0)
}

test "its speed only changes while a bone is on the ground" {
  var creature = Creature(jumble(each(0..4), each(3, 8, 16)))
  var speed = 0.0
  for _ in 0..8 * ticks_a_second {
    before = creature.pose()
    creature.tick()
    new_speed = center_of(creature.pose()).x - center_of(before).x
    is_touching = before.knobs().any(knob => not graveyard.touches(knob).is_empty())
    expect is_touching or new_speed.is_near(speed, 1e-9)
    speed = new_speed
  }
}

// How deep a knob is in the turf and in each stone, worked out with the stone stood upright.
fn depths_of(knob: Knob) -> List<F64> {
  in_stones = graveyard.gravestones.map(stone => {
    upright = (knob.center - Vector(stone.x, 0.0)).along(Vector.toward(-stone.lean))
    above_shaft = max(-upright.y - stone.shaft, 0.0)
    stone.radius + knob.radius - upright.x.hypot(above_shaft)
  })

  in_stones + [knob.center.y + knob.radius]
}

test "the drawn creature is moved by just the bones that are drawn touching the ground" {
  skeleton = each(homecomer(), tripod(), jumble(2, 16))
  var creature = Creature(skeleton), velocity = Vector {}, stone_contacts = 0
  mass = creature.pose().placements.sum(it => it.bone.kind.mass)
  for _ in 0..30 * ticks_a_second {
    before = creature.pose()
    creature.tick()
    var expected = velocity + Vector(0.0, 981.0 / 180.0)
    for it in creature.contacts { expected += it.impulse() / mass }
    velocity = (center_of(creature.pose()) - center_of(before)) * 180.0
    expect velocity.distance_to(expected) < 1e-6

    for index, placement in before.placements {
      depths = Pose { placements: [placement] }.knobs().flat_map(depths_of).filter(it => it >= 0.0)
      found = creature.contacts.filter(it => it.part == index).map(it => it.touch.depth)
      expect found.size == depths.size and found.sum().is_near(depths.sum(), 1e-6)
    }

    stone_contacts += creature.contacts.count(it => it.touch.normal.x != 0.0)
  }

  expect stone_contacts > 0
}

test "the ground never pulls, and only grips a bone that presses on it" {
  var creature = Creature(jumble(each(0..4), 9))
  for _ in 0..8 * ticks_a_second {
    creature.tick()
    expect creature.contacts.all(it => it.press >= 0.0 and it.grip.abs() <= 1.6 * it.press)
  }
}

// How fast the point of a bone at `arm` from its middle has moved, going by two drawings of it.
// `along` is how far that point's knob is along the bone.
fn drawn_velocity(from: Placement, to: Placement, arm: Vector, along: F64) -> Vector {
  from_middle = along - from.bone.kind.length / 2.0
  moved = to.middle()
    - from.middle()
    + arm.quarter_turned() * (to.angle - from.angle)
    + Vector.toward(from.angle) * (from_middle * (to.stretch - from.stretch))
  moved * F64(ticks_a_second)
}

test "the friction never pushes a bone the way that it's sliding" {
  var creature = Creature(jumble(each(0..3), each(2, 6, 11, 16)))
  for _ in 0..15 * ticks_a_second {
    before = creature.pose()
    creature.tick()
    after = creature.pose()
    for it in creature.contacts {
      (from, to) = (before.placements[it.part], after.placements[it.part])
      homeward = it.touch.normal.quarter_turned()
      slip = drawn_velocity(from, to, it.spot.arm, it.knob.center.x).dot(homeward)
      friction = it.impulse().dot(homeward)
      expect slip.abs() < 0.011 or friction.abs() < 1e-9 or slip * friction < 0.0
    }
  }
}

test "it holds together, and stays out of the turf and the stones, all night" {
  skeleton = jumble(each(0..3), each(4, 10, 16))
  var creature = Creature(skeleton)
  while creature.seconds() < 45.0 {
    for _ in 0..7 { creature.tick() }
    expect widest_gap(skeleton, creature.pose()) < 5.0
    expect creature.pose().bounds().bottom < 10.0
    expect creature.pose().knobs().flat_map(depths_of).all(it => it < 10.0)
  }
}

// These two came apart by more when a driving grip was let go all at once.
test "a long chain holds together at every tick" {
  skeleton = chain(each(1360, 1419))
  var creature = Creature(skeleton)
  while creature.seconds() < 45.0 {
    creature.tick()
    expect widest_gap(skeleton, creature.pose()) < 5.0
  }
}

// Their joints open by 7.6 and 6.2 cm for a moment, as README.md's limits allow.
const rattler = "left_shin.crown-pelvis.left_ankle-left_forearm.neck-left_hand.right_hip"
  + "-right_hand.left_wrist-ribs.right_fingertip-left_foot.left_hip-spine.mouth-right_foot.back"
  + "-right_shin.left_toe-jaw.right_ankle-right_arm.tailbone-right_forearm.chin"
  + "-left_thigh.right_shoulder-left_arm.right_elbow-right_thigh.left_elbow"

const loose_chain = "left_foot.crown-left_arm.left_toe-right_foot.left_elbow-left_hand.right_toe"
  + "-right_thigh.left_fingertip-jaw.right_knee-right_forearm.chin-left_forearm.right_wrist"
  + "-left_thigh.left_wrist-left_shin.left_knee-right_hand.left_ankle-pelvis.right_fingertip"
  + "-right_arm.right_hip-ribs.right_elbow-right_shin.left_shoulder-spine.right_ankle"

test "the rare creature whose joint opens over 5 cm stays within 10 at every tick" {
  (link, known_gap) = each((rattler, "7.6"), (loose_chain, "6.2"))
  var night = Night(from_link(link)), widest = 0.0
  while night.fate() == :crawling {
    night.advance_to(night.creature.ticks + 1)
    gap = widest_gap(night.skeleton, night.creature.pose())
    expect gap < 10.0
    widest = max(widest, gap)
  }

  // Players keep cards and send links, so these nights mustn't change.
  expect widest.to_fixed(1) == known_gap
  if link == loose_chain {
    card = Specimen(night)
    expect card.binomial == "Podocercus vertens" and card.result() == "0.5 m short"
  }
}

test "a skull has nothing to push with, and stays where it settles" {
  var creature = Creature(Skeleton())
  for _ in 0..5 * ticks_a_second { creature.tick() }
  settled = creature.center.x
  for _ in 0..40 * ticks_a_second { creature.tick() }
  expect settled.abs() < 10.0 and creature.center.x.is_near(settled, 1.0)
}

test "one kicking thigh is enough to set off for home" {
  var creature = Creature(assembled([(:left_thigh, :neck)]))
  for _ in 0..10 * ticks_a_second { creature.tick() }
  expect creature.center.x > 200.0
}

// This is counted in the air, since a jaw that the skull lands on can miss a bite.
test "a jaw chatters wherever it's put" {
  joint = each(Joint.crown, Joint.mouth, Joint.left_knee)
  var creature = Creature(assembled([(:left_thigh, :neck), (:jaw, joint)]), drop: 1000.0)
  var bites = 0, was_open = false
  for _ in 0..ticks_a_second {
    creature.tick()
    pose = creature.pose()
    is_open = pose.of(:jaw).angle - pose.of(joint.owner).angle > joint.degrees.to_radians()
    if was_open and not is_open { bites += 1 }
    was_open = is_open
  }

  expect bites == 5
}
