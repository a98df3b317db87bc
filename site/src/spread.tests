import ./specimens { assembled, chain, hexapod, jumble, near_miss }

const phone = Bounds { left: 8.0, top: 100.0, right: 382.0, bottom: 520.0 }
const desk = Bounds { left: 40.0, top: 120.0, right: 900.0, bottom: 700.0 }

// These fall between the moments that the fit tried, and run on past the first loop.
fn moments() -> List<F64> { List.filled_by(300, at => F64(at) * 0.0713) }

// Where its bones go on the screen. A thumb is drawn 15 cm past the knobs of its hand.
fn covered_by(spread: Spread) -> Bounds {
  swept = Pose { placements: moments().flat_map(it => spread.pose(it).placements) }.bounds()
  from = spread.on_screen(Vector(swept.left, swept.top) - 15.0)
  to = spread.on_screen(Vector(swept.right, swept.bottom) + 15.0)
  Bounds { left: from.x, top: from.y, right: to.x, bottom: to.y }
}

fn is_inside(inner: Bounds, outer: Bounds) -> Bool {
  outer.left < inner.left
    and inner.right < outer.right
    and outer.top < inner.top
    and inner.bottom < outer.bottom
}

test "a creature stays in its room all through its motion, and fills most of it" (seed: u16) {
  set_time_limit(120s)
  skeleton = if seed % 2 == 0 { chain(seed) } else { jumble(seed, seed / 2 % 17) }
  room = if seed % 3 == 0 { desk } else { phone }
  spread = Spread(skeleton, room)
  covered = covered_by(spread)
  expect is_inside(covered, room)
  size = covered.size()
  expect max(size.x / room.size().x, size.y / room.size().y) > 0.9 or spread.scale == largest_scale
}

test "the tip of a whipping chain stays in the room" {
  expect is_inside(covered_by(Spread(chain(18672), desk)), desk)
}

test "a small creature's skull lies upright, and a chain is held by its middle" {
  expect Spread(near_miss(), phone).pose(1.3).of(:skull) == Placement { bone: :skull }
  spread = Spread(chain(9), phone)
  expect spread.pin != :skull and spread.scale > 0.45
}

test "however it's held, each bone is on its joint and makes its own motion" (seed: u16) {
  spread = Spread(chain(seed), phone)
  seconds = F64(seed) / 7.0
  pose = spread.pose(seconds)
  for it in spread.skeleton.attachments {
    (child, motion) = (pose.of(it.bone), motion_of(it.bone, seconds * pace))
    bend = child.angle - pose.of(it.joint.owner).angle - it.joint.degrees.to_radians()
    expect child.origin.distance_to(pose.place_of(it.joint)) < 0.001
    expect (bend - motion.bend).abs() < 0.001 and child.stretch == motion.stretch
  }
}

test "a press on any bone's middle line, or on any glowing joint, finds it" {
  skeleton = each(near_miss(), hexapod(), chain(1), chain(9))
  (spread, seconds) = (Spread(skeleton, phone), each(0.7, 3.1))
  pose = spread.pose(seconds)
  for it in skeleton.attachments {
    pixel = spread.on_screen(pose.of(it.bone).middle())
    expect spread.target_at(pixel, [], seconds) == Target.bone(it.bone)
  }

  glowing = skeleton.free_joints()
  for joint in glowing {
    pixel = spread.on_screen(pose.place_of(joint))
    expect spread.target_at(pixel, glowing, seconds) == Target.joint(joint)
  }
}

test "a near miss counts, and the skull, a dark joint and the bare table don't" {
  spread = Spread(assembled([(:left_shin, :crown)]), phone)
  (shin, neck) = (spread.pose(0.0).of(:left_shin), spread.pose(0.0).place_of(:neck))
  beside = spread.on_screen(shin.middle()) + Vector(shaft_radius * spread.scale, 0.0)
  expect spread.target_at(beside + Vector(20.0, 0.0), [], 0.0) == Target.bone(:left_shin)
  expect spread.target_at(beside + Vector(30.0, 0.0), [], 0.0) is none
  expect spread.target_at(spread.on_screen(Vector {}), [:neck], 0.0) is none
  expect spread.target_at(spread.on_screen(neck), [:mouth], 0.0) is none
  expect spread.target_at(spread.on_screen(neck) + Vector(20.0, 0.0), [:neck], 0.0)
    == Target.joint(:neck)
}
