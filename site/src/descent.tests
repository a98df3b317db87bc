fn Descent.wait(edit self, seconds: F64) {
  for _ in 0..(seconds * 20.0).round().to_int_clamped() { @advance(0.05) }
}

test "the glow goes round the skull's three joints" {
  var descent = Descent(1), seen = List<Joint>()
  descent.wait(0.35)
  for _ in 0..4 {
    seen.push(descent.glow)
    descent.wait(0.7)
  }

  expect seen == [:neck, :crown, :mouth, :neck]
}

test "after any presses, one round of the glow visits every free joint" (seed: u8) {
  var descent = Descent(seed), seen = List<Joint>()
  for _ in 0..seed % 9 {
    descent.wait(2.25)
    _ = descent.press()
  }

  descent.wait(0.35)
  free = descent.skeleton.free_joints()
  for _ in free {
    seen.push(descent.glow)
    descent.wait(0.7)
  }

  expect seen.sorted_by(it => Int(it)) == free
}

test "a press puts the bone that's passing on the glowing joint" {
  var descent = Descent(1)
  descent.wait(1.0)
  first = staircase.scatter(1)[0].bone
  expect descent.press()?.bone == first
  expect descent.skeleton.attachments == [Attachment { bone: first, joint: :crown }]

  // The second bone is still three meters off.
  expect descent.press() is none
}

test "the bone that's caught is the one that's drawn nearest to the glow" (seed: u8) {
  var descent = Descent(seed)
  for _ in 0..5 {
    descent.wait(3.3)
    (glow, now) = (descent.pose().place_of(descent.glow), descent.seconds)
    distances = descent.loose().map(it => it.placement(now).middle().distance_to(glow))
    caught = descent.press() else continue
    expect distances.all(it => caught.placement(now).middle().distance_to(glow) < it + 1e-9)
  }
}

test "someone who keeps pressing has all sixteen bones by the bottom step" {
  var descent = Descent(each(0..3))
  while descent.steps_left() > 0 {
    descent.wait(0.25)
    _ = descent.press()
  }

  expect descent.skeleton.attachments.size == 16 and descent.loose().is_empty()
  expect descent.seconds.is_near(41.0, 0.1)
}

// Its middle is `gap` centimeters straight above the glow, at the top of the stairs.
fn hovering(descent: Descent, bone: Bone, gap: F64) -> Tumbler {
  glow = descent.glow_position()
  tumbler = Tumbler {
    bone,
    head_start: glow.x,
    first_step: 1,
    steps_a_bounce: 3,
    bounce_height: 0.0,
    spin: 0.0,
  }

  low = tumbler.position(0.0).y
  lift = low - Tumbler { ..tumbler, bounce_height: 1.0 }.position(0.0).y
  Tumbler { ..tumbler, bounce_height: (low - glow.y + gap) / lift }
}

test "a millimeter decides which bone is nearest, and whether it's in reach" {
  (jaw_gap, spine_gap, caught) = each(
    (100.3, 100.2, some(Bone.spine)),
    (100.2, 100.3, some(Bone.jaw)),
    (260.1, 259.9, some(Bone.spine)),
    (260.1, 260.2, none),
  )
  start = Descent(1)
  tumblers = Bone.all[1..].map(bone => hovering(start, bone, match bone {
    :jaw => jaw_gap
    :spine => spine_gap
    else => 500.0
  }))

  var descent = Descent { ..start, tumblers }
  expect descent.press()?.bone == caught
}
