fn Descent.wait(edit self, seconds: F64) {
  for _ in 0..(seconds * 20.0).round().to_int_clamped() { @advance(0.05) }
}

test "the glow goes round the skull's three joints" {
  var descent = Descent(1), seen = List<Joint>()
  descent.wait(0.35)
  for _ in 0..4 {
    seen.push(descent.glow)
    descent.wait(0.7)
  }

  expect seen == [:neck, :crown, :mouth, :neck]
}

test "after any presses, one round of the glow visits every free joint" (seed: u8) {
  var descent = Descent(seed), seen = List<Joint>()
  for _ in 0..seed % 9 {
    descent.wait(2.25)
    _ = descent.press()
  }

  descent.wait(0.35)
  free = descent.skeleton.free_joints()
  for _ in free {
    seen.push(descent.glow)
    descent.wait(0.7)
  }

  expect seen.sorted_by(it => Int(it)) == free
}

test "a press puts the bone that's passing on the glowing joint" {
  var descent = Descent(1)
  descent.wait(1.0)
  first = staircase.scatter(1)[0].bone
  expect descent.press()?.bone == first
  expect descent.skeleton.attachments == [Attachment { bone: first, joint: :crown }]

  // The second bone is still three meters off.
  expect descent.press() is none
}

test "the bone that's caught is the one that's drawn nearest to the glow" (seed: u8) {
  var descent = Descent(seed)
  for _ in 0..5 {
    descent.wait(3.3)
    (glow, now) = (descent.pose().place_of(descent.glow), descent.seconds)
    distances = descent.loose().map(it => it.placement(now).middle().distance_to(glow))
    caught = descent.press() else continue
    expect distances.all(it => caught.placement(now).middle().distance_to(glow) < it + 1.0)
  }
}

test "someone who keeps pressing has all sixteen bones by the bottom step" {
  var descent = Descent(each(0..3))
  while descent.steps_left() > 0 {
    descent.wait(0.25)
    _ = descent.press()
  }

  expect descent.skeleton.attachments.size == 16 and descent.loose().is_empty()
  expect descent.seconds.is_near(41.0, 0.1)
}
