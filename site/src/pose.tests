import ./specimens { assembled, jumble }

test "a spine on the crown stands straight up" {
  pose = Pose(assembled([(:spine, :crown)]), Vector(100.0, 0.0), 0.0, 0.0)
  expect pose.place_of(:tailbone).distance_to(Vector(98.0, -91.0)) < 1e-9
  expect pose.bounds() == Bounds { left: 77.0, top: -94.0, right: 123.0, bottom: 23.0 }
}

test "every bone starts at its joint, and makes its own motion there" (seed: u16, tenths: u8) {
  skeleton = jumble(seed, 16)
  seconds = F64(tenths) / 10.0
  pose = Pose(skeleton, Vector(5.0, 7.0), 1.0, seconds)
  for it in skeleton.attachments {
    expect pose.of(it.bone).origin == pose.place_of(it.joint)
    bend = pose.of(it.bone).angle - pose.of(it.joint.owner).angle - it.joint.degrees.to_radians()
    expect bend.is_near(motion_of(it.bone, seconds).bend, 1e-9)
  }
}
