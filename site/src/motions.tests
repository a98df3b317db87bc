test "a thigh kicks quickly, and draws back slowly" {
  bends = [0.0, 0.22, 0.61, 1.0].map(seconds => motion_of(:left_thigh, seconds).bend.round_to(3))
  expect bends == [-0.9, 0.9, 0.0, -0.9]
}

test "the right thigh kicks half a second after the left" {
  expect motion_of(:right_thigh, 0.72).bend.is_near(0.9, 1e-9)
}

test "a jaw opens and shuts five times a second" {
  bends = [0.05, 0.15, 0.25].map(seconds => motion_of(:jaw, seconds).bend.round_to(3))
  expect bends == [0.35, -0.35, 0.35]
}

test "no two kinds of bone move alike" {
  (a, b) = (each(Bone.all), each(Bone.all))
  if a.kind != b.kind { expect motion_of(a, 0.13) != motion_of(b, 0.13) }
}
