import ./specimens { jumble }

const max_size = Vector(460.0, 600.0)

test "the figure fits, and every bone has one label, clear of the rest" {
  skeleton = jumble(each(0..3), each(0..=16))
  portrait = Portrait(skeleton, max_size)
  size = portrait.pose.bounds().size() * portrait.scale
  expect size.x < 460.0 and size.y < 600.0
  expect portrait.callouts.map(it => it.bone).sorted_by(it => Int(it))
    == Bone.all.filter(it => skeleton.has(it))
  for a in portrait.callouts {
    on_figure = portrait.pose.bounds().middle() + a.target / portrait.scale
    from_middle = on_figure.distance_to(portrait.pose.of(a.bone).middle())
    expect from_middle.is_near(if a.bone == :skull { 15.0.hypot(3.0) } else { 0.0 }, 1e-6)
    expect a.y.abs() <= 268.0
    expect portrait.callouts.count(b => a.side == b.side and (a.y - b.y).abs() < 63.9) == 1
  }
}
