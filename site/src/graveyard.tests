test "the turf pushes straight up, and only on what has reached it" {
  expect touches(Knob { center: Vector(100.0, -6.5), radius: 6.0 }).is_empty()
  expect touches(Knob { center: Vector(100.0, -4.0), radius: 6.0 })
    == [Touch { normal: Vector(0.0, -1.0), depth: 2.0 }]
}

test "each stone can be stood on, and is clear just above" {
  stone = each(gravestones)
  top = stone.head() - Vector(0.0, stone.radius)
  expect touches(Knob { center: top - Vector(0.0, 7.0), radius: 6.0 }).is_empty()
  found = touches(Knob { center: top - Vector(0.0, 5.0), radius: 6.0 })
  expect found.size == 1 and found[0].depth.is_near(1.0, 1e-9)
  expect found[0].normal.distance_to(Vector(0.0, -1.0)) < 1e-9
}

test "a knob at the foot of a stone feels both the stone and the turf" {
  found = touches(Knob { center: Vector(2459.0, -5.0), radius: 6.0 })
  expect found.map(it => it.normal.x.round_to(2)) == [-0.84, 0.0]
}
