import ./pose { Placement }

// A skull that's landing at 10 cm/s and sliding at `speed`, after the turf has had its say.
fn landing(speed: F64) -> (Contact, Part) {
  var part = Part(Placement { bone: :skull }, Vector {})
  part.velocity = Vector(speed, 10.0)
  knob = Knob { center: Vector {}, radius: 0.0 }
  var contact = Contact(0, knob, Spot {}, Touch { normal: Vector(0.0, -1.0), depth: 0.0 })
  contact.solve(edit part)
  (contact, part)
}

test "friction slows a slide, more so away from home, and never reverses it" {
  (speed, after) = each((100.0, 98.5), (1.0, 0.0), (0.0, 0.0), (-15.0, 0.0), (-100.0, -84.0))
  (contact, part) = landing(speed)
  expect part.velocity.distance_to(Vector(after, 0.0)) < 1e-9
  expect contact.impulse().distance_to(Vector(after - speed, -10.0) * 2.4) < 1e-9
  expect not contact.is_driving(part)
}

test "a grip that has come to drive is loosened until the bone is still, and never turned round" {
  (overshoot, speed, grip) = each((5.0, 0.0, 24.0), (20.0, 5.0, 0.0))
  var (contact, part) = landing(-15.0)
  part.velocity.x = overshoot
  expect contact.is_driving(part)
  contact.loosen(edit part)
  expect part.velocity.x.is_near(speed, 1e-9) and contact.grip.is_near(grip, 1e-9)
  expect not contact.is_driving(part)
}

test "letting go gives the bone its slide back, and still holds it up" {
  var (contact, part) = landing(-100.0)
  contact.let_go(edit part)
  expect part.velocity.distance_to(Vector(-100.0, 0.0)) < 1e-9
  expect contact.impulse().distance_to(Vector(0.0, -24.0)) < 1e-9
}
