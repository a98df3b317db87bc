// A bone pushing on the ground.
import ./graveyard { Touch, is_true_touch }
import ./part { Part, Spot }
import ./pose { Knob, knobs_of }
import ./vector { Vector }

// Old bones are burred, like a snake's belly. They catch when they shove away from home, and slip
// when they're dragged toward it. Either way the friction only resists, and never drives.
const catching_friction = 1.6
const slipping_friction = 0.15

// A bone that slides at less than this many centimeters a second is being held still.
const still_speed = 0.01

// A bone may rest this many centimeters deep. Any deeper, it's eased out at a limited speed.
const resting_depth = 0.4
const easing = 30.0
const top_easing_speed = 120.0

// `part` is a position in the creature's list, and `knob` is the one of its knobs that touches, in
// the bone's own frame. `press` is this tick's impulse out of the ground, and `grip` is its impulse
// along the ground, toward home.
pub type Contact {
  pub readonly part: Int,
  pub readonly knob: Knob,
  pub readonly spot: Spot,
  pub readonly touch: Touch,
  pub readonly press: F64 = 0.0,
  pub readonly grip: F64 = 0.0,
}
  // The ground never pulls, and grips no harder than the bone's pressing allows.
  claim not (@press < 0.0 or @grip > 1.6 * @press or @grip < -0.15 * @press)

pub fn Contact.new(part: Int, knob: Knob, spot: Spot, touch: Touch) -> Contact {
  Contact { part, knob, spot, touch }
}

// What the ground gives back to the bone.
pub fn Contact.impulse(self) -> Vector {
  @touch.normal * @press + @touch.normal.quarter_turned() * @grip
}

// Stops the part from sinking, and from sliding as far as friction allows.
pub fn Contact.solve(edit self, edit part: Part) {
  outward = @touch.normal
  wanted = ((@touch.depth - resting_depth) * easing).clamp(0.0, top_easing_speed)
  missing = wanted - part.velocity_at(@spot).dot(outward)
  press = max(@press + missing / part.give(@spot, outward), 0.0)
  part.push(@spot, outward * (press - @press))
  @press = press

  homeward = outward.quarter_turned()
  to_stop = @grip - part.velocity_at(@spot).dot(homeward) / part.give(@spot, homeward)
  grip = to_stop.clamp(-slipping_friction * press, catching_friction * press)
  part.push(@spot, homeward * (grip - @grip))
  @grip = grip
}

// How fast the bone is sliding along the ground, toward home.
fn Contact.slip(self, part: Part) -> F64 {
  part.velocity_at(@spot).dot(@touch.normal.quarter_turned())
}

// Whether the grip is pushing the bone the way that it's already sliding.
pub fn Contact.is_driving(self, part: Part) -> Bool {
  slip = @slip(part)
  (@grip > 0.0 and slip > still_speed) or (@grip < 0.0 and slip < -still_speed)
}

// Takes back as much of this tick's grip as is making the bone slide.
pub fn Contact.loosen(edit self, edit part: Part) {
  homeward = @touch.normal.quarter_turned()
  to_stop = @grip - @slip(part) / part.give(@spot, homeward)
  grip = to_stop.clamp(min(@grip, 0.0), max(@grip, 0.0))
  part.push(@spot, homeward * (grip - @grip))
  @grip = grip
}

// Takes back all of it.
pub fn Contact.let_go(edit self, edit part: Part) {
  part.push(@spot, @touch.normal.quarter_turned() * -@grip)
  @grip = 0.0
}

// The rest is for claims, and shares no code with the solver.

// The bone is still, to a tenth of a millimeter a second, or else the grip isn't with its slide.
pub spec fn Contact.only_resists(self, part: Part) -> Bool {
  velocity_x = part.velocity.x + -@spot.arm.y * part.spin + @spot.slide.x
  velocity_y = part.velocity.y + @spot.arm.x * part.spin + @spot.slide.y
  homeward = velocity_x * -@touch.normal.y + velocity_y * @touch.normal.x
  not (homeward > 0.01 and @grip > 0.0) and not (homeward < -0.01 and @grip < 0.0)
}

// It's one of the part's own knobs, and that has reached the ground, with the creature at `center`.
pub spec fn Contact.is_real(self, part: Part, center: Vector) -> Bool {
  (along, across) = ((@knob.center.x - part.bone.kind.length / 2.0) * part.stretch, @knob.center.y)
  place = Vector {
    x: center.x + part.offset.x + (part.axis.x * along + -part.axis.y * across),
    y: center.y + part.offset.y + (part.axis.y * along + part.axis.x * across),
  }

  (any knob in knobs_of(part.bone.kind) { identical(knob, @knob) })
    and is_true_touch(@touch, Knob { center: place, radius: @knob.radius })
}

// The impulse toward home that these contacts get from the ground.
pub spec fn homeward_impulse(contacts: [Contact]) -> F64 {
  last = contacts.last() else return 0.0
  homeward_impulse(contacts[..contacts.size - 1])
    + (last.touch.normal.x * last.press + -last.touch.normal.y * last.grip)
}
