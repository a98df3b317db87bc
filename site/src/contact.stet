// A bone pushing on the ground.
import ./graveyard { Touch }
import ./part { Part, Spot }
import ./vector { Vector }

// Old bones are burred, like a snake's belly. They catch when they shove away from home, and slip
// when they're dragged toward it. Either way the friction only resists, and never drives.
const catching_friction = 1.6
const slipping_friction = 0.15

// A bone may rest this many centimeters deep. Any deeper, it's eased out at a limited speed.
const resting_depth = 0.4
const easing = 30.0
const top_easing_speed = 120.0

// `part` is a position in the creature's list. `press` is this tick's impulse out of the ground,
// and `grip` is its impulse along the ground, toward home.
pub type Contact {
  pub readonly part: Int,
  pub readonly spot: Spot,
  touch: Touch,
  pub readonly press: F64 = 0.0,
  pub readonly grip: F64 = 0.0,
}

pub fn Contact.new(part: Int, spot: Spot, touch: Touch) -> Contact { Contact { part, spot, touch } }

// What the ground gives back to the bone.
pub fn Contact.impulse(self) -> Vector {
  @touch.normal * @press + @touch.normal.quarter_turned() * @grip
}

// Stops the part from sinking, and from sliding as far as friction allows.
pub fn Contact.solve(edit self, edit part: Part) {
  outward = @touch.normal
  wanted = ((@touch.depth - resting_depth) * easing).clamp(0.0, top_easing_speed)
  missing = wanted - part.velocity_at(@spot).dot(outward)
  press = max(@press + missing / part.give(@spot, outward), 0.0)
  part.push(@spot, outward * (press - @press))
  @press = press

  homeward = outward.quarter_turned()
  to_stop = @grip - part.velocity_at(@spot).dot(homeward) / part.give(@spot, homeward)
  grip = to_stop.clamp(-slipping_friction * press, catching_friction * press)
  part.push(@spot, homeward * (grip - @grip))
  @grip = grip
}
