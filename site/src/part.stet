// One bone as a rigid body.
import ./bones { Bone }
import ./pose { Placement }
import ./vector { Vector }

// `offset` is where the bone's middle is, from the whole creature's center of mass. `axis` is the
// direction of `angle`, and `growth` is how fast `stretch` is changing.
pub data Part {
  bone: Bone,
  mass: F64,
  inertia: F64,
  offset: Vector,
  angle: F64,
  axis: Vector,
  stretch: F64,
  velocity: Vector = Vector {},
  spin: F64 = 0.0,
  growth: F64 = 0.0,
}

// Every bone turns as if it were this many centimeters thick, which steadies the thin ones.
const girth = 16.0

pub fn Part.new(placement: Placement, center: Vector) -> Part {
  kind = placement.bone.kind
  Part {
    bone: placement.bone,
    mass: kind.mass,
    inertia: kind.mass * (kind.length * kind.length / 12.0 + girth * girth),
    offset: placement.middle() - center,
    angle: placement.angle,
    axis: Vector.toward(placement.angle),
    stretch: placement.stretch,
  }
}

// A point on a part. `arm` leads to it from the part's middle, and `slide` is the velocity that it
// gets from the bone's stretching.
pub data Spot { arm: Vector = Vector {}, slide: Vector = Vector {} }

pub fn Part.spot(self, local: Vector) -> Spot {
  from_middle = local.x - @bone.kind.length / 2.0
  Spot {
    arm: Vector(from_middle * @stretch, local.y).along(@axis),
    slide: @axis * (from_middle * @growth),
  }
}

pub fn Part.velocity_at(self, spot: Spot) -> Vector {
  @velocity + spot.arm.quarter_turned() * @spin + spot.slide
}

// How much speed a unit of impulse along `direction` gives the spot in that direction.
pub fn Part.give(self, spot: Spot, direction: Vector) -> F64 {
  leverage = spot.arm.cross(direction)
  1.0 / @mass + leverage * leverage / @inertia
}

pub fn Part.push(edit self, spot: Spot, impulse: Vector) {
  @velocity += impulse / @mass
  @spin += spot.arm.cross(impulse) / @inertia
}

// Moves the part about a center that's itself moving at `center_velocity`.
pub fn Part.move(edit self, center_velocity: Vector, seconds: F64) {
  @offset += (@velocity - center_velocity) * seconds
  @angle += @spin * seconds
  @axis = Vector.toward(@angle)
  @stretch += @growth * seconds
}
