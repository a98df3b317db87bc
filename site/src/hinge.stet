// A joint at work. It holds a bone to its parent, and its muscle turns the one against the other.
// Whatever it does to one it does in reverse to the other, so it can't move the creature as a
// whole.
import ./bones { Joint }
import ./motions { Motion }
import ./part { Part, Spot }
import ./vector { Vector }

// The greatest torque of a muscle, in kg cm²/s².
const strength = 420_000.0

// A muscle that has been held back hurries to catch up, at this many radians a second for each
// radian that it's behind, up to a limit.
const eagerness = 14.0
const top_catch_up = 5.0

// A joint that has come open closes this share of its gap in each tick.
const mending = 0.25

// `parent` and `child` are positions in the creature's list of parts. `pull` and `twist` are this
// tick's impulses, which are also the first guess for the next tick's.
pub type Hinge {
  pub readonly joint: Joint,
  pub readonly parent: Int,
  pub readonly child: Int,
  on_parent: Spot = Spot {},
  on_child: Spot = Spot {},
  wanted_velocity: Vector = Vector {},
  wanted_spin: F64 = 0.0,
  pull: Vector = Vector {},
  twist: F64 = 0.0,
}

pub fn Hinge.new(joint: Joint, parent: Int, child: Int) -> Hinge { Hinge { joint, parent, child } }

// Starts a tick of `seconds`, in which the bone wants to go from one motion to the next.
pub fn Hinge.aim(edit self, edit parts: [Part], now: Motion, next: Motion, seconds: F64) {
  claim @is_aimed(old parts, now, next, seconds)

  parts[@child].growth = (next.stretch - parts[@child].stretch) / seconds
  @on_parent = parts[@parent].spot(@joint.place())
  @on_child = parts[@child].spot(Vector {})

  gap = parts[@parent].offset + @on_parent.arm - parts[@child].offset - @on_child.arm
  @wanted_velocity = gap * (mending / seconds)

  bend = parts[@child].angle - parts[@parent].angle - @joint.degrees.to_radians()
  catch_up = ((now.bend - bend) * eagerness).clamp(-top_catch_up, top_catch_up)
  @wanted_spin = (next.bend - now.bend) / seconds + catch_up

  @apply_twist(edit parts, @twist)
  @apply_pull(edit parts, @pull)
}

// Brings the two parts' velocities nearer to what the joint and its muscle want.
pub fn Hinge.solve(edit self, edit parts: [Part], seconds: F64) {
  missing_spin = @wanted_spin - (parts[@child].spin - parts[@parent].spin)
  ease = 1.0 / parts[@child].inertia + 1.0 / parts[@parent].inertia
  twist = (@twist + missing_spin / ease).clamp(-strength * seconds, strength * seconds)
  @apply_twist(edit parts, twist - @twist)
  @twist = twist

  axis = parts[@child].axis
  @hold(edit parts, axis)
  @hold(edit parts, axis.quarter_turned())
}

fn Hinge.hold(edit self, edit parts: [Part], direction: Vector) {
  velocity = parts[@child].velocity_at(@on_child) - parts[@parent].velocity_at(@on_parent)
  give = parts[@child].give(@on_child, direction) + parts[@parent].give(@on_parent, direction)
  pull = direction * ((@wanted_velocity - velocity).dot(direction) / give)
  @apply_pull(edit parts, pull)
  @pull += pull
}

fn Hinge.apply_pull(self, edit parts: [Part], pull: Vector) {
  parts[@child].push(@on_child, pull)
  parts[@parent].push(@on_parent, -pull)
}

fn Hinge.apply_twist(self, edit parts: [Part], twist: F64) {
  parts[@child].spin += twist / parts[@child].inertia
  parts[@parent].spin -= twist / parts[@parent].inertia
}

// The muscle wants to turn at the motion's own pace, and to make up what it's behind by.
pub spec fn Hinge.is_aimed(self, parts: [Part], now: Motion, next: Motion, seconds: F64) -> Bool {
  if not (0 <= @child < parts.size and 0 <= @parent < parts.size) { return false }
  behind = now.bend - (parts[@child].angle - parts[@parent].angle - @joint.degrees.to_radians())
  hurry = (behind * eagerness).clamp(-top_catch_up, top_catch_up)
  identical(@wanted_spin, (next.bend - now.bend) / seconds + hurry)
}

// They're the same joint, and want the same. Only their impulses may differ.
pub spec fn Hinge.wants_same_as(self, other: Hinge) -> Bool {
  identical(self, Hinge { ..other, pull: @pull, twist: @twist })
}
