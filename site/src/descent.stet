// The skull's roll down the stairs, on which the player assembles it.
import ./bones { Bone, Joint }
import ./pose { Pose, hangs_on }
import ./skeleton { Attachment, Skeleton }
import ./staircase { Tumbler }
import ./vector { Vector }

pub const glow_seconds = 0.7

// How many centimeters away from the glowing joint a bone can be caught.
const reach = 260.0

// `glow_age` is how long this joint has glowed, and `last_catch` is when `newest` was attached.
// The skull has turned by `roll`, and is `height` above the stairs.
pub type Descent {
  pub readonly skeleton: Skeleton,
  pub readonly glow: Joint,
  pub readonly glow_age: F64 = 0.0,
  pub readonly seconds: F64 = 0.0,
  pub readonly newest: Attachment? = none,
  pub readonly last_catch: F64 = 0.0,
  tumblers: List<Tumbler>,
  roll: F64 = 0.0,
  height: F64 = 34.0,
}
  // The glow is always on a joint that can take a bone.
  claim @skeleton.is_free(@glow)
  // Every bone that isn't on the skeleton is on the stairs, once.
  claim staircase.has_each_bone_once(@tumblers)

pub fn Descent.new(seed: Int) -> Descent {
  Descent { skeleton: Skeleton(), glow: :neck, tumblers: staircase.scatter(seed) }
}

pub fn Descent.skull_position(self) -> Vector {
  x = @seconds * staircase.skull_speed
  Vector(x, staircase.slope_at(x) - @height)
}

pub fn Descent.pose(self) -> Pose {
  // Every bone that has been caught is making its motion, by the stairs' own clock.
  claim result.placements.size == @skeleton.attachments.size + 1
  claim every at, it in @skeleton.attachments {
    any parent in 0..=at {
      hangs_on(result.placements[at + 1], result.placements[parent], it, @seconds)
    }
  }

  Pose(@skeleton, @skull_position(), @roll, @seconds)
}

pub fn Descent.glow_position(self) -> Vector { @pose().place_of(@glow) }

pub fn Descent.steps_left(self) -> Int {
  steps = (@skull_position().x / staircase.tread).to_int_clamped(0, staircase.step_count)
  staircase.step_count - steps
}

pub fn Descent.loose(self) -> List<Tumbler> {
  claim every it in result { @is_loose(it) }
  claim every it in @tumblers {
    if @is_loose(it) {
      any other in result { identical(other, it) }
    }
  }

  @tumblers.filter(it => not @skeleton.has(it.bone))
}

// The bone that a press would catch now.
pub fn Descent.nearest(self) -> Tumbler? {
  claim (result is not none) == any it in @tumblers { @is_loose(it) and @gap_to(it) <= 260.0 }
  claim if result is some(found) {
    @is_loose(found)
      and @gap_to(found) <= 260.0
      and every other in @tumblers { not (@is_loose(other) and @gap_to(other) < @gap_to(found)) }
  }

  glow = @glow_position()
  in_reach = @loose().filter(it => it.position(@seconds).distance_to(glow) <= reach)
  in_reach.min_by(it => it.position(@seconds).distance_to(glow))
}

// These two are for claims, and don't use the code that lists and measures the bones.
spec fn Descent.is_loose(self, tumbler: Tumbler) -> Bool {
  (any it in @tumblers { identical(it, tumbler) })
    and every it in @skeleton.attachments { it.bone != tumbler.bone }
}

spec fn Descent.gap_to(self, tumbler: Tumbler) -> F64 {
  (joint, bone) = (@pose().place_of(@glow), tumbler.position(@seconds))
  ((joint.x - bone.x) * (joint.x - bone.x) + (joint.y - bone.y) * (joint.y - bone.y)).sqrt()
}

// Attaches the nearest bone to the glowing joint, and returns it.
pub fn Descent.press(edit self) -> Tumbler? {
  claim identical(result, (old self).nearest())
  claim if result is some(caught) {
    added = Attachment { bone: caught.bone, joint: old @glow }
    @newest == added and is_permutation(@skeleton.attachments, old @skeleton.attachments + [added])
  } else {
    identical(self, old self)
  }

  // The glow skips no joint when a catch moves it on.
  claim if result is not none { @glow == @skeleton.free_joint_after(old @glow) }

  caught = try @nearest()
  _ = @skeleton.attach(caught.bone, @glow)
  @newest = Attachment { bone: caught.bone, joint: @glow }
  @glow = @skeleton.free_joint_after(@glow)
  @glow_age = 0.0
  @last_catch = @seconds
  caught
}

// `seconds` is one frame's worth, and the glow moves by one joint at most.
pub fn Descent.advance(edit self, seconds: F64) {
  // Only a press attaches a bone.
  claim @skeleton == old @skeleton and @newest == old @newest
  claim identical(@seconds, old @seconds + seconds)
  claim @glow
    == if old @glow_age + seconds >= glow_seconds {
      @skeleton.free_joint_after(old @glow)
    } else {
      old @glow
    }

  @seconds += seconds

  // A larger skeleton rolls more slowly, so that its joints can still be followed.
  @roll += seconds * 5.0 / (2.0 + F64(@skeleton.attachments.size))
  @height += settling(@pose(), seconds)

  @glow_age += seconds
  if @glow_age >= glow_seconds {
    @glow = @skeleton.free_joint_after(@glow)
    @glow_age -= glow_seconds
  }
}

// How far the skeleton rises in a frame. It's lifted off a step quickly, and sinks back gently.
fn settling(pose: Pose, seconds: F64) -> F64 {
  depths = pose.knobs().map(it => it.center.y + it.radius - staircase.slope_at(it.center.x))
  depth = (depths.max() else panic("the skull has knobs")) + staircase.rise / 2.0
  depth * min(1.0, seconds * if depth > 0.0 { 25.0 } else { 4.0 })
}
