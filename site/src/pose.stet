// Where a skeleton's bones are at one moment.
import ./bones { Bone, Joint, Kind }
import ./bounds { Bounds }
import ./motions { motion_of }
import ./skeleton { Attachment, Skeleton }
import ./vector { Vector }

pub data Placement { bone: Bone, origin: Vector = Vector {}, angle: F64 = 0.0, stretch: F64 = 1.0 }

// Where a point of the bone's own frame has ended up.
pub fn Placement.point(self, local: Vector) -> Vector {
  @origin + Vector(local.x * @stretch, local.y).along(Vector.toward(@angle))
}

pub fn Placement.middle(self) -> Vector { @point(Vector(@bone.kind.length / 2.0, 0.0)) }

// Places a bone by its middle, in place of its origin.
pub fn Placement.around(bone: Bone, middle: Vector, angle: F64, stretch: F64 = 1.0) -> Placement {
  half = Vector.toward(angle) * (bone.kind.length * stretch / 2.0)
  Placement { bone, origin: middle - half, angle, stretch }
}

// The ground feels each bone as a few round knobs.
pub data Knob { center: Vector, radius: F64 }

pub fn knobs_of(kind: Kind) -> List<Knob> {
  match kind {
    :skull => [knob(0.0, -1.0, 23.0), knob(13.0, 14.0, 9.0)]
    :ribs => [knob(8.0, 0.0, 11.0), knob(30.0, -8.0, 19.0), knob(30.0, 8.0, 19.0)]
    :pelvis => [knob(10.0, -13.0, 13.0), knob(10.0, 13.0, 13.0), knob(26.0, 0.0, 13.0)]
    else => [
      knob(0.0, 0.0, 6.0),
      knob(kind.length / 2.0, 0.0, 4.0),
      knob(kind.length - 3.0, 0.0, 6.0),
    ]
  }
}

fn knob(x: F64, y: F64, radius: F64) -> Knob { Knob { center: Vector(x, y), radius } }

// The skull comes first, and then the bones in the skeleton's order.
pub data Pose { placements: List<Placement> }

// The pose that the bones take at `seconds` if nothing is in their way.
pub fn Pose.new(skeleton: Skeleton, skull_at: Vector, skull_angle: F64, seconds: F64) -> Pose {
  claim result.placements.size == skeleton.attachments.size + 1
  claim identical(result.placements[0], Placement {
    bone: :skull,
    origin: skull_at,
    angle: skull_angle,
  })

  claim every at, it in skeleton.attachments {
    any parent in 0..=at {
      hangs_on(result.placements[at + 1], result.placements[parent], it, seconds)
    }
  }

  var pose = Pose { placements: [Placement { bone: :skull, origin: skull_at, angle: skull_angle }] }
  for done, attachment in skeleton.attachments {
    invariant pose.placements.size == done + 1
    invariant every at in 0..done {
      any parent in 0..=at {
        hangs_on(
          pose.placements[at + 1],
          pose.placements[parent],
          skeleton.attachments[at],
          seconds,
        )
      }
    }

    (bone, joint) = (attachment.bone, attachment.joint)
    motion = motion_of(bone, seconds)
    angle = pose.of(joint.owner).angle + joint.degrees.to_radians() + motion.bend
    origin = pose.place_of(joint)
    pose.placements.push(Placement { bone, origin, angle, stretch: motion.stretch })
  }

  pose
}

// The bone starts at its joint, and is making its own motion there.
pub spec fn hangs_on(
  child: Placement,
  parent: Placement,
  attachment: Attachment,
  seconds: F64,
) -> Bool {
  (joint, motion) = (attachment.joint, motion_of(attachment.bone, seconds))
  child.bone == attachment.bone
    and parent.bone == joint.owner
    and identical(child.origin, parent.point(Vector(joint.x, joint.y)))
    and identical(child.angle, parent.angle + joint.degrees.to_radians() + motion.bend)
    and identical(child.stretch, motion.stretch)
}

pub fn Pose.of(self, bone: Bone) -> Placement {
  @placements.first_where(it => it.bone == bone) else panic("that bone isn't attached")
}

pub fn Pose.place_of(self, joint: Joint) -> Vector {
  claim any it in @placements {
    it.bone == joint.owner and identical(result, it.point(Vector(joint.x, joint.y)))
  }

  @of(joint.owner).point(joint.place())
}

pub fn Pose.knobs(self) -> List<Knob> {
  @placements.flat_map(placement => {
    knobs_of(placement.bone.kind).map(it => Knob { ..it, center: placement.point(it.center) })
  })
}

pub fn Pose.bounds(self) -> Bounds {
  skull = @of(:skull).origin
  var bounds = Bounds { left: skull.x, top: skull.y, right: skull.x, bottom: skull.y }
  for it in @knobs() { bounds.take_in(it.center, it.radius) }
  bounds
}
