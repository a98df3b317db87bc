// Lays a moving skeleton out on the table, and finds what's under a finger there.
import ./bones { Bone, Joint }
import ./bounds { Bounds }
import ./motions { motion_of }
import ./pose { Knob, Placement, Pose, knobs_of }
import ./skeleton { Skeleton }
import ./vector { Vector }

// The bones move at this share of their pace on the stairs, so that they can be picked.
const pace = 0.4

// By then every bone has made a whole number of beats, and the poses repeat.
const loop_seconds = 4.0 / pace

// A few moments show how best to hold a creature. It takes many to catch the whip of a long tail.
const moments_to_choose = 97
const moments_to_fit = 601

// Bones are drawn up to this many centimeters past their knobs.
const overhang = 16.0

const largest_scale = 5.0

// The skull lies still and upright if that gives this scale, or this share of the best one.
const ample_scale = 1.2
const ample_share = 0.88

// Both are in pixels. A press may miss by `reach`.
const largest_glow = 12.0
const reach = 24.0

// The creature is held down at the start of the bone `pin`, which is drawn at `origin` and tilted
// by `tilt`. `scale` is in pixels to a centimeter.
pub data Spread {
  skeleton: Skeleton,
  room: Bounds,
  pin: Bone,
  tilt: F64,
  scale: F64,
  origin: Vector,
}

// It's fitted to the whole of its motion, so that the picture never has to zoom. A long creature
// sweeps less room when it's held by its middle.
pub fn Spread.new(skeleton: Skeleton, room: Bounds) -> Spread {
  glimpses = glimpses_of(skeleton, moments_to_choose)
  pins = glimpses[0].pose.placements.map(it => it.bone).filter(it => it.kind != :arm)
  trials = pins.flat_map(pin => {
    [0.0, -0.8, 0.8, 1.6].map(tilt => fitted(skeleton, room, pin, tilt, glimpses))
  })

  best = trials.map(it => it.scale).max() else panic("the skull can be pinned")
  chosen = trials.first_where(it => it.scale >= min(ample_scale, ample_share * best))
    else panic("the best is ample")
  fitted(skeleton, room, chosen.pin, chosen.tilt, glimpses_of(skeleton, moments_to_fit))
}

// The free pose at one moment of the loop.
data Glimpse { seconds: F64, pose: Pose, knobs: List<Knob> }

fn glimpses_of(skeleton: Skeleton, count: Size) -> List<Glimpse> {
  List.filled_by(count, at => {
    seconds = loop_seconds * F64(at) / F64(count)
    pose = free_pose(skeleton, seconds)
    Glimpse { seconds, knobs: pose.knobs(), pose }
  })
}

fn fitted(skeleton: Skeleton, room: Bounds, pin: Bone, tilt: F64, glimpses: [Glimpse]) -> Spread {
  var swept = Bounds { left: 0.0, top: 0.0, right: 0.0, bottom: 0.0 }
  for glimpse in glimpses {
    pinned = glimpse.pose.of(pin)
    axis = Vector.toward(turn_about(pinned, tilt, glimpse.seconds))
    for it in glimpse.knobs {
      swept.take_in((it.center - pinned.origin).along(axis), it.radius)
    }
  }

  (space, size) = (room.size() - 2.0 * largest_glow, swept.size() + 2.0 * overhang)
  scale = min(space.x / size.x, space.y / size.y).clamp(0.01, largest_scale)
  Spread { skeleton, room, pin, tilt, scale, origin: room.middle() - swept.middle() * scale }
}

fn free_pose(skeleton: Skeleton, seconds: F64) -> Pose {
  Pose(skeleton, Vector {}, 0.0, seconds * pace)
}

// How far a free pose is turned about its pin. The pinned bone shares its bend with the one that it
// hangs from, so both are seen to move.
fn turn_about(pinned: Placement, tilt: F64, seconds: F64) -> F64 {
  tilt - pinned.angle + motion_of(pinned.bone, seconds * pace).bend / 2.0
}

pub fn Spread.pose(self, seconds: F64) -> Pose {
  free = free_pose(@skeleton, seconds)
  pinned = free.of(@pin)
  turn = turn_about(pinned, @tilt, seconds)
  placements = free.placements.map(it => Placement {
    ..it,
    origin: (it.origin - pinned.origin).along(Vector.toward(turn)),
    angle: it.angle + turn,
  })

  Pose { placements }
}

pub fn Spread.on_screen(self, place: Vector) -> Vector { @origin + place * @scale }

// A glow is smaller on a creature that's drawn small, or it would hide the bones.
pub fn Spread.glow_radius(self) -> F64 { largest_glow * @scale.clamp(0.6, 1.0) }

pub type Target = bone(Bone) | joint(Joint)

// A glow comes before any bone. Where bones overlap, a press goes to the one whose middle line is
// nearest. The skull can't be picked, so it gives way to any bone behind it.
pub fn Spread.target_at(self, pixel: Vector, glowing: [Joint], seconds: F64) -> Target? {
  (pose, place) = (@pose(seconds), (pixel - @origin) / @scale)
  bone = pose.placements.min_by(
    it => (gap_to(it, place).sort_key(), it.bone == :skull, off_line(it, place).sort_key())
  ) else panic("there's a skull")
  bone_gap = gap_to(bone, place) * @scale

  if glowing.min_by(it => pose.place_of(it).distance_to(place).sort_key()) is some(joint) {
    gap = pose.place_of(joint).distance_to(place) * @scale
    if gap <= reach and (bone.bone == :skull or gap - @glow_radius() <= bone_gap) {
      return Target.joint(joint)
    }
  }

  if bone.bone == :skull or bone_gap > reach { none } else { Target.bone(bone.bone) }
}

fn off_line(placement: Placement, place: Vector) -> F64 {
  axis = Vector.toward(placement.angle)
  along =
    (place - placement.origin).dot(axis).clamp(0.0, placement.bone.kind.length * placement.stretch)
  place.distance_to(placement.origin + axis * along)
}

const shaft_radius = 4.0

// It's zero anywhere on the bone.
fn gap_to(placement: Placement, place: Vector) -> F64 {
  var gap = off_line(placement, place) - shaft_radius
  for knob in knobs_of(placement.bone.kind) {
    gap = min(gap, placement.point(knob.center).distance_to(place) - knob.radius)
  }

  max(gap, 0.0)
}
