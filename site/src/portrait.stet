// Lays a skeleton out for its plate, with a label for each bone down the two margins.
import ./bones { Bone }
import ./pose { Placement, Pose }
import ./skeleton { Skeleton }
import ./vector { Vector }

const largest_scale = 5.5
const label_spacing = 64.0

// `side` is -1 for the left margin and 1 for the right, and `target` is on the bone.
pub data Callout { bone: Bone, side: F64, y: F64, target: Vector }

// The callouts are in the plate's units, from the middle of the figure.
pub data Portrait { pose: Pose, scale: F64, callouts: List<Callout> }

pub fn Portrait.new(skeleton: Skeleton, max_size: Vector) -> Portrait {
  pose = clearest_pose(skeleton, max_size)
  scale = scale_to_fit(pose, max_size)
  middle = pose.bounds().middle()
  targets = pose.placements
    .map(it => (it.bone, (label_point(it) - middle) * scale))
    .sorted_by(it => it.1.x.sort_key())
  half = targets.size / 2
  Portrait {
    pose,
    scale,
    callouts: margin(targets[..half], -1.0, max_size) + margin(targets[half..], 1.0, max_size),
  }
}

// The middle of the skull is an eye, so its label points at the back of the head.
fn label_point(placement: Placement) -> Vector {
  if placement.bone == :skull { placement.point(Vector(-15.0, -3.0)) } else { placement.middle() }
}

// Picks the moment when the bones hide each other least, and then the tilt that makes the figure
// largest.
fn clearest_pose(skeleton: Skeleton, max_size: Vector) -> Pose {
  moments = List.filled_by(80, index => F64(index) / 20.0)
  moment = moments.min_by(it => crowding(Pose(skeleton, Vector {}, 0.0, it)).sort_key())
    else panic("there are moments")
  poses =
    [0.0, -0.4, 0.4, -0.8, 0.8, -1.2, 1.2].map(tilt => Pose(skeleton, Vector {}, tilt, moment))
  poses.min_by(it => (-scale_to_fit(it, max_size)).sort_key()) else panic("there are poses")
}

fn crowding(pose: Pose) -> F64 {
  middles = pose.placements.map(it => it.middle())
  behind_skull = middles.count(it => it.distance_to(middles[0]) < 26.0)
  5000.0 * F64(behind_skull)
    + middles.sum(a => middles.sum(b => max(55.0 - a.distance_to(b), 0.0).powi(2)))
}

pub fn scale_to_fit(pose: Pose, max_size: Vector) -> F64 {
  // Fingers and ribs are drawn a little past the knobs that the bounds go by.
  size = pose.bounds().size() + 16.0
  min(min(max_size.x / size.x, max_size.y / size.y), largest_scale)
}

// Each label sits level with its bone, as nearly as the others leave room for.
fn margin(targets: [(Bone, Vector)], side: F64, max_size: Vector) -> List<Callout> {
  var callouts = List<Callout>(), highest = (label_spacing - max_size.y) / 2.0
  for index, (bone, target) in targets.sorted_by(it => it.1.y.sort_key()) {
    lowest = (max_size.y + label_spacing) / 2.0 - label_spacing * F64(targets.size - index)
    y = target.y.clamp(highest, lowest)
    callouts.push(Callout { bone, side, y, target })
    highest = y + label_spacing
  }

  callouts
}
