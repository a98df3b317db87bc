// Skeletons and nights that the tests of several files share.
import random
import ./bones { Bone, Joint }
import ./night { Night }
import ./pose { Pose }
import ./recipe
import ./skeleton { Skeleton }
import ./vector { Vector }

pub fn assembled(pairs: [(Bone, Joint)]) -> Skeleton {
  var skeleton = Skeleton()
  for (bone, joint) in pairs {
    if not skeleton.attach(bone, joint) { panic("the {bone.label} doesn't fit") }
  }

  skeleton
}

pub fn from_link(link: Str) -> Skeleton { recipe.parse(link) else panic("the link is refused") }

pub fn finished(skeleton: Skeleton) -> Night {
  var night = Night(skeleton)
  night.finish()
  night
}

// It has three limbs, and only its spine is in the right place.
pub fn tripod() -> Skeleton {
  assembled([
    (:spine, :neck), (:left_thigh, :tailbone), (:jaw, :crown), (:left_hand, :left_knee),
    (:right_arm, :back),
  ])
}

// What someone would get by pressing `count` times without looking.
pub fn jumble(seed: Int, count: Int) -> Skeleton {
  var rng = random.new(seed), skeleton = Skeleton()
  for bone in rng.sample(Bone.all[1..], count) {
    joints = skeleton.free_joints()
    _ = skeleton.attach(bone, joints[rng.below(joints.size)])
  }

  skeleton
}

// The same bones on the same joints, in any order that a player could have caught them in.
pub fn recaught(skeleton: Skeleton, seed: Int) -> List<(Bone, Joint)> {
  var rng = random.new(seed), twin = Skeleton(), pairs = List<(Bone, Joint)>()
  for _ in skeleton.attachments {
    ready = skeleton.attachments.filter(it => twin.is_free(it.joint))
    next = ready[rng.below(ready.size)]
    _ = twin.attach(next.bone, next.joint)
    pairs.push((next.bone, next.joint))
  }

  pairs
}

// A link that keeps the order of catching, as earlier versions wrote it.
pub fn link_for(pairs: [(Bone, Joint)]) -> Text {
  pairs.map(((bone, joint)) => "{bone.name}.{joint.name}").join("-")
}

// All sixteen bones end to end, which strains the joints the most.
pub fn chain(seed: Int) -> Skeleton {
  var rng = random.new(seed), skeleton = Skeleton(), last = Bone.skull
  for bone in rng.sample(Bone.all[1..], 16) {
    joints = skeleton.free_joints().filter(it => it.owner == last)
    _ = skeleton.attach(bone, joints[rng.below(joints.size)])
    last = bone
  }

  skeleton
}

// All sixteen bones, in as many limbs as there can be.
pub fn hexapod() -> Skeleton {
  assembled([
    (:spine, :neck), (:ribs, :back), (:pelvis, :tailbone), (:left_arm, :left_shoulder),
    (:right_arm, :right_shoulder), (:left_forearm, :left_elbow), (:right_forearm, :right_elbow),
    (:left_hand, :left_wrist), (:left_thigh, :left_hip), (:right_thigh, :right_hip),
    (:left_shin, :left_knee), (:right_shin, :right_knee), (:left_foot, :left_ankle),
    (:right_foot, :right_ankle), (:jaw, :mouth), (:right_hand, :crown),
  ])
}

// Its skull and its jaw roll over and over together, pushed by the arm.
pub fn acrobat() -> Skeleton { assembled([(:left_arm, :neck), (:jaw, :mouth)]) }

// It ends 5.5 m from home, and gets there if its arm is moved to its chin.
pub const near_miss_link = "left_arm.neck-jaw.crown-left_thigh.left_elbow"

pub fn near_miss() -> Skeleton { from_link(near_miss_link) }

// Each of its two limbs has two bones, and it ends 25.8 m from home.
pub const biped_link = "left_arm.neck-right_thigh.crown-left_hand.left_elbow-right_foot.right_knee"

// A creature that's known to get home.
pub fn homecomer() -> Skeleton { jumble(1, 7) }

// This measures the pose that would be drawn, and not the creature's own books.
pub fn center_of(pose: Pose) -> Vector {
  var total = Vector {}
  for it in pose.placements { total += it.middle() * it.bone.kind.mass }
  total / pose.placements.sum(it => it.bone.kind.mass)
}
