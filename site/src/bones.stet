// The seventeen bones and their joints. Each bone is measured in a frame of its own, in which it
// hangs from the origin and points along x. The skull is centered on its origin, and faces along x.
import ./vector { Vector }

pub table Kind | label: Str  | latin: Str  | verb: Str   | length: F64 | mass: F64 {
  skull        | "skull"     | "Cranium"   | "worries"   | 0.0         | 2.4
  jaw          | "jaw"       | "Mandibula" | "chatters"  | 34.0        | 0.9
  spine        | "spine"     | "Columna"   | "writhes"   | 68.0        | 1.6
  ribs         | "ribcage"   | "Thorax"    | "heaves"    | 52.0        | 2.0
  pelvis       | "pelvis"    | "Pelvis"    | "shimmies"  | 36.0        | 1.8
  thigh        | "thigh"     | "Femur"     | "kicks"     | 64.0        | 1.5
  shin         | "shin"      | "Tibia"     | "stamps"    | 54.0        | 1.2
  foot         | "foot"      | "Pes"       | "taps"      | 38.0        | 0.9
  arm          | "upper arm" | "Humerus"   | "windmills" | 48.0        | 1.2
  forearm      | "forearm"   | "Ulna"      | "rows"      | 46.0        | 1.0
  hand         | "hand"      | "Manus"     | "claws"     | 36.0        | 0.8
}

pub table Bone  | kind: Kind | label: Str {
  skull         | :skull     | "skull"
  jaw           | :jaw       | "jaw"
  spine         | :spine     | "spine"
  ribs          | :ribs      | "ribcage"
  pelvis        | :pelvis    | "pelvis"
  left_thigh    | :thigh     | "left thigh"
  right_thigh   | :thigh     | "right thigh"
  left_shin     | :shin      | "left shin"
  right_shin    | :shin      | "right shin"
  left_foot     | :foot      | "left foot"
  right_foot    | :foot      | "right foot"
  left_arm      | :arm       | "left upper arm"
  right_arm     | :arm       | "right upper arm"
  left_forearm  | :forearm   | "left forearm"
  right_forearm | :forearm   | "right forearm"
  left_hand     | :hand      | "left hand"
  right_hand    | :hand      | "right hand"
}

// A joint is a place on its owner where another bone can hang, pointing `degrees` from the owner's
// own direction. `proper` is the kind of bone that an anatomist would expect to find there.
pub table Joint   | owner: Bone    | label: Str        | x: F64 | y: F64 | degrees: F64 | proper: Kind? {
  neck            | :skull         | "neck"            | -15.0  | 15.0   | 140.0        | Kind.spine
  crown           | :skull         | "crown"           | -2.0   | -23.0  | -90.0        | none
  mouth           | :skull         | "mouth"           | 8.0    | 20.0   | 45.0         | Kind.jaw
  chin            | :jaw           | "chin"            | 33.0   | 4.0    | 20.0         | none
  back            | :spine         | "back"            | 30.0   | 0.0    | -75.0        | Kind.ribs
  tailbone        | :spine         | "tailbone"        | 68.0   | 0.0    | 0.0          | Kind.pelvis
  left_shoulder   | :ribs          | "left shoulder"   | 40.0   | -22.0  | -50.0        | Kind.arm
  right_shoulder  | :ribs          | "right shoulder"  | 40.0   | 22.0   | 50.0         | Kind.arm
  left_hip        | :pelvis        | "left hip"        | 28.0   | -17.0  | -35.0        | Kind.thigh
  right_hip       | :pelvis        | "right hip"       | 28.0   | 17.0   | 35.0         | Kind.thigh
  left_knee       | :left_thigh    | "left knee"       | 64.0   | 0.0    | 25.0         | Kind.shin
  right_knee      | :right_thigh   | "right knee"      | 64.0   | 0.0    | 25.0         | Kind.shin
  left_ankle      | :left_shin     | "left ankle"      | 54.0   | 0.0    | -40.0        | Kind.foot
  right_ankle     | :right_shin    | "right ankle"     | 54.0   | 0.0    | -40.0        | Kind.foot
  left_toe        | :left_foot     | "left toe"        | 38.0   | 0.0    | 0.0          | none
  right_toe       | :right_foot    | "right toe"       | 38.0   | 0.0    | 0.0          | none
  left_elbow      | :left_arm      | "left elbow"      | 48.0   | 0.0    | -25.0        | Kind.forearm
  right_elbow     | :right_arm     | "right elbow"     | 48.0   | 0.0    | -25.0        | Kind.forearm
  left_wrist      | :left_forearm  | "left wrist"      | 46.0   | 0.0    | 0.0          | Kind.hand
  right_wrist     | :right_forearm | "right wrist"     | 46.0   | 0.0    | 0.0          | Kind.hand
  left_fingertip  | :left_hand     | "left fingertip"  | 36.0   | 0.0    | 0.0          | none
  right_fingertip | :right_hand    | "right fingertip" | 36.0   | 0.0    | 0.0          | none
}

// Where the joint is, in its owner's frame.
pub fn Joint.place(self) -> Vector { Vector(@x, @y) }

// Every bone brings a joint of its own, so a skeleton can never run out of them.
pub fn Bone.first_joint(self) -> Joint {
  claim result.owner == self

  Joint.all.first_where(joint => joint.owner == self) else panic("every bone has a joint")
}

test "every bone has a joint" {
  for bone in Bone.all { expect bone.first_joint().owner == bone }
}
