// What each kind of bone does, wherever it ends up.
import math { pi, tau }
import ./bones { Bone, Kind }

// `bend` is in radians, clockwise from where the joint points. `stretch` scales the bone's length.
pub data Motion { bend: F64 = 0.0, stretch: F64 = 1.0 }

table beats_a_second(kind: Kind) -> F64 {
  :jaw             => 5.0
  :foot or :hand   => 2.0
  :pelvis or :shin => 1.5
  :ribs or :arm    => 0.75
  else             => 1.0
}

// The right side runs half a beat ahead of the left, so that a pair takes turns.
table head_start(bone: Bone) -> F64 {
  :right_thigh or :right_shin or :right_foot  => 0.5
  :right_arm or :right_forearm or :right_hand => 0.5
  else                                        => 0.0
}

pub fn motion_of(bone: Bone, seconds: F64) -> Motion {
  beat = seconds * beats_a_second(bone.kind) + head_start(bone)
  match bone.kind {
    :skull => Motion {}
    :jaw => Motion { bend: 0.35 * sway(beat) }
    :spine => Motion { bend: 0.7 * sway(beat) }
    :ribs => Motion { stretch: 1.05 + 0.25 * sway(beat) }
    :pelvis => Motion { bend: 0.5 * sway(beat) }
    :thigh => Motion { bend: 0.9 * jerk(beat, 0.22) }
    :shin => Motion { stretch: 1.0 + 0.28 * jerk(beat, 0.25) }
    :foot => Motion { bend: 0.55 * jerk(beat, 0.3) }
    // Winding backward makes the rest of the creature somersault forward.
    :arm => Motion { bend: -tau * beat }
    :forearm => Motion { bend: 0.9 * sway(beat), stretch: 1.0 + 0.15 * sway(beat + 0.25) }
    :hand => Motion { bend: 0.6 * jerk(beat, 0.65), stretch: 0.95 - 0.2 * jerk(beat, 0.65) }
  }
}

fn sway(beat: F64) -> F64 { (tau * beat).sin() }

// Goes from -1 to 1 in the first `share` of each beat, and takes the rest of it to come back.
fn jerk(beat: F64, share: F64) -> F64 {
  part = beat.floor_mod(1.0)
  if part < share {
    -(pi * part / share).cos()
  } else {
    (pi * (part - share) / (1.0 - share)).cos()
  }
}
