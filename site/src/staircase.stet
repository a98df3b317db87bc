// The crypt stairs, which go down to the right from the origin, and the bones that bounce on them.
import random
import ./bones { Bone }
import ./motions { motion_of }
import ./pose { Placement }
import ./vector { Vector }

pub const step_count = 128
pub const tread = 64.0
pub const rise = 22.0

// The skull is faster than the other bones, so it overtakes them one by one.
pub const skull_speed = 200.0
const bone_speed = 125.0
const first_overtaking = 3.0
const seconds_between_bones = 2.25

// The height of a line through the middle of every step.
pub fn slope_at(x: F64) -> F64 { (x / tread - 0.5) * rise }

// A bone on its way down. It lands on every `steps_a_bounce`th step, counting from `first_step`.
pub data Tumbler {
  bone: Bone,
  head_start: F64,
  first_step: Int,
  steps_a_bounce: Int,
  bounce_height: F64,
  spin: F64,
}

// Every bone but the skull, in the order that the skull will overtake them.
pub fn scatter(seed: Int) -> List<Tumbler> {
  claim has_each_bone_once(result)

  var rng = random.new(seed), bones = Bone.all.filter(bone => bone != :skull)
  prove every one: Bone { bones.count_of(one) == Int(one != :skull) }
  rng.shuffle(edit bones)
  prove every one: Bone { bones.count_of(one) == Int(one != :skull) }

  var tumblers = List<Tumbler>()
  for index, bone in bones {
    invariant every one: Bone {
      tumblers.count(it => it.bone == one) == bones[..index].count_of(one)
    }

    overtaken = first_overtaking + seconds_between_bones * F64(index)
    tumblers.push(Tumbler {
      bone,
      head_start: overtaken * (skull_speed - bone_speed),
      first_step: rng.below(6),
      steps_a_bounce: 2 + rng.below(2),
      bounce_height: 90.0 + 80.0 * rng.float(),
      spin: 1.5 + 3.0 * rng.float(),
    })
  }

  tumblers
}

pub spec fn has_each_bone_once(tumblers: [Tumbler]) -> Bool {
  every bone: Bone { tumblers.count(it => it.bone == bone) == Int(bone != :skull) }
}

// A bone's middle never comes nearer to a step than this.
const clearance = 18.0

pub fn Tumbler.position(self, seconds: F64) -> Vector {
  x = @head_start + bone_speed * seconds
  flight = ((x / tread - 0.5 - F64(@first_step)) / F64(@steps_a_bounce)).floor_mod(1.0)
  Vector(x, slope_at(x) - clearance - 4.0 * @bounce_height * flight * (1.0 - flight))
}

// A loose bone already makes its motion, which shows the player what they'd be getting.
pub fn Tumbler.placement(self, seconds: F64) -> Placement {
  motion = motion_of(@bone, seconds)
  Placement.around(@bone, @position(seconds), @spin * seconds + motion.bend, motion.stretch)
}

test "every bone but the skull is scattered, once" (seed: u16) {
  expect scatter(seed).map(it => Int(it.bone)).sorted() == List.filled_by(16, i => i + 1)
}

test "no bone falls through the stairs" (seed: u16, tenths: u8) {
  for tumbler in scatter(seed) {
    position = tumbler.position(F64(tenths) / 10.0)
    expect position.y < (position.x / tread).floor() * rise
  }
}
