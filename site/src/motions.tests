import ./creature { Creature, ticks_a_second }
import ./skeleton { Skeleton }
import ./specimens { assembled, jumble }
import ./bones { Joint }

test "a thigh kicks quickly, and draws back slowly" {
  bends = [0.0, 0.22, 0.61, 1.0].map(seconds => motion_of(:left_thigh, seconds).bend.round_to(3))
  expect bends == [-0.9, 0.9, 0.0, -0.9]
}

test "the right thigh kicks half a second after the left" {
  expect motion_of(:right_thigh, 0.72).bend.is_near(0.9, 1e-9)
}

test "a jaw opens and shuts five times a second" {
  bends = [0.05, 0.15, 0.25].map(seconds => motion_of(:jaw, seconds).bend.round_to(3))
  expect bends == [0.35, -0.35, 0.35]
}

test "no two kinds of bone move alike" {
  (a, b) = (each(Bone.all), each(Bone.all))
  if a.kind != b.kind { expect motion_of(a, 0.13) != motion_of(b, 0.13) }
}

// Simulates a creature, and measures each attached bone's bend and stretch as drawn after each
// tick.
fn film(skeleton: Skeleton, seconds: Int, drop: F64) -> List<List<Motion>> {
  var creature = Creature(skeleton, drop: drop)
  var frames = skeleton.attachments.map(_ => List<Motion>())
  for _ in 0..seconds * ticks_a_second {
    creature.tick()
    pose = creature.pose()
    for index, it in skeleton.attachments {
      turn = pose.of(it.bone).angle - pose.of(it.joint.owner).angle
      bend = turn - it.joint.degrees.to_radians()
      frames[index].push(Motion { bend, stretch: pose.of(it.bone).stretch })
    }
  }

  frames
}

// What a bone wants to be doing in a frame of the film. The bones quicken through the night.
fn wanted_in(frame: Int, bone: Bone) -> Motion {
  seconds = F64(frame + 1) / 180.0
  motion_of(bone, seconds + seconds * seconds / 200.0)
}

// How far something swings, and how many times a second. It's 0 times if it never comes back.
data Swing { size: F64 = 0.0, rate: F64 = 0.0 }

fn swing_of(values: [F64]) -> Swing {
  (low, high) = (values.min() else panic("no film"), values.max() else panic("no film"))
  if high - low < 0.01 { return Swing {} }
  middle = (low + high) / 2.0
  var rises = List<Int>()
  for at in 1..values.size {
    if values[at - 1] < middle <= values[at] { rises.push(at) }
  }

  [first, .., last] = rises else return Swing { size: high - low }
  Swing { size: high - low, rate: F64(rises.size - 1) * 180.0 / F64(last - first) }
}

// The size and rate of the bend, and then of the stretch. An arm goes round three times in the
// film.
table swings_of(kind: Kind) -> List<F64> {
  :skull   => [0.0, 0.0, 0.0, 0.0]
  :jaw     => [0.7, 5.0, 0.0, 0.0]
  :spine   => [1.4, 1.0, 0.0, 0.0]
  :ribs    => [0.0, 0.0, 0.5, 0.75]
  :pelvis  => [1.0, 1.5, 0.0, 0.0]
  :thigh   => [1.8, 1.0, 0.0, 0.0]
  :shin    => [0.0, 0.0, 0.56, 1.5]
  :foot    => [1.1, 2.0, 0.0, 0.0]
  :arm     => [3.0 * tau, 0.0, 0.0, 0.0]
  :forearm => [1.8, 1.0, 0.3, 1.0]
  :hand    => [1.2, 2.0, 0.4, 2.0]
}

// This is in the air, where nothing holds the bone back. Four seconds quicken it by 2% to 3%.
test "every bone makes its own motion at every joint" {
  (bone, joint) = (each(Bone.all[1..]), each(Joint.all))
  if joint.owner == bone { return }
  carrier: List<(Bone, Joint)> = if joint.owner == :skull { [] } else { [(joint.owner, :neck)] }
  frames = film(assembled(carrier + [(bone, joint)]), 4, 10_000.0)[carrier.size]

  (bend, stretch) = (swing_of(frames.map(it => it.bend)), swing_of(frames.map(it => it.stretch)))
  for index, measured in [bend.size, bend.rate, stretch.size, stretch.rate] {
    expected = swings_of(bone.kind)[index]
    expect measured.is_near(expected, 0.04 * expected)
  }

  // Once it has got going, it's in step too.
  for frame in ticks_a_second..frames.size {
    expect frames[frame].bend.is_near(wanted_in(frame, bone).bend, 0.002)
    expect frames[frame].stretch.is_near(wanted_in(frame, bone).stretch, 1e-9)
  }
}

// How much of the turning that a bone wanted it has done: 1 is all of it, and 0 is none.
fn share_of_bend(frames: [Motion], bone: Bone) -> F64? {
  var done = 0.0, wanted = 0.0
  for frame in 1..frames.size {
    step = wanted_in(frame, bone).bend - wanted_in(frame - 1, bone).bend
    done += step * (frames[frame].bend - frames[frame - 1].bend)
    wanted += step * step
  }

  if wanted > 0.0 { done / wanted } else { none }
}

// The ground and the weight of other bones can overpower one muscle, so bends are judged on
// average.
test "every kind of bone keeps its motion on whole skeletons that are crawling" {
  set_time_limit(60s)
  var at_ends = Map<Kind, List<F64>>(), under_load = Map<Kind, List<F64>>()
  for seed in 0..16 {
    skeleton = jumble(seed, 16)
    for index, frames in film(skeleton, 6, 10.0) {
      bone = skeleton.attachments[index].bone
      for frame, motion in frames {
        expect motion.stretch.is_near(wanted_in(frame, bone).stretch, 1e-9)
      }

      share = share_of_bend(frames, bone) else continue
      edit shares = if skeleton.extremities().has(bone) { at_ends } else { under_load }
      shares.get_or_insert(bone.kind, []).push(share)
    }
  }

  // Ribs and shins only stretch, and the other eight kinds bend.
  expect at_ends.size == 8 and at_ends.all((_, it) => it.sum() / F64(it.size) > 0.75)
  expect under_load.size == 8 and under_load.all((_, it) => it.sum() / F64(it.size) > 0.3)
}
