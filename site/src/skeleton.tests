import ./specimens { assembled, jumble, near_miss, tripod }

test "a bare skull has three free joints" {
  expect Skeleton().free_joints() == [:neck, :crown, :mouth]
}

test "a bone uses up one joint and brings its own" {
  var skeleton = Skeleton()
  expect skeleton.attach(:pelvis, :crown)
  expect skeleton.free_joints() == [:neck, :mouth, :left_hip, :right_hip]
}

test "a used bone, a used joint and a missing bone's joint are all refused" {
  var skeleton = tripod()
  expect not skeleton.attach(:jaw, :mouth)
  expect not skeleton.attach(:skull, :mouth)
  expect not skeleton.attach(:ribs, :neck)
  expect not skeleton.attach(:ribs, :left_hip)
  expect not skeleton.attach(:ribs, :left_shoulder)
  expect skeleton == tripod()
}

test "limbs, loads and proper places are read from the structure" {
  expect tripod().extremities() == [:jaw, :right_arm, :left_hand]
  expect [Bone.skull, :spine, :left_thigh, :jaw].map(it => tripod().load_on(it)) == [5, 3, 1, 0]
  expect tripod().attachments.filter(it => it.is_proper()).map(it => it.bone) == [:spine]
}

test "whatever is tried, every bone hangs from the skull" (tries: List<(Bone, Joint)>) {
  var skeleton = Skeleton()
  for (bone, joint) in tries { _ = skeleton.attach(bone, joint) }
  expect skeleton.load_on(:skull) == Set.of(skeleton.attachments.map(it => it.bone)).size
  expect not skeleton.free_joints().is_empty()
}

test "the counts agree with following each bone up to the skull" (seed: u16) {
  skeleton = jumble(seed, seed % 17)
  var carriers = List<Bone>()
  for attachment in skeleton.attachments {
    var bone = attachment.bone
    while skeleton.attachments.first_where(it => it.bone == bone) is some(link) {
      bone = link.joint.owner
      carriers.push(bone)
    }
  }

  for bone in Bone.all {
    expect skeleton.load_on(bone) == carriers.count(it => it == bone)
  }

  expect skeleton.extremities()
    == skeleton.attachments.map(it => it.bone).filter(it => not carriers.has(it))
}

test "a bone is moved or taken off with all that it carries" {
  expect near_miss().branch(:left_arm) == [:left_arm, :left_thigh]
  expect near_miss().joints_open_to(:left_arm) == [:mouth, :chin]
  expect near_miss().without(:left_arm) == assembled([(:jaw, :crown)])
  expect near_miss().with_moved(:left_arm, :chin)
    == assembled([(:jaw, :crown), (:left_arm, :chin), (:left_thigh, :left_elbow)])
}

test "a bone can move onto one that was listed after it, and back" {
  moved = tripod().with_moved(:jaw, :left_fingertip)
  expect moved.branch(:left_thigh) == [:left_thigh, :left_hand, :jaw]
  expect moved.with_moved(:jaw, :crown) == tripod()
}

test "two bones trade joints, and each brings what it carries" {
  expect near_miss().with_swapped(:jaw, :left_arm)
    == assembled([(:jaw, :neck), (:left_arm, :crown), (:left_thigh, :left_elbow)])
  expect tripod().with_swapped(:right_arm, :left_thigh) == assembled([
    (:spine, :neck), (:left_thigh, :back), (:jaw, :crown), (:left_hand, :left_knee),
    (:right_arm, :tailbone),
  ])
}

test "a bone can't swap with itself, the skull, a missing bone, or one above or below it" {
  other = each(Bone.left_thigh, Bone.skull, Bone.ribs, Bone.spine, Bone.left_hand)
  expect not tripod().can_swap(:left_thigh, other) and not tripod().can_swap(other, :left_thigh)
  expect not tripod().can_swap(:spine, :left_hand)
}

test "a swap is refused just when it would break the skeleton, and a second undoes it" (seed: u16) {
  skeleton = jumble(seed, 16 - seed % 15)
  for at, one in skeleton.attachments {
    for other in skeleton.attachments[..at] {
      // With the two joints traded, this catches every bone that can still be caught.
      var caught = Skeleton()
      for _ in skeleton.attachments {
        for it in skeleton.attachments {
          joint = if it == one { other.joint } else if it == other { one.joint } else { it.joint }
          _ = caught.attach(it.bone, joint)
        }
      }

      is_whole = caught.attachments.size == skeleton.attachments.size
      expect skeleton.can_swap(one.bone, other.bone) == is_whole
      if is_whole {
        expect skeleton.with_swapped(one.bone, other.bone) == caught
        expect skeleton.with_swapped(other.bone, one.bone) == caught
        expect caught.with_swapped(one.bone, other.bone) == skeleton
      }
    }
  }
}
