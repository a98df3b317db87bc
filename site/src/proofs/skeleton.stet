// Lemmas about the order of the bones, and the counts of load and limbs.
part of skeleton

// What a bone hangs from is settled when it's attached.
proof fn unchanged_by_later(attachments: [Attachment], size: Int, bone: Bone, carrier: Bone) {
  require 0 <= size <= attachments.size
  require every i in size..attachments.size { attachments[i].bone != bone }
  claim hangs_from(attachments, bone, carrier) == hangs_from(attachments[..size], bone, carrier)

  if size < attachments.size {
    unchanged_by_later(attachments[..attachments.size - 1], size, bone, carrier)
  }
}

// A bone hangs from its joint's owner, and from all that the owner hangs from.
proof fn hangs_by_its_joint(skeleton: Skeleton, at: Int, carrier: Bone) {
  require 0 <= at < skeleton.attachments.size

  spec all = skeleton.attachments
  claim hangs_from(all, all[at].bone, carrier)
    == (all[at].joint.owner == carrier or hangs_from(all, all[at].joint.owner, carrier))
  claim hangs_from(all, all[at].joint.owner, carrier)
    == hangs_from(all[..at], all[at].joint.owner, carrier)
  claim not hangs_from(all[..at], all[at].bone, carrier)

  unchanged_by_later(all, at + 1, all[at].bone, carrier)
}

// A bone goes with the picked one just when the bone that it hangs from does.
proof fn branch_follows_joints(skeleton: Skeleton, picked: Bone) {
  spec all = skeleton.attachments
  claim every it in all {
    goes_with(all, it.bone, picked) == (it.bone == picked or goes_with(all, it.joint.owner, picked))
  }

  claim not hangs_from(all, :skull, picked)

  prove every at in 0..all.size {
    goes_with(all, all[at].bone, picked)
      == (all[at].bone == picked or goes_with(all, all[at].joint.owner, picked))
  } by {
    hangs_by_its_joint(skeleton, at, picked)
  }
}

// Once a bone has been moved, each of the others in turn is in place already or can go back on.
proof fn can_follow(before: Skeleton, after: Skeleton, at: Int, moved: Attachment) {
  require 0 <= at < before.attachments.size and before.is_free(moved.joint)
  require after.has(moved.bone)
  require every it in after.attachments { it == moved or before.attachments.has(it) }
  require every i in 0..at {
    before.attachments[i].bone == moved.bone or after.attachments.has(before.attachments[i])
  }

  spec next = before.attachments[at]
  claim if after.has(next.bone) {
    next.bone == moved.bone or after.attachments.has(next)
  } else {
    after.is_free(next.joint)
  }
}

// A bone carries what it did before, so long as no other bone has come into its branch or left it.
proof fn branch_is_kept(before: Skeleton, after: Skeleton, picked: Bone, size: Int) {
  spec (was, now) = (before.attachments, after.attachments)

  require 0 <= size <= now.size and picked != :skull
  require every it in now {
    goes_with(was, it.bone, picked) == (it.bone == picked or goes_with(was, it.joint.owner, picked))
  }

  decreases size

  claim every i in 0..size {
    goes_with(now, now[i].bone, picked) == goes_with(was, now[i].bone, picked)
  }

  if size > 0 {
    branch_is_kept(before, after, picked, size - 1)
    branch_follows_joints(before, picked)
    branch_follows_joints(after, picked)
  }
}

proof fn never_hangs_from_its_load(skeleton: Skeleton, it: Attachment) {
  spec all = skeleton.attachments

  require all.has(it)

  claim not goes_with(all, it.joint.owner, it.bone)

  if all.find(it) is some(at) {
    hangs_by_its_joint(skeleton, at, it.bone)
    carries_nothing_yet(skeleton, at, at, it.joint.owner)
  }
}

// Nothing hangs from a bone before it's attached.
proof fn carries_nothing_yet(skeleton: Skeleton, at: Int, size: Int, bone: Bone) {
  spec all = skeleton.attachments

  require 0 <= size <= at < all.size
  decreases size

  claim not hangs_from(all[..size], bone, all[at].bone)

  if size > 0 {
    carries_nothing_yet(skeleton, at, size - 1, bone)
    carries_nothing_yet(skeleton, at, size - 1, all[size - 1].joint.owner)
  }
}

// With two bones off, each can go on the joint that the other had.
proof fn both_come_off(
  whole: Skeleton,
  half: Skeleton,
  rest: Skeleton,
  one: Attachment,
  other: Attachment,
) {
  spec all = whole.attachments

  require all.has(one) and all.has(other) and are_on_different_branches(all, one.bone, other.bone)
  require every it: Attachment {
    half.attachments.has(it) == (all.has(it) and not goes_with(all, it.bone, one.bone))
  }

  require every it: Attachment {
    rest.attachments.has(it)
      == (half.attachments.has(it) and not goes_with(half.attachments, it.bone, other.bone))
  }

  claim every it in rest.attachments { all.has(it) }
  claim not rest.has(one.bone) and not rest.has(other.bone)
  claim rest.is_free(one.joint) and rest.is_free(other.joint) and one.joint != other.joint

  branch_follows_joints(whole, one.bone)
  branch_follows_joints(whole, other.bone)
  branch_is_kept(whole, half, other.bone, half.attachments.size)
  prove every it in all {
    rest.attachments.has(it)
      == (not goes_with(all, it.bone, one.bone) and not goes_with(all, it.bone, other.bone))
  }

  // So the bones that the two hung from are still there.
  never_hangs_from_its_load(whole, one)
  never_hangs_from_its_load(whole, other)
  prove whole.has(one.joint.owner) and whole.has(other.joint.owner)
}

// Both bones still carry just what they did, so they can be swapped again. That gives back the
// creature as it was.
pub proof fn swapping_twice_changes_nothing(skeleton: Skeleton, one: Bone, other: Bone) {
  require are_on_different_branches(skeleton.attachments, one, other)

  spec once = skeleton.with_swapped(one, other)
  claim are_on_different_branches(once.attachments, one, other)
  claim identical(once.with_swapped(one, other), skeleton)
  claim identical(once.with_swapped(other, one), skeleton)

  swap_keeps_branch(skeleton, once, one, other)
  swap_keeps_branch(skeleton, once, other, one)
  catching_order_leaves_no_trace(once.with_swapped(one, other), skeleton)
  catching_order_leaves_no_trace(once.with_swapped(other, one), skeleton)
}

// What a swapped bone carries comes along, and nothing else does.
proof fn swap_keeps_branch(before: Skeleton, after: Skeleton, one: Bone, other: Bone) {
  spec (was, now) = (before.attachments, after.attachments)

  require are_on_different_branches(was, one, other) and is_swap_of(now, was, one, other)

  claim every it in now { goes_with(now, it.bone, one) == goes_with(was, it.bone, one) }

  branch_follows_joints(before, one)
  prove every it in now {
    goes_with(was, it.bone, one) == (it.bone == one or goes_with(was, it.joint.owner, one))
  } by {
    if it.bone == other {
      never_hangs_from_its_load(before, Attachment { bone: one, joint: it.joint })
    }
  }

  branch_is_kept(before, after, one, now.size)
}

// The same bones on the same joints are one creature, so no night, plate or link can tell in what
// order they were caught.
pub proof fn catching_order_leaves_no_trace(a: Skeleton, b: Skeleton) {
  require every it: Attachment { a.attachments.has(it) == b.attachments.has(it) }
  claim identical(a, b)
}

pub proof fn one_to_six_limbs(skeleton: Skeleton) {
  require not skeleton.attachments.is_empty()
  claim 1 <= limbs_in(skeleton.attachments) <= 6

  limbs_follow_forks(skeleton, skeleton.attachments.size)
}

spec fn is_used(attachments: [Attachment], joint: Joint) -> Bool {
  any it in attachments { it.joint == joint }
}

// A limb starts at each of the skull's joints, and wherever both joints of another bone are used.
spec fn forks_in(attachments: [Attachment]) -> Int {
  Int(is_used(attachments, :neck))
    + Int(is_used(attachments, :crown))
    + Int(is_used(attachments, :mouth))
    + Int(is_used(attachments, :back) and is_used(attachments, :tailbone))
    + Int(is_used(attachments, :left_shoulder) and is_used(attachments, :right_shoulder))
    + Int(is_used(attachments, :left_hip) and is_used(attachments, :right_hip))
}

// Each new bone either lengthens a limb or starts one at a fork.
proof fn limbs_follow_forks(skeleton: Skeleton, size: Int) {
  require 0 <= size <= skeleton.attachments.size
  decreases size
  claim limbs_in(skeleton.attachments[..size]) == forks_in(skeleton.attachments[..size])

  if size > 0 {
    limbs_follow_forks(skeleton, size - 1)
    (before, after) = (skeleton.attachments[..size - 1], skeleton.attachments[..size])
    last = skeleton.attachments[size - 1]
    owner = last.joint.owner
    prove is_bare(after, last.bone)
    prove limbs_in(after) == before.count(it => is_bare(after, it.bone)) + 1
    if before.find_where(it => it.bone == owner) is some(parent) {
      count_differs_at(
        before,
        parent,
        it => is_bare(before, it.bone),
        it => is_bare(after, it.bone),
      )
    } else {
      count_same(before, it => is_bare(before, it.bone), it => is_bare(after, it.bone))
    }

    prove limbs_in(after) == limbs_in(before) + Int(owner == :skull or not is_bare(before, owner))
    prove every joint: Joint {
      is_used(after, joint) == (is_used(before, joint) or joint == last.joint)
    }

    prove forks_in(after) == forks_in(before) + Int(owner == :skull or not is_bare(before, owner))
  }
}
