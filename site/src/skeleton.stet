// Which bone hangs from which joint. The rules of assembly are claims on the type, so no code can
// make a skeleton that breaks them.
import ./bones { Bone, Joint }

part proofs/skeleton

pub data Attachment { key bone: Bone, joint: Joint }

// The skull is always there. The crawl is chaotic, and even the order in which the other bones are
// listed changes it, so that order follows from the joints alone and not from the catching.
pub type Skeleton { pub readonly attachments: List<Attachment> }
  // No bone is attached twice, and no joint holds two bones.
  claim every attachment in @attachments { attachment.bone != :skull }
  claim every later in 0..@attachments.size {
    every earlier in 0..later {
      @attachments[earlier].bone != @attachments[later].bone
        and @attachments[earlier].joint != @attachments[later].joint
    }
  }
  // Each bone hangs from the skull or from an earlier bone, so it's all one piece and has no loop.
  claim every later in 0..@attachments.size {
    @attachments[later].joint.owner == :skull or any earlier in 0..later {
      @attachments[earlier].bone == @attachments[later].joint.owner
    }
  }
  // The bones go in the order of their joints, except that each waits for the one it hangs from.
  claim every later in 0..@attachments.size {
    every earlier in 0..later {
      Int(@attachments[earlier].joint) < Int(@attachments[later].joint)
        or any owner in earlier..later {
          @attachments[owner].bone == @attachments[later].joint.owner
        }
    }
  }

pub fn Skeleton.new() -> Skeleton { Skeleton { attachments: [] } }

pub fn Skeleton.has(self, bone: Bone) -> Bool {
  bone == :skull or @attachments.any(it => it.bone == bone)
}

pub fn Skeleton.is_free(self, joint: Joint) -> Bool {
  @has(joint.owner) and not @attachments.any(it => it.joint == joint)
}

pub fn Skeleton.free_joints(self) -> List<Joint> { Joint.all.filter(joint => @is_free(joint)) }

// Goes round the free joints in a fixed order.
pub fn Skeleton.free_joint_after(self, joint: Joint) -> Joint {
  claim never panics
  claim @is_free(result)

  // No free joint is skipped, so the glow comes to each in turn.
  claim every other: Joint { not (@is_free(other) and is_between(joint, other, result)) }

  proof some_joint_is_free(self)
  @free_joints().min_by(it => (Int(it) <= Int(joint), Int(it))) else panic("some joint is free")
}

// Nothing hangs from the last bone, so the glow always has somewhere to go.
pub proof fn some_joint_is_free(skeleton: Skeleton) {
  claim not skeleton.free_joints().is_empty()

  last = skeleton.attachments.last()?.bone else Bone.skull
  prove skeleton.is_free(last.first_joint())
}

// Returns false if the bone is attached already, or the joint isn't free.
pub fn Skeleton.attach(edit self, bone: Bone, joint: Joint) -> Bool {
  claim result == (not (old self).has(bone) and (old self).is_free(joint))
  claim if result {
    is_permutation(@attachments, old @attachments + [Attachment { bone, joint }])
  }

  claim if not result { identical(self, old self) }

  if @has(bone) or not @is_free(joint) { return false }
  var at = @attachments.find_where(it => it.bone == joint.owner).map(it => it + 1) else 0
  while at < @attachments.size and Int(@attachments[at].joint) < Int(joint) { at += 1 }
  @attachments.insert(at, Attachment { bone, joint })
  true
}

// The bones that nothing hangs from. Each is the end of a limb.
pub fn Skeleton.extremities(self) -> List<Bone> {
  claim result.size == limbs_in(@attachments)

  @attachments.map(it => it.bone).filter(bone => not @attachments.any(it => it.joint.owner == bone))
}

// How many bones hang from this one, directly or through others.
pub fn Skeleton.load_on(self, bone: Bone) -> Int {
  claim result == load_in(@attachments, bone)

  @branch(bone).size - 1
}

// A bone, and all that it carries.
pub fn Skeleton.branch(self, bone: Bone) -> List<Bone> {
  claim result.size == 1 + load_in(@attachments, bone)
  claim every other: Bone { result.has(other) == goes_with(@attachments, other, bone) }

  var branch: List<Bone> = [bone]
  for at, attachment in @attachments {
    invariant branch.size
      == 1 + @attachments[..at].count(it => hangs_from(@attachments, it.bone, bone))
    invariant every other: Bone {
      branch.has(other) == (other == bone or hangs_from(@attachments[..at], other, bone))
    }

    proof hangs_by_its_joint(self, at, bone)
    if branch.has(attachment.joint.owner) { branch.push(attachment.bone) }
  }

  branch
}

// What's left when a bone is taken off, with all that it carries.
pub fn Skeleton.without(self, bone: Bone) -> Skeleton {
  claim every it: Attachment {
    result.attachments.has(it)
      == (@attachments.has(it) and not goes_with(@attachments, it.bone, bone))
  }

  branch = @branch(bone)
  proof branch_follows_joints(self, bone)
  var rest = Skeleton()
  for at, it in @attachments {
    invariant every other: Attachment {
      rest.attachments.has(other) == (@attachments[..at].has(other) and not branch.has(other.bone))
    }

    prove branch.has(it.bone) or (not rest.has(it.bone) and rest.is_free(it.joint))
    if not branch.has(it.bone) { _ = rest.attach(it.bone, it.joint) }
  }

  rest
}

// A bone can't hang from itself, or from one that it carries.
pub fn Skeleton.joints_open_to(self, bone: Bone) -> List<Joint> {
  claim every joint: Joint {
    result.has(joint) == (@is_free(joint) and not goes_with(@attachments, joint.owner, bone))
  }

  branch = @branch(bone)
  Joint.all.filter(joint => @is_free(joint) and not branch.has(joint.owner))
}

// The bone goes to `joint`, and every other stays on the joint that it had.
pub fn Skeleton.with_moved(self, bone: Bone, joint: Joint) -> Skeleton {
  require bone != :skull and @has(bone) and @joints_open_to(bone).has(joint)
  claim every it: Attachment {
    result.attachments.has(it)
      == if it.bone == bone { it.joint == joint } else { @attachments.has(it) }
  }

  claim every it in result.attachments { @has(it.bone) }

  var moved = @without(bone)
  prove every it in moved.attachments {
    @attachments.has(it) and it.bone != bone and it.joint != joint
  }

  prove every it in @attachments { it.bone != joint.owner or moved.attachments.has(it) }
  prove moved.has(joint.owner)
  _ = moved.attach(bone, joint)
  for at, it in @attachments {
    invariant every other: Attachment {
      moved.attachments.has(other)
        == if other.bone == bone {
          other.joint == joint
        } else {
          @attachments.has(other)
            and (@attachments[..at].has(other) or not goes_with(@attachments, other.bone, bone))
        }
    }

    proof can_follow(self, moved, at, Attachment { bone, joint })
    if not moved.has(it.bone) { _ = moved.attach(it.bone, it.joint) }
  }

  moved
}

// If one bone carried the other, a swap would leave it hanging from itself, and not from the skull.
pub fn Skeleton.can_swap(self, one: Bone, other: Bone) -> Bool {
  claim result == are_on_different_branches(@attachments, one, other)

  one != :skull
    and other != :skull
    and @has(one)
    and @has(other)
    and not @branch(one).has(other)
    and not @branch(other).has(one)
}

// Each of the two goes to the other's joint, and every other bone stays on the joint that it had.
pub fn Skeleton.with_swapped(self, one: Bone, other: Bone) -> Skeleton {
  proved require are_on_different_branches(@attachments, one, other)
  claim is_swap_of(result.attachments, @attachments, one, other)
  claim every bone: Bone { result.has(bone) == @has(bone) }

  (first, second) = (@joint_of(one), @joint_of(other))
  var swapped = @without(one).without(other)
  proof both_come_off(
    self,
    @without(one),
    swapped,
    Attachment { bone: one, joint: first },
    Attachment { bone: other, joint: second },
  )
  _ = swapped.attach(one, second)
  _ = swapped.attach(other, first)
  for at, it in @attachments {
    invariant swapped.attachments.has(Attachment { bone: one, joint: second })
    invariant swapped.attachments.has(Attachment { bone: other, joint: first })
    invariant every placed in swapped.attachments {
      placed.bone == one or placed.bone == other or @attachments.has(placed)
    }

    invariant every i in 0..at { swapped.has(@attachments[i].bone) }

    prove swapped.has(it.bone) or swapped.is_free(it.joint)
    if not swapped.has(it.bone) { _ = swapped.attach(it.bone, it.joint) }
  }

  swapped
}

fn Skeleton.joint_of(self, bone: Bone) -> Joint {
  claim @attachments.has(Attachment { bone, joint: result })

  @attachments.first_where(it => it.bone == bone)?.joint else panic("the bone is attached")
}

// Left and right may be swapped, since nobody could tell in the dark.
pub fn Attachment.is_proper(self) -> Bool { @joint.proper == @bone.kind }

// The rest is for claims, and shares no code with the counts above.

// Whether going round the joints from `from` passes `joint` before it gets to `to`.
spec fn is_between(from: Joint, joint: Joint, to: Joint) -> Bool {
  if Int(from) < Int(to) {
    Int(from) < Int(joint) < Int(to)
  } else {
    Int(joint) > Int(from) or Int(joint) < Int(to)
  }
}

// A limb ends at each bone whose joints are all empty.
pub spec fn limbs_in(attachments: [Attachment]) -> Int {
  attachments.count(it => is_bare(attachments, it.bone))
}

pub spec fn is_bare(attachments: [Attachment], bone: Bone) -> Bool {
  every other in attachments { other.joint.owner != bone }
}

pub spec fn load_in(attachments: [Attachment], carrier: Bone) -> Int {
  attachments.count(it => hangs_from(attachments, it.bone, carrier))
}

pub spec fn goes_with(attachments: [Attachment], bone: Bone, picked: Bone) -> Bool {
  bone == picked or hangs_from(attachments, bone, picked)
}

pub spec fn are_on_different_branches(attachments: [Attachment], one: Bone, other: Bone) -> Bool {
  (any it in attachments { it.bone == one })
    and (any it in attachments { it.bone == other })
    and not goes_with(attachments, one, other)
    and not goes_with(attachments, other, one)
}

// Each of the two is where the other was, and every other bone is where it was itself.
pub spec fn is_swap_of(after: [Attachment], before: [Attachment], one: Bone, other: Bone) -> Bool {
  every it: Attachment {
    was_there = if it.bone == one { other } else if it.bone == other { one } else { it.bone }
    after.has(it) == before.has(Attachment { bone: was_there, joint: it.joint })
  }
}

// Whether `carrier` is on the way from `bone` to the skull.
pub spec fn hangs_from(attachments: [Attachment], bone: Bone, carrier: Bone) -> Bool {
  last = attachments.last() else return false
  earlier = attachments[..attachments.size - 1]
  if last.bone != bone { return hangs_from(earlier, bone, carrier) }
  last.joint.owner == carrier or hangs_from(earlier, last.joint.owner, carrier)
}
