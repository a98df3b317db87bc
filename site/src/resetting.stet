// One visit to the bonesetter's table, where a few of a creature's bones may be re-set.
import ./bones { Bone, Joint }
import ./skeleton { Attachment, Skeleton, are_on_different_branches, goes_with, is_swap_of }

const changes_a_visit = 3

// A swap is under way from when it's asked for until its second bone is picked or it's called off.
// `refused` is the latest bone that it couldn't take.
pub data Swap { refused: Bone? = none }

// `earlier` has the creature as it was before each change that hasn't been undone.
pub type Resetting {
  pub readonly original: Skeleton,
  pub readonly skeleton: Skeleton,
  pub readonly picked: Attachment? = none,
  pub readonly swap: Swap? = none,
  earlier: List<Skeleton> = [],
}
  // There are three changes at most, and undoing them all brings back the creature that came.
  claim @earlier.size <= 3
  claim identical(@earlier.first() else @skeleton, @original)
  // Re-setting never adds a bone.
  claim has_no_new_bone(@skeleton, @original)
  claim every it in @earlier { has_no_new_bone(it, @original) }
  // What's picked is on the creature, so it's never the skull, and there's a change left for it.
  claim if @picked is some(it) { @skeleton.attachments.has(it) and @earlier.size < 3 }
  // No swap outlasts its first bone's being picked.
  claim if @swap is not none { @picked is not none }

pub fn Resetting.new(skeleton: Skeleton) -> Resetting {
  claim identical(result.skeleton, skeleton)
    and result.changes_left() == 3
    and result.picked is none

  Resetting { original: skeleton, skeleton }
}

pub fn Resetting.changes_left(self) -> Int { changes_a_visit - @earlier.size }
pub fn Resetting.is_swapping(self) -> Bool { @swap is not none }
pub fn Resetting.can_undo(self) -> Bool { not @earlier.is_empty() }

// Changes may cancel out, and then there's nothing new to send out.
pub fn Resetting.is_changed(self) -> Bool { @skeleton != @original }

pub fn Resetting.lit_bones(self) -> List<Bone> {
  claim every bone: Bone { result.has(bone) == @is_lit(bone) }

  picked = @picked else return []
  @skeleton.branch(picked.bone)
}

pub fn Resetting.glowing_joints(self) -> List<Joint> {
  claim every joint: Joint {
    result.has(joint)
      == (@picked is not none
        and @swap is none
        and @skeleton.is_free(joint)
        and not @is_lit(joint.owner))
  }

  picked = @picked else return []
  if @is_swapping() { return [] }
  @skeleton.joints_open_to(picked.bone)
}

pub fn Resetting.can_swap(self) -> Bool {
  claim result == any bone: Bone { @is_partner(bone) }

  picked = @picked else return false
  Bone.all.any(it => @skeleton.can_swap(picked.bone, it))
}

pub fn Resetting.can_pick(self, bone: Bone) -> Bool {
  claim result
    == if @swap is not none {
      @picked?.bone == bone or @is_partner(bone)
    } else {
      bone != :skull and @skeleton.has(bone) and @changes_left() > 0
    }

  if @is_swapping() and @picked is some(picked) {
    return bone == picked.bone or @skeleton.can_swap(picked.bone, bone)
  }

  bone != :skull and @skeleton.has(bone) and @changes_left() > 0
}

pub type Pick = refused | let_go | swapped | picked

// Picking the same bone again lets go of it. During a swap, picking another makes the swap, or
// is noted as refused.
pub fn Resetting.pick(edit self, bone: Bone) -> Pick {
  claim if not (old self).can_pick(bone) {
    result == :refused
      and identical(self, Resetting { ..old self, swap: @swap })
      and @swap == if old @swap is none { none } else { some(Swap { refused: bone }) }
  } else if (old @picked)?.bone == bone {
    result == :let_go and identical(self, Resetting { ..old self, picked: none, swap: none })
  } else if old @swap is not none and old @picked is some(first) {
    result == :swapped
      and @is_one_change_after(old self)
      and is_swap_of(@skeleton.attachments, (old @skeleton).attachments, first.bone, bone)
  } else {
    result == :picked
      and @picked?.bone == bone
      and identical(self, Resetting { ..old self, picked: @picked })
  }

  if not @can_pick(bone) {
    if edit @swap is some(swap) { swap.refused = bone }
    :refused
  } else if @picked?.bone == bone {
    @let_go()
    :let_go
  } else if @is_swapping() and @picked is some(picked) {
    @spend_change(@skeleton.with_swapped(picked.bone, bone))
    :swapped
  } else {
    @picked = @skeleton.attachments.first_where(it => it.bone == bone)
    :picked
  }
}

pub fn Resetting.let_go(edit self) {
  claim identical(self, Resetting { ..old self, picked: none, swap: none })

  @picked = none
  @swap = none
}

// Asks for a swap, or calls one off. The bone stays picked.
pub fn Resetting.toggle_swap(edit self) {
  claim identical(self, Resetting {
    ..old self,
    swap: if old @swap is none and (old self).can_swap() { some(Swap {}) } else { none },
  })

  @swap = if @swap is none and @can_swap() { some(Swap {}) } else { none }
}

// Moves the picked bone, unless the joint isn't glowing.
pub fn Resetting.move_to(edit self, joint: Joint) {
  claim if (old self).glowing_joints().has(joint) {
    @is_one_change_after(old self) and every it: Attachment {
      @skeleton.attachments.has(it)
        == if (old @picked)?.bone == it.bone {
          it.joint == joint
        } else {
          (old @skeleton).attachments.has(it)
        }
    }
  } else {
    identical(self, old self)
  }

  picked = @picked else return
  if not @glowing_joints().has(joint) { return }
  @spend_change(@skeleton.with_moved(picked.bone, joint))
}

pub fn Resetting.take_off(edit self) {
  claim if old @picked is none or old @swap is not none {
    identical(self, old self)
  } else {
    @is_one_change_after(old self) and every it: Attachment {
      @skeleton.attachments.has(it)
        == ((old @skeleton).attachments.has(it) and not (old self).is_lit(it.bone))
    }
  }

  picked = @picked else return
  if @is_swapping() { return }
  @spend_change(@skeleton.without(picked.bone))
}

fn Resetting.spend_change(edit self, take changed: Skeleton) {
  proved require @picked is not none and has_no_new_bone(changed, @original)

  @let_go()
  @earlier.push(replace(edit @skeleton, changed))
}

pub fn Resetting.undo(edit self) {
  claim if (old self).can_undo() {
    identical(@earlier + [@skeleton], old @earlier)
      and identical(@original, old @original)
      and @picked is none
  } else {
    identical(self, old self)
  }

  if not @can_undo() { return }
  @let_go()
  @skeleton = @earlier.pop() else panic("there's a change to undo")
}

spec fn Resetting.is_lit(self, bone: Bone) -> Bool {
  picked = @picked else return false
  goes_with(@skeleton.attachments, bone, picked.bone)
}

spec fn Resetting.is_partner(self, bone: Bone) -> Bool {
  picked = @picked else return false
  are_on_different_branches(@skeleton.attachments, picked.bone, bone)
}

// One change has been spent, and it's the one that Undo would take back.
spec fn Resetting.is_one_change_after(self, before: Resetting) -> Bool {
  identical(@earlier, before.earlier + [before.skeleton])
    and identical(@original, before.original)
    and @picked is none
}

spec fn has_no_new_bone(skeleton: Skeleton, original: Skeleton) -> Bool {
  every it in skeleton.attachments { original.has(it.bone) }
}
