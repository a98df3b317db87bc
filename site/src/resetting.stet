// One visit to the bonesetter's table, where a few of a creature's bones may be re-set.
import ./bones { Bone, Joint }
import ./skeleton { Attachment, Skeleton, goes_with }

const changes_a_visit = 3

// `earlier` has the creature as it was before each change that hasn't been undone.
pub type Resetting {
  pub readonly original: Skeleton,
  pub readonly skeleton: Skeleton,
  pub readonly picked: Attachment? = none,
  earlier: List<Skeleton> = [],
}
  // There are three changes at most, and undoing them all brings back the creature that came.
  claim @earlier.size <= 3
  claim identical(@earlier.first() else @skeleton, @original)
  // Re-setting never adds a bone.
  claim has_no_new_bone(@skeleton, @original)
  claim every it in @earlier { has_no_new_bone(it, @original) }
  // What's picked is on the creature, so it's never the skull, and there's a change left for it.
  claim if @picked is some(it) { @skeleton.attachments.has(it) and @earlier.size < 3 }

pub fn Resetting.new(skeleton: Skeleton) -> Resetting {
  claim identical(result.skeleton, skeleton)
    and result.changes_left() == 3
    and result.picked is none

  Resetting { original: skeleton, skeleton }
}

pub fn Resetting.changes_left(self) -> Int { changes_a_visit - @earlier.size }
pub fn Resetting.can_undo(self) -> Bool { not @earlier.is_empty() }

// Changes may cancel out, and then there's nothing new to send out.
pub fn Resetting.is_changed(self) -> Bool { @skeleton != @original }

pub fn Resetting.lit_bones(self) -> List<Bone> {
  claim every bone: Bone { result.has(bone) == @is_lit(bone) }

  picked = @picked else return []
  @skeleton.branch(picked.bone)
}

pub fn Resetting.glowing_joints(self) -> List<Joint> {
  claim every joint: Joint {
    result.has(joint)
      == (@picked is not none and @skeleton.is_free(joint) and not @is_lit(joint.owner))
  }

  picked = @picked else return []
  @skeleton.joints_open_to(picked.bone)
}

// Picking the same bone again lets go of it.
pub fn Resetting.pick(edit self, bone: Bone) {
  claim identical(self, Resetting { ..old self, picked: @picked })
  claim if bone == :skull or not @skeleton.has(bone) or @changes_left() == 0 {
    @picked == old @picked
  } else if (old @picked)?.bone == bone {
    @picked is none
  } else {
    @picked?.bone == bone
  }

  if @changes_left() == 0 { return }
  attachment = @skeleton.attachments.first_where(it => it.bone == bone) else return
  @picked = if @picked == attachment { none } else { attachment }
}

pub fn Resetting.let_go(edit self) {
  claim identical(self, Resetting { ..old self, picked: none })

  @picked = none
}

// Moves the picked bone, unless the joint isn't glowing.
pub fn Resetting.move_to(edit self, joint: Joint) {
  claim if (old self).glowing_joints().has(joint) {
    @is_one_change_after(old self) and every it: Attachment {
      @skeleton.attachments.has(it)
        == if (old @picked)?.bone == it.bone {
          it.joint == joint
        } else {
          (old @skeleton).attachments.has(it)
        }
    }
  } else {
    identical(self, old self)
  }

  picked = @picked else return
  if not @glowing_joints().has(joint) { return }
  @earlier.push(@skeleton)
  @skeleton = @skeleton.with_moved(picked.bone, joint)
  @picked = none
}

pub fn Resetting.take_off(edit self) {
  claim if old @picked is none { identical(self, old self) } else { @is_one_change_after(old self) }
  claim every it: Attachment {
    @skeleton.attachments.has(it)
      == ((old @skeleton).attachments.has(it) and not (old self).is_lit(it.bone))
  }

  picked = @picked else return
  @earlier.push(@skeleton)
  @skeleton = @skeleton.without(picked.bone)
  @picked = none
}

pub fn Resetting.undo(edit self) {
  claim if (old self).can_undo() {
    identical(@earlier + [@skeleton], old @earlier) and identical(@original, old @original)
  } else {
    identical(self, old self)
  }

  @skeleton = @earlier.pop() else return
  @picked = none
}

spec fn Resetting.is_lit(self, bone: Bone) -> Bool {
  picked = @picked else return false
  goes_with(@skeleton.attachments, bone, picked.bone)
}

// One change has been spent, and it's the one that Undo would take back.
spec fn Resetting.is_one_change_after(self, before: Resetting) -> Bool {
  identical(@earlier, before.earlier + [before.skeleton])
    and identical(@original, before.original)
    and @picked is none
}

spec fn has_no_new_bone(skeleton: Skeleton, original: Skeleton) -> Bool {
  every it in skeleton.attachments { original.has(it.bone) }
}
