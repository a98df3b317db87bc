import ./recipe
import ./specimens { assembled, jumble, near_miss }

test "the skull and a missing bone can't be picked, and a second pick lets go or picks another" {
  var resetting = Resetting(near_miss())
  resetting.pick(each(Bone.skull, Bone.ribs))
  expect resetting.picked is none and resetting.glowing_joints().is_empty()
  resetting.pick(:left_arm)
  expect resetting.lit_bones() == [:left_arm, :left_thigh]
  resetting.pick(:left_thigh)
  expect resetting.lit_bones() == [:left_thigh] and resetting.glowing_joints() == [:mouth, :chin]
  resetting.pick(:left_thigh)
  expect resetting.lit_bones().is_empty() and resetting.changes_left() == 3
}

test "a bone can't move to its own joint, a taken one or one that it carries" {
  var resetting = Resetting(near_miss())
  resetting.pick(:left_arm)
  resetting.move_to(each(Joint.neck, Joint.crown, Joint.left_knee, Joint.left_hip))
  expect not resetting.is_changed() and resetting.changes_left() == 3
}

// The model is a heap of pairs in no order, and follows each bone up to the skull.
fn is_carried(pairs: [(Bone, Joint)], bone: Bone, picked: Bone?) -> Bool {
  if picked == bone { return true }
  (_, joint) = pairs.first_where(it => it.0 == bone) else return false
  is_carried(pairs, joint.owner, picked)
}

// What the stairs would make of these, caught from the skull outward.
fn caught(pairs: [(Bone, Joint)]) -> Skeleton {
  assembled(pairs.sorted_by(it => Bone.all.count(other => is_carried(pairs, it.0, other))))
}

type Step = pick(Bone) | move(u8) | take_off | let_go | undo

test "a visit agrees with a plain heap of bones" (seed: u16, steps: List<(Bone, Step)>) {
  original = jumble(seed, 16 - seed % 16)
  var resetting = Resetting(original), picked: Bone? = none
  var versions: List<List<(Bone, Joint)>> = [original.attachments.map(it => (it.bone, it.joint))]
  for step in steps.flat_map(((bone, step)) => [Step.pick(bone), step]) {
    pairs = copy versions[versions.size - 1]
    glowing = Joint.all.filter(joint => {
      picked is not none
        and (joint.owner == :skull or pairs.any(it => it.0 == joint.owner))
        and not pairs.any(it => it.1 == joint)
        and not is_carried(pairs, joint.owner, picked)
    })

    expect resetting.glowing_joints() == glowing
    for bone in Bone.all {
      expect resetting.lit_bones().has(bone) == is_carried(pairs, bone, picked)
    }

    match step {
      :pick(bone) => {
        resetting.pick(bone)
        if versions.size <= 3 and pairs.any(it => it.0 == bone) {
          picked = if picked == bone { none } else { bone }
        }
      }
      :move(choice) => if not glowing.is_empty() {
        joint = glowing[Int(choice) % glowing.size]
        resetting.move_to(joint)
        versions.push(pairs.map(it => (it.0, if picked == it.0 { joint } else { it.1 })))
        picked = none
      }
      :take_off => {
        resetting.take_off()
        if picked is not none {
          versions.push(pairs.filter(it => not is_carried(pairs, it.0, picked)))
        }

        picked = none
      }
      :let_go => {
        resetting.let_go()
        picked = none
      }
      :undo => {
        resetting.undo()
        if versions.size > 1 {
          _ = versions.pop()
          picked = none
        }
      }
    }

    expected = caught(versions[versions.size - 1])
    expect resetting.skeleton == expected and resetting.picked?.bone == picked
    expect resetting.changes_left() == 4 - versions.size
    expect resetting.is_changed() == (recipe.write(expected) != recipe.write(original))
  }
}
