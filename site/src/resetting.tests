import ./recipe
import ./specimens { assembled, chain, jumble, near_miss }

test "the skull and a missing bone can't be picked, and a second pick lets go or picks another" {
  var resetting = Resetting(near_miss())
  expect resetting.pick(each(Bone.skull, Bone.ribs)) == :refused
  expect resetting.picked is none and resetting.glowing_joints().is_empty()
  expect resetting.pick(:left_arm) == :picked
  expect resetting.lit_bones() == [:left_arm, :left_thigh]
  expect resetting.pick(:left_thigh) == :picked
  expect resetting.lit_bones() == [:left_thigh] and resetting.glowing_joints() == [:mouth, :chin]
  expect resetting.pick(:left_thigh) == :let_go
  expect resetting.lit_bones().is_empty() and resetting.changes_left() == 3
}

test "a bone can't move to its own joint, a taken one or one that it carries" {
  var resetting = Resetting(near_miss())
  expect resetting.pick(:left_arm) == :picked
  resetting.move_to(each(Joint.neck, Joint.crown, Joint.left_knee, Joint.left_hip))
  expect not resetting.is_changed() and resetting.changes_left() == 3
}

test "a swap waits through a move, a taking off, and a bone that it can't take" {
  var resetting = Resetting(near_miss())
  (first, relative) = each((Bone.left_arm, Bone.left_thigh), (Bone.left_thigh, Bone.left_arm))
  expect resetting.pick(first) == :picked
  resetting.toggle_swap()
  waiting = copy resetting
  resetting.move_to(:mouth)
  resetting.take_off()
  expect resetting == waiting and resetting.swap == Swap { refused: none }
  for bone in [relative, :skull, :ribs] {
    expect resetting.pick(bone) == :refused
    expect resetting == Resetting { ..waiting, swap: Swap { refused: bone } }
  }

  expect resetting.pick(:jaw) == :swapped
  expect resetting.skeleton == near_miss().with_swapped(first, :jaw)
  expect resetting.changes_left() == 2 and resetting.picked is none and not resetting.is_swapping()
  resetting.undo()
  expect resetting == Resetting(near_miss())
}

test "no bone of a chain has another to swap with" {
  var resetting = Resetting(chain(9))
  expect resetting.pick(each(Bone.jaw, Bone.spine, Bone.left_hand)) == :picked
  resetting.toggle_swap()
  expect not resetting.can_swap() and not resetting.is_swapping()
}

// The model is a heap of pairs in no order, and follows each bone up to the skull.
fn is_carried(pairs: [(Bone, Joint)], bone: Bone, picked: Bone?) -> Bool {
  if picked == bone { return true }
  (_, joint) = pairs.first_where(it => it.0 == bone) else return false
  is_carried(pairs, joint.owner, picked)
}

// What the stairs would make of these, caught from the skull outward.
fn caught(pairs: [(Bone, Joint)]) -> Skeleton {
  assembled(pairs.sorted_by(it => Bone.all.count(other => is_carried(pairs, it.0, other))))
}

// Each of the two goes to the joint that the other was on. It's none if the heap would fall apart.
fn traded(pairs: [(Bone, Joint)], one: Bone?, other: Bone) -> List<(Bone, Joint)>? {
  (first, second) =
    (try pairs.find_where(it => one == it.0), try pairs.find_where(it => other == it.0))
  if is_carried(pairs, other, one) or is_carried(pairs, try one, other) { return none }
  var after: List<(Bone, Joint)> = pairs
  after[first].1 = pairs[second].1
  after[second].1 = pairs[first].1
  after
}

type Step = pick(Bone) | move(u8) | take_off | toggle_swap | let_go | undo

test "a visit agrees with a plain heap of bones" (seed: u16, steps: List<(Bone, Step)>) {
  original = jumble(seed, 16 - seed % 16)
  var resetting = Resetting(original), picked: Bone? = none
  var is_swapping = false, refused: Bone? = none
  var versions: List<List<(Bone, Joint)>> = [original.attachments.map(it => (it.bone, it.joint))]
  for step in steps.flat_map(((bone, step)) => [Step.pick(bone), step]) {
    pairs = copy versions[versions.size - 1]
    glowing = Joint.all.filter(joint => {
      picked is not none
        and not is_swapping
        and (joint.owner == :skull or pairs.any(it => it.0 == joint.owner))
        and not pairs.any(it => it.1 == joint)
        and not is_carried(pairs, joint.owner, picked)
    })

    can_swap = Bone.all.any(it => traded(pairs, picked, it) is not none)
    expect resetting.glowing_joints() == glowing and resetting.can_swap() == can_swap
    for bone in Bone.all {
      expect resetting.lit_bones().has(bone) == is_carried(pairs, bone, picked)
    }

    match step {
      :pick(bone) => {
        has_swapped = resetting.pick(bone) == :swapped
        expect has_swapped == (is_swapping and traded(pairs, picked, bone) is not none)
        if is_swapping and picked != bone {
          if traded(pairs, picked, bone) is some(after) {
            versions.push(after)
            picked = none
          } else {
            refused = bone
          }
        } else if versions.size <= 3 and pairs.any(it => it.0 == bone) {
          picked = if picked == bone { none } else { bone }
        }
      }
      :move(choice) => if not glowing.is_empty() {
        joint = glowing[Int(choice) % glowing.size]
        resetting.move_to(joint)
        versions.push(pairs.map(it => (it.0, if picked == it.0 { joint } else { it.1 })))
        picked = none
      }
      :take_off => {
        resetting.take_off()
        if picked is not none and not is_swapping {
          versions.push(pairs.filter(it => not is_carried(pairs, it.0, picked)))
          picked = none
        }
      }
      :toggle_swap => {
        resetting.toggle_swap()
        is_swapping = can_swap and not is_swapping
      }
      :let_go => {
        resetting.let_go()
        picked = none
      }
      :undo => {
        resetting.undo()
        if versions.size > 1 {
          _ = versions.pop()
          picked = none
        }
      }
    }

    if picked is none { is_swapping = false }
    if not is_swapping { refused = none }
    expect resetting.is_swapping() == is_swapping and resetting.swap?.refused == refused
    expected = caught(versions[versions.size - 1])
    expect resetting.skeleton == expected and resetting.picked?.bone == picked
    expect resetting.changes_left() == 4 - versions.size
    expect resetting.is_changed() == (recipe.write(expected) != recipe.write(original))
  }
}
