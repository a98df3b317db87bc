import ./skeleton { Skeleton }
import ./specimens { jumble }

fn driver_by(skeleton: Skeleton, balances: [(Bone, F64)]) -> Bone? {
  creature = Creature(skeleton)
  notes = FieldNotes { ..FieldNotes(creature), balances: Map.of(balances, it => it) }
  notes.movement(creature).driver
}

// The plate calls left_arm the "left upper arm".
test "a tie goes to the name on the plate that's first in the alphabet" {
  (first, second) =
    each((Bone.left_foot, Bone.left_arm), (Bone.pelvis, Bone.skull), (Bone.skull, Bone.spine))
  expect driver_by(jumble(0, 16), [(:jaw, 4.9), (second, 5.0), (first, 5.0)]) == first
}

test "nothing is credited if no balance is above zero, or the skull is bare" {
  expect driver_by(jumble(0, 16), [(:jaw, 0.0), (:skull, -3.0)]) is none
  expect driver_by(jumble(0, 16), [(:jaw, 0.001), (:skull, -3.0)]) == Bone.jaw
  expect driver_by(Skeleton(), [(:skull, 3.0)]) is none
}
