import ./specimens { jumble, recaught, tripod }

test "a recipe lists each bone with its joint" {
  expect write(tripod())
    == "spine.neck-left_thigh.tailbone-jaw.crown-left_hand.left_knee-right_arm.back"
}

test "every skeleton reads back" (seed: u16) {
  skeleton = jumble(seed, seed % 17)
  expect parse(write(skeleton)) == skeleton
}

test "a link in any order of catching opens, and is written one way" (seed: u16, order: u8) {
  skeleton = jumble(seed, 1 + seed % 16)
  link = recaught(skeleton, order).map(((bone, joint)) => "{bone.name}.{joint.name}").join("-")
  expect parse(link).map(it => write(it)) == write(skeleton)
}

test "nonsense, a bone used twice, a shared joint and a loose piece are refused" {
  text = each(
    "",
    "jaw",
    "jaw.",
    "wing.neck",
    "jaw.neck-",
    "skull.neck",
    "jaw.neck-jaw.crown",
    "jaw.neck-ribs.neck",
    "jaw.chin",
    "left_hand.left_elbow-left_arm.neck",
  )
  expect parse(text) is none
}
