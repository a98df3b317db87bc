import ./specimens { jumble, link_for, recaught, tripod }

test "a recipe lists each bone with its joint" {
  expect write(tripod())
    == "spine.neck-jaw.crown-right_arm.back-left_thigh.tailbone-left_hand.left_knee"
}

test "every skeleton reads back" (seed: u16) {
  skeleton = jumble(seed, seed % 17)
  expect parse(write(skeleton)) == skeleton
}

test "a link in any order of catching opens, and is written one way" (seed: u16, order: u8) {
  skeleton = jumble(seed, 1 + seed % 16)
  expect parse(link_for(recaught(skeleton, order))).map(it => write(it)) == write(skeleton)
}

test "nonsense, a bone used twice, a shared joint and a loose piece are refused" {
  text = each(
    "",
    "jaw",
    "jaw.",
    "wing.neck",
    "jaw.neck-",
    "skull.neck",
    "jaw.neck-jaw.crown",
    "jaw.neck-ribs.neck",
    "jaw.chin",
    "left_hand.left_elbow-left_arm.neck",
  )
  expect parse(text) is none
}
