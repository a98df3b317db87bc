import ./specimens { assembled, jumble, tripod }

const plod = Movement {
  centimeters: 1200.0,
  seconds: 45.0,
  percent_airborne: 29,
  percent_face_down: 19,
  somersaults: 4,
  head_spins: 9,
}

test "each way of moving has its own species" {
  expect gait_of(plod) == :creeping
  expect gait_of(Movement { ..plod, centimeters: 90.0, somersaults: 9 }) == :lying
  expect gait_of(Movement { ..plod, centimeters: -90.0 }) == :lying
  expect gait_of(Movement { ..plod, centimeters: -100.0 }) == :retreating
  expect gait_of(Movement { ..plod, somersaults: 5, head_spins: 30 }) == :somersaulting
  expect gait_of(Movement { ..plod, head_spins: 10 }) == :head_spinning
  expect gait_of(Movement { ..plod, percent_airborne: 30 }) == :bounding
  expect gait_of(Movement { ..plod, percent_face_down: 20 }) == :plowing
  expect gait_of(Movement { ..plod, percent_face_down: 3 }) == :creeping
  expect gait_of(Movement { ..plod, percent_face_down: 2 }) == :strutting
}

test "three limbs on a spine, with a jaw for a hat" {
  name = name_of(tripod(), plod)
  expect name.binomial() == "Rachiotripus repens"
  expect name.common == "The Creeping Jaw-Crowned Tripod"
}

test "the same bones, joined another way, get another name" {
  chain = name_of(assembled([(:left_hand, :mouth), (:ribs, :left_fingertip)]), plod)
  expect (chain.genus, chain.common) == ("Cheirocercus", "The Creeping Hand-Tongued Tadpole")
  pair = name_of(assembled([(:ribs, :neck), (:left_hand, :crown)]), plod)
  expect (pair.genus, pair.common) == ("Pleurodipus", "The Creeping Hand-Crowned Biped")
}

test "the genus follows the bone that carries the most, and not the first one caught" {
  name = name_of(assembled([(:jaw, :mouth), (:pelvis, :neck), (:spine, :left_hip)]), plod)
  expect (name.genus, name.common) == ("Pelycodipus", "The Creeping Hip-Necked Biped")
}

test "a tie goes to the neck and then to the crown, whichever was caught first" {
  (pairs, genus) = each(
    ([(Bone.jaw, Joint.mouth), (:spine, :neck)], "Rachiodipus"),
    ([(Bone.jaw, Joint.crown), (:spine, :neck)], "Rachiodipus"),
    ([(Bone.jaw, Joint.crown), (:spine, :mouth)], "Gnathodipus"),
  )
  expect name_of(assembled(pairs), plod).genus == genus
  expect name_of(assembled(pairs.reversed()), plod).genus == genus
}

test "each kind of trunk has its own root" {
  trunks: List<Bone> = [
    :jaw, :spine, :ribs, :pelvis, :left_thigh, :right_shin, :left_foot, :right_arm, :left_forearm,
    :right_hand,
  ]
  expect trunks.map(it => name_of(assembled([(it, :crown)]), plod).genus) == [
    "Gnathocercus", "Rachiocercus", "Pleurocercus", "Pelycocercus", "Merocercus", "Cnemocercus",
    "Podocercus", "Brachiocercus", "Olenocercus", "Cheirocercus",
  ]
}

test "each new limb changes the ending, up to the sixth" {
  var skeleton = assembled([(:spine, :neck), (:ribs, :tailbone), (:pelvis, :left_shoulder)])
  expect skeleton.attach(:jaw, :left_hip)
  var names = [name_of(skeleton, plod)].map(it => "{it.genus}, {it.common}")
  limbs: List<(Bone, Joint)> = [
    (:left_hand, :right_hip), (:right_hand, :right_shoulder), (:left_foot, :back),
    (:right_foot, :mouth), (:left_shin, :crown),
  ]
  for (bone, joint) in limbs {
    expect skeleton.attach(bone, joint)
    name = name_of(skeleton, plod)
    names.push("{name.genus}, {name.common}")
  }

  expect names == [
    "Rachiocercus, The Creeping Bareheaded Tadpole",
    "Rachiodipus, The Creeping Bareheaded Biped",
    "Rachiotripus, The Creeping Bareheaded Tripod",
    "Rachiotetrapus, The Creeping Bareheaded Quadruped",
    "Rachiopentapus, The Creeping Foot-Tongued Starfish",
    "Rachiohexapus, The Creeping Shin-Crowned Beetle",
  ]
}

test "a skull by itself is a numbskull" {
  name = name_of(Skeleton(), Movement { centimeters: 0.0, seconds: 45.0 })
  expect (name.binomial(), name.common) == ("Calvaria iacens", "The Stay-at-Crypt Numbskull")
}

test "four proper bones make a person, and one wrong one unmakes it" {
  var skeleton = assembled([(:spine, :neck), (:jaw, :mouth), (:pelvis, :tailbone)])
  expect name_of(skeleton, plod).common == "The Creeping Bareheaded Biped"
  expect skeleton.attach(:right_thigh, :left_hip)
  expect name_of(skeleton, plod).binomial() == "Homo repens"
  expect skeleton.attach(:left_hand, :right_hip)
  expect name_of(skeleton, plod).genus == "Rachiotripus"
}

test "nothing has more than six limbs" (seed: u16) {
  expect jumble(seed, 16).extremities().size <= 6
}
