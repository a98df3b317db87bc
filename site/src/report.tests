import ./bones { Bone }
import ./creature { Creature }
import ./specimens { acrobat, assembled, finished, from_link, homecomer, jumble, tripod }

test "the build counts bones, limbs and proper places" {
  expect describe_build(Skeleton()) == "A skull, and no more."
  expect describe_build(tripod())
    == "A skull and 5 bones in 3 limbs, built on the spine. Correctly placed: 1."
  expect describe_build(assembled([(:ribs, :crown)]))
    == "A skull and 1 bone in 1 limb, built on the ribcage. Correctly placed: 0."
  expect describe_build(assembled([(:jaw, :mouth), (:spine, :neck)]))
    == "A skull and 2 bones in 2 limbs, built on the spine. Correctly placed: 2."
}

test "the habit quotes the figure that earned the species" {
  busy = Movement {
    centimeters: 900.0,
    seconds: 45.0,
    percent_airborne: 41,
    percent_face_down: 23,
    somersaults: 2,
    head_spins: 7,
  }

  expect describe_gait(busy) == "Spent 41% of the journey in the air."
  expect describe_gait(Movement { ..busy, percent_airborne: 5 })
    == "Spent 23% of the journey on its face."
  expect describe_gait(Movement { ..busy, somersaults: 6 }) == "Turned 6 somersaults."
  expect describe_gait(Movement { ..busy, head_spins: 12 }) == "Spun its head round 12 times."

  plod = Movement { ..busy, percent_airborne: 5, percent_face_down: 11 }
  expect describe_gait(plod) == "Had its head on the ground for 11% of the journey."
  expect describe_gait(Movement { ..plod, percent_face_down: 2 })
    == "Hardly let its head touch the ground."
  expect describe_gait(Movement { ..plod, centimeters: 90.0 })
    == "Ended within a meter of where it began."
  expect describe_gait(Movement { ..plod, centimeters: -320.0 })
    == "Ended 3.2 m farther from home than it began."
}

test "a skull on a windmilling arm spins its way as far as the fourth stone" {
  report = Report(finished(assembled([(:left_arm, :neck)])))
  expect report.name.binomial() == "Brachiocercus vertens"
  expect report.habit == "Spun its head round 29 times. Pushed off chiefly with the skull."
  expect report.outcome == "Found at sunrise 11.2 m from home, past 3 of the 5 gravestones."
}

test "a creature whose body goes round with its skull somersaults" {
  report = Report(finished(acrobat()))
  expect report.name.binomial() == "Brachiodipus volvens"
  expect report.habit.starts_with("Turned 9 somersaults.")
}

test "a creature that gets home is timed" {
  expect Report(finished(homecomer())).outcome
    == "Got home in 23.8 seconds, over all 5 gravestones."
}

// Its skull turns 41 times one way and its far arm 41 times the other, about an arm that stays put.
test "a creature that never turns over isn't said to somersault" {
  report = Report(finished(assembled([(:right_arm, :neck), (:left_arm, :right_elbow)])))
  expect report.habit.starts_with("Spun its head round 41 times.")
  expect report.name.binomial() == "Brachiocercus vertens"
}

test "a creature's fate doesn't hang on which bone was caught first" {
  outcomes = [
    "ribs.neck-left_arm.right_shoulder-jaw.mouth-left_hand.left_elbow-right_hand.left_shoulder",
    "jaw.mouth-ribs.neck-left_arm.right_shoulder-right_hand.left_shoulder-left_hand.left_elbow",
  ].map(link => Report(finished(from_link(link))).outcome)
  expect outcomes[0] == outcomes[1]
}

test "a jaw that brakes more than it pushes isn't credited, and the skull is" {
  report = Report(finished(from_link("jaw.mouth")))
  expect report.name.binomial() == "Gnathocercus arans"
  expect report.outcome.starts_with("Found at sunrise 25.8 m from home")
  expect report.habit == "Spent 91% of the journey on its face. Pushed off chiefly with the skull."
}

test "a hand that does the pushing is credited, and a bare skull isn't" {
  expect Report(finished(from_link("left_hand.neck"))).habit
    == "Spent 87% of the journey on its face. Pushed off chiefly with the left hand."
  expect Report(finished(from_link("skull"))).habit == "Ended within a meter of where it began."
}

test "the plate credits the bone that gained the most, net of its braking" (seed: u16) {
  skeleton = jumble(seed, 1 + seed % 16)
  var night = Night(skeleton), creature = Creature(skeleton)
  night.advance(4.0)
  var pushed = Bone.all.map(_ => 0.0), braked = Bone.all.map(_ => 0.0)
  while creature.ticks < night.creature.ticks {
    creature.tick()
    for it in creature.contacts {
      edit totals = if it.impulse().x > 0.0 { pushed } else { braked }
      totals[Int(creature.parts[it.part].bone)] += it.impulse().x.abs()
    }
  }

  best = Bone.all.max_by(it => pushed[Int(it)] - braked[Int(it)]) else panic("there are bones")
  (_, credit) = Report(night).habit.cut_text(" Pushed off chiefly with the ")
  expect credit == if pushed[Int(best)] > braked[Int(best)] { some("{best.label}.") } else { none }
}

// The figure that follows some words, in tenths of a meter, just as it's printed.
fn tenths_after(words: Str, sentence: Str) -> Int {
  (_, some(rest)) = sentence.cut_text(words) else panic("the words are missing")
  rest.cut(' ').0.replace(".", "").to_int() else panic("a figure follows them")
}

// These go the wrong way, and a report at every tick of their nights tries thousands of distances.
test "wherever a wrong-way creature stops, its two distances differ by the 30 m that it began at" {
  link =
    each("left_thigh.neck-ribs.crown", "right_thigh.crown-ribs.mouth", "ribs.neck-left_thigh.mouth")
  var night = Night(from_link(link)), figures = Set<Int>()
  while night.fate() == :crawling {
    night.advance_to(night.creature.ticks + 1)
    report = Report(night)
    if report.name.species != "recedens" { continue }
    farther = tenths_after("Ended ", report.habit)
    expect farther == tenths_after("Found at sunrise ", report.outcome) - 300
    figures.add(farther)
  }

  expect figures.size > 40
}
