import ./bones { Bone }
import ./specimens { acrobat, assembled, center_of, finished, homecomer, jumble, recaught, tripod }
import ./vector { Vector }

test "a bare skull is caught by the dawn, at 45 seconds" {
  var night = Night(Skeleton())
  night.advance(44.5)
  expect night.fate() == :crawling and night.seconds_left() == 0.5
  night.advance(100.0)
  expect night.fate() == :caught and night.seconds_left() == 0.0
  expect night.stones_cleared() == 0
  expect night.movement().driver is none
}

test "a creature that gets home has cleared every stone, and stops at the door" {
  night = finished(homecomer())
  expect night.fate() == :home and night.stones_cleared() == 5
  expect night.movement().centimeters.is_near(3000.0, 5.0) and night.seconds_left() > 0.0
}

test "the night goes the same at any frame rate" {
  var night = Night(tripod())
  frame = each(1.0 / 144.0, 0.05, 7.0)
  while night.fate() == :crawling { night.advance(frame) }
  expect night.movement() == finished(tripod()).movement()
}

test "the night goes the same in any order of catching" (seed: u16, order: u8) {
  skeleton = jumble(seed, seed % 17)
  var night = Night(skeleton), twin = Night(assembled(recaught(skeleton, order)))
  night.advance(2.0)
  twin.advance(2.0)
  expect night.movement() == twin.movement() and night.creature.pose() == twin.creature.pose()
}

test "the notes agree with a count that's made from the poses" {
  var creature = Creature(tripod()), airborne = 0, face_down = 0
  for _ in 0..8100 {
    touching = creature.pose().knobs().map(knob => not graveyard.touches(knob).is_empty())
    if not touching.has(true) { airborne += 1 }
    if touching[..2].has(true) { face_down += 1 }
    creature.tick()
  }

  movement = finished(tripod()).movement()
  expect (movement.percent_airborne, movement.percent_face_down) == (airborne / 81, face_down / 81)
}

// The turns are added up from which way each bone is drawn pointing, tick by tick.
test "the distance, the turns and the driver agree with an onlooker's" {
  skeleton = each(assembled([(:left_arm, :neck)]), acrobat(), homecomer(), tripod(), jumble(2, 12))
  var creature = Creature(skeleton), pose = creature.pose()
  var turned = pose.placements.map(_ => 0.0), balances = Bone.all.map(_ => 0.0)
  while creature.ticks < 8100 and creature.center.x < 3000.0 {
    creature.tick()
    next = creature.pose()
    for index, it in next.placements {
      (from, to) = (Vector.toward(pose.placements[index].angle), Vector.toward(it.angle))
      turned[index] += from.cross(to).atan2(from.dot(to)).to_degrees() / 360.0
    }

    for it in creature.contacts {
      balances[Int(next.placements[it.part].bone)] += it.impulse().x
    }

    pose = next
  }

  movement = finished(skeleton).movement()
  expect movement.centimeters.is_near(center_of(pose).x, 1e-4)
  expect movement.seconds == F64(creature.ticks) / 180.0
  expect F64(movement.head_spins) == turned[0].abs().floor()

  way = if turned[0] < 0.0 { -1.0 } else { 1.0 }
  var somersaults = 0
  while turned[0].abs() >= F64(somersaults + 1)
      and 2 * turned.count(it => it * way >= F64(somersaults + 1)) > turned.size {
    somersaults += 1
  }

  expect movement.somersaults == somersaults
  expect movement.driver == Bone.all.max_by(it => balances[Int(it)])
}

test "a windmilling arm rolls its skull along, and a kicking thigh drags it" {
  rolled = finished(assembled([(:left_arm, :neck)])).movement()
  expect rolled.head_spins > 20 and rolled.somersaults == 0 and rolled.driver == Bone.skull
  dragged = finished(assembled([(:left_thigh, :neck), (:jaw, :crown)])).movement()
  expect dragged.head_spins == 0 and dragged.driver == Bone.left_thigh
}
