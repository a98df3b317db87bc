import ./bones { Bone }
import ./specimens { assembled, homecomer, tripod }

fn finished(skeleton: Skeleton) -> Night {
  var night = Night(skeleton)
  night.finish()
  night
}

test "a bare skull is caught by the dawn, at 45 seconds" {
  var night = Night(Skeleton())
  night.advance(44.5)
  expect night.fate() == :crawling and night.seconds_left() == 0.5
  night.advance(100.0)
  expect night.fate() == :caught and night.seconds_left() == 0.0
  expect night.stones_cleared() == 0
  expect night.movement().driver is none
}

test "a creature that gets home has cleared every stone, and stops at the door" {
  night = finished(homecomer())
  expect night.fate() == :home and night.stones_cleared() == 5
  expect night.movement().meters.is_near(30.0, 0.05) and night.seconds_left() > 0.0
}

test "the night goes the same at any frame rate" {
  var night = Night(tripod())
  frame = each(1.0 / 144.0, 0.05, 7.0)
  while night.fate() == :crawling { night.advance(frame) }
  expect night.movement() == finished(tripod()).movement()
}

test "the notes agree with a count that's made from the poses" {
  var creature = Creature(tripod()), airborne = 0, face_down = 0
  for _ in 0..8100 {
    touching = creature.pose().knobs().map(knob => not graveyard.touches(knob).is_empty())
    if not touching.has(true) { airborne += 1 }
    if touching[..2].has(true) { face_down += 1 }
    creature.tick()
  }

  movement = finished(tripod()).movement()
  expect (movement.percent_airborne, movement.percent_face_down) == (airborne / 81, face_down / 81)
}

test "a windmilling arm rolls its skull along, and a kicking thigh drags it" {
  rolled = finished(assembled([(:left_arm, :neck)])).movement()
  expect rolled.somersaults > 20 and rolled.driver == Bone.left_arm
  dragged = finished(assembled([(:left_thigh, :neck), (:jaw, :crown)])).movement()
  expect dragged.head_spins == 0 and dragged.driver == Bone.left_thigh
}
