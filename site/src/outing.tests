import ./specimens { finished, near_miss, tripod }

test "a ghost keeps up without changing the night, and both start over" {
  rival = finished(near_miss())
  var race = Outing.against(tripod(), rival), alone = Outing.alone(tripod())
  race.advance(2.0)
  alone.advance(2.0)
  expect race.night == alone.night and alone.ghost is none
  expect race.ghost?.night.creature.ticks == 360

  race.finish()
  expect race.from_start() == Outing.against(tripod(), rival)
}
