import ./specimens { finished, homecomer, near_miss, tripod }

test "the ghost is where its creature was, however uneven the frames" (frames: List<u8>) {
  var ghost = Ghost(finished(near_miss())), night = Night(tripod()), alone = Night(near_miss())
  for frame in frames {
    night.advance(F64(frame) / 640.0)
    ghost.keep_up_with(night)
    alone.advance(F64(frame) / 640.0)
    expect ghost.night.creature.pose() == alone.creature.pose()
  }
}

test "a ghost that gets home first waits at the door, and can be run again" {
  var ghost = Ghost(finished(homecomer())), night = Night(tripod())
  night.advance(24.0)
  ghost.keep_up_with(night)
  at_the_door = copy ghost.night.creature
  expect ghost.night.fate() == :home and at_the_door.seconds().to_fixed(1) == "23.8"
  night.finish()
  ghost.keep_up_with(night)
  expect ghost.night.creature == at_the_door
  expect ghost.from_start() == Ghost(finished(homecomer()))
}

test "the ghost stops in the tick that the new creature gets home" {
  var ghost = Ghost(finished(near_miss()))
  night = finished(homecomer())
  ghost.keep_up_with(night)
  expect ghost.night.creature.ticks == night.creature.ticks and ghost.night.fate() == :crawling
  expect ghost.outcome == :short(5.5)
}
