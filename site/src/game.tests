import ./art/night_scene { headroom }
import ./specimens { finished, from_link }

test "the creature behind the title gets home" {
  expect finished(from_link(mascot)).fate() == :home
}

test "the creature behind the title never reaches up into its words" {
  var night = Night(from_link(mascot))
  while night.fate() == :crawling {
    night.advance_to(night.creature.ticks + 1)
    expect -night.creature.pose().bounds().top < headroom
  }
}
