import ./night { Night }
import ./specimens { finished }

test "the creature behind the title gets home" { expect finished(skeleton()).fate() == :home }

test "the creature behind the title never reaches up into its words" {
  var night = Night(skeleton())
  while night.fate() == :crawling {
    night.advance_to(night.creature.ticks + 1)
    expect -night.creature.pose().bounds().top < headroom
  }
}
