// The creature as it came to the table, which runs its own night again beside the re-set one.
import ./night { Night }
import ./outcome { Outcome }

// `outcome` tells how its night ends.
pub type Ghost { pub readonly night: Night, pub readonly outcome: Outcome }

// `ended` is the creature's whole night, as its plate has it.
pub fn Ghost.new(ended: Night) -> Ghost {
  claim identical(result.night, Night(ended.skeleton))

  Ghost { night: Night(ended.skeleton), outcome: ended.outcome() }
}

pub fn Ghost.from_start(self) -> Ghost {
  Ghost { night: Night(@night.skeleton), outcome: @outcome }
}

// It only reads the new creature's night, so it can change nothing there.
pub fn Ghost.keep_up_with(edit self, other: Night) {
  claim @night.skeleton == old @night.skeleton and identical(@outcome, old @outcome)

  // It's at the same moment as the other, unless it got home first, and then it waits.
  claim if old @night.creature.ticks <= other.creature.ticks {
    @night.creature.ticks == other.creature.ticks
      or (@night.creature.ticks < other.creature.ticks and @night.fate() == :home)
  }

  claim if (old @night).fate() == :home { identical(@night.creature, old @night.creature) }

  @night.advance_to(other.creature.ticks)
}
