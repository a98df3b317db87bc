// A creature's night, with the ghost that it races if it was sent out from the table.
import ./ghost { Ghost }
import ./night { Night }
import ./skeleton { Skeleton }

pub type Outing { pub readonly night: Night, pub readonly ghost: Ghost? }

pub fn Outing.alone(take skeleton: Skeleton) -> Outing {
  Outing { night: Night(skeleton), ghost: none }
}

// `rival` is the whole night of the creature that becomes the ghost.
pub fn Outing.against(take skeleton: Skeleton, rival: Night) -> Outing {
  Outing { night: Night(skeleton), ghost: Ghost(rival) }
}

pub fn Outing.advance(edit self, seconds: F64) {
  @night.advance(seconds)
  if edit @ghost is some(ghost) { ghost.keep_up_with(@night) }
}

// The ghost is left where it is, since nobody sees the rest of its night.
pub fn Outing.finish(edit self) { @night.finish() }

pub fn Outing.from_start(self) -> Outing {
  Outing { night: Night(@night.skeleton), ghost: @ghost.map(it => it.from_start()) }
}
