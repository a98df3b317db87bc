// One creature's try at getting home. Nothing here is random, so a skeleton always fares the same.
import ./creature { Creature, ticks_a_second }
import ./field_notes { FieldNotes, Movement }
import ./graveyard
import ./outcome { Outcome }
import ./skeleton { Skeleton }

const night_seconds = 45

const dawn_tick = night_seconds * ticks_a_second

pub type Fate = crawling | home | caught

// `watched` is the time that has been asked for, of which less than a tick may not have run yet.
pub type Night {
  pub readonly skeleton: Skeleton,
  pub readonly creature: Creature,
  pub readonly notes: FieldNotes,
  watched: F64 = 0.0,
}
  // Nothing moves after dawn.
  claim @creature.ticks <= dawn_tick
  // What crawls is the skeleton that was caught, and that the plate describes.
  claim @creature.is_built_from(@skeleton)
  // The notes cover the whole journey so far.
  claim @notes.ticks == @creature.ticks

pub fn Night.new(take skeleton: Skeleton) -> Night {
  creature = Creature(skeleton)
  Night { skeleton, notes: FieldNotes(creature), creature }
}

pub fn Night.fate(self) -> Fate {
  if @creature.center.x >= graveyard.home { return :home }
  if @creature.ticks >= dawn_tick { :caught } else { :crawling }
}

pub fn Night.advance(edit self, seconds: F64) {
  // It neither gains nor loses a bone on the way, and its fate is final.
  claim @skeleton == old @skeleton
  claim if (old self).fate() != :crawling { identical(@creature, old @creature) }

  if @fate() != :crawling { return }
  @watched += seconds
  while @fate() == :crawling and @creature.seconds() < @watched { @tick() }
}

// Goes on until it has had this many ticks, or has met its fate.
pub fn Night.advance_to(edit self, ticks: Int) {
  while @fate() == :crawling and @creature.ticks < ticks { @tick() }
}

fn Night.tick(edit self) {
  proved require @fate() == :crawling

  @creature.tick()
  @notes.observe(@creature)
}

pub fn Night.finish(edit self) { @advance(F64(night_seconds)) }

pub fn Night.share_gone(self) -> F64 { @creature.seconds() / F64(night_seconds) }
pub fn Night.seconds_left(self) -> F64 { F64(night_seconds) - @creature.seconds() }

// While it's still crawling, this is how it stands so far.
pub fn Night.outcome(self) -> Outcome { Outcome.after(@creature.center.x, @creature.seconds()) }

pub fn Night.movement(self) -> Movement { @notes.movement(@creature) }

pub fn Night.stones_cleared(self) -> Int {
  graveyard.gravestones.count(stone => @creature.center.x > stone.head().x + stone.radius)
}
