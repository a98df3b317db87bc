// What a naturalist would jot down while watching a creature move.
import math { tau }
import ./bones { Bone }
import ./contact { Contact }
import ./creature { Creature, ticks_a_second }
import ./outcome { Outcome }
import ./part { Part }
import ./pose { Pose }

const ticks_between_sketches = ticks_a_second / 6

// A bone's balance is the impulse that the ground has given it toward home, less what it has given
// it away from home. `sketches` has six poses for each second, from the very first.
pub type FieldNotes {
  pub readonly sketches: List<Pose>,
  pub readonly ticks: Int = 0,
  airborne_ticks: Int = 0,
  face_down_ticks: Int = 0,
  balances: Map<Bone, F64> = Map(),
}
  // No tick is counted twice, or as both in the air and on its face.
  claim @airborne_ticks >= 0
    and @face_down_ticks >= 0
    and @airborne_ticks + @face_down_ticks <= @ticks

pub fn FieldNotes.new(creature: Creature) -> FieldNotes {
  FieldNotes { sketches: [creature.pose()] }
}

fn FieldNotes.balance_of(self, bone: Bone) -> F64 { @balances.get(bone) else 0.0 }

// Call this after each of the creature's ticks.
pub fn FieldNotes.observe(edit self, creature: Creature) {
  spec has_skull_down = any it in creature.contacts {
    0 <= it.part < creature.parts.size and creature.parts[it.part].bone == :skull
  }

  claim @ticks == old @ticks + 1
  claim @airborne_ticks == old @airborne_ticks + Int(creature.contacts.size == 0)
  claim @face_down_ticks == old @face_down_ticks + Int(has_skull_down)
  claim every bone: Bone {
    identical(
      @balance_of(bone),
      balance_after(creature.contacts, creature.parts, bone, (old self).balance_of(bone)),
    )
  }

  var is_face_down = false
  for at, contact in creature.contacts {
    invariant every it: Bone {
      identical(
        @balance_of(it),
        balance_after(creature.contacts[..at], creature.parts, it, (old self).balance_of(it)),
      )
    }

    bone = creature.parts[contact.part].bone
    if bone == :skull { is_face_down = true }
    @balances.get_or_insert(bone, 0.0) += contact.impulse().x
  }

  @ticks += 1
  if is_face_down { @face_down_ticks += 1 }
  if creature.contacts.is_empty() { @airborne_ticks += 1 }
  if @ticks % ticks_between_sketches == 0 { @sketches.push(creature.pose()) }
}

// Five sketches in a row, from where the creature was making the best time close to the turf.
pub fn FieldNotes.stride(self) -> List<Pose> {
  length = min(5, @sketches.size)
  starts = List.filled_by(@sketches.size - length + 1, index => index)
  best = starts.max_by(start => merit(@sketches[start..start + length]).sort_key())
    else panic("there's a sketch")
  @sketches[best..best + length]
}

fn merit(poses: [Pose]) -> F64 {
  bounds = poses.map(it => it.bounds())
  bounds[bounds.size - 1].middle().x - bounds[0].middle().x + 3.0 * bounds.sum(it => it.bottom)
}

// `centimeters` is how far its center went toward home. `somersaults` and `head_spins` are whole
// turns in either direction, of the body and of the skull. `driver` is the bone with the greatest
// balance, which may be the skull.
pub data Movement {
  centimeters: F64,
  seconds: F64,
  percent_airborne: Int = 0,
  percent_face_down: Int = 0,
  somersaults: Int = 0,
  head_spins: Int = 0,
  driver: Bone? = none,
}

pub fn Movement.outcome(self) -> Outcome { Outcome.after(@centimeters, @seconds) }

pub fn FieldNotes.movement(self, creature: Creature) -> Movement {
  claim is_percent(result.percent_airborne, @airborne_ticks, @ticks)
  claim is_percent(result.percent_face_down, @face_down_ticks, @ticks)
  claim identical(result.centimeters, creature.center.x)

  // Credit never goes to a bone that braked more than it pushed, or that another outdid.
  claim if result.driver is some(driver) {
    @balance_of(driver) > 0.0 and every other: Bone { not @balance_of(other) > @balance_of(driver) }
  }

  // A tie goes by the alphabet, and only a bare skull is denied credit that it has earned.
  claim if result.driver is some(driver) {
    every other: Bone {
      @balance_of(other) != @balance_of(driver) or driver.label <= other.label
    }
  }

  claim (result.driver is not none)
    == (creature.parts.size > 1 and any bone: Bone { @balance_of(bone) > 0.0 })

  start = @sketches[0]
  turns = creature.parts.map(it => ((it.angle - start.of(it.bone).angle) / tau).to_int_clamped())
  Movement {
    centimeters: creature.center.x,
    seconds: creature.seconds(),
    percent_airborne: 100 * @airborne_ticks / max(@ticks, 1),
    percent_face_down: 100 * @face_down_ticks / max(@ticks, 1),
    somersaults: somersaults_in(turns),
    head_spins: turns[0].abs(),
    driver: if creature.parts.size > 1 { @best_pusher() } else { none },
  }
}

fn FieldNotes.best_pusher(self) -> Bone? {
  pushers = Bone.all.filter(it => @balance_of(it) > 0.0)
  pushers.min_by(it => (-@balance_of(it), it.label))
}

// `turns` has each bone's whole turns, clockwise, and the skull's come first.
fn somersaults_in(turns: [Int]) -> Int {
  claim result == 0 or (result > 0 and has_somersaulted(turns, result))
  claim not has_somersaulted(turns, result + 1)

  with_skull = turns.map(it => if turns[0] < 0 { -it } else { it })
  reached_by_most(with_skull).clamp(0, with_skull[0])
}

// The largest number that more than half of these have reached.
fn reached_by_most(numbers: [Int]) -> Int {
  claim every mark: Int {
    (mark <= result) == (2 * numbers.count(it => it >= mark) > numbers.size)
  }

  (sorted, middle) = (numbers.sorted(), (numbers.size - 1) / 2)
  found = sorted[middle]
  prove every mark: Int {
    (mark <= found) == (2 * sorted.count(it => it >= mark) > sorted.size)
  } by {
    // Either everything from the middle on has reached the mark, or nothing up to it has.
    at = if mark <= found { middle } else { middle + 1 }
    prove if mark <= found {
      sorted[at..].count(it => it >= mark) == sorted.size - at
    } else {
      sorted[..at].count(it => it >= mark) == 0
    }
  }

  found
}

// A spinning head or a windmilling limb isn't a somersault. Most of the skeleton has to go round
// the same way, skull and all.
spec fn has_somersaulted(turns: [Int], times: Int) -> Bool {
  skull = turns.first() else return false
  (skull >= times and 2 * turns.count(it => it >= times) > turns.size)
    or (skull <= -times and 2 * turns.count(it => it <= -times) > turns.size)
}

// Every contact of the bone counts, on the turf or a stone, and toward home or away from it.
spec fn balance_after(contacts: [Contact], parts: [Part], bone: Bone, before: F64) -> F64 {
  last = contacts.last() else return before
  balance = balance_after(contacts[..contacts.size - 1], parts, bone, before)
  if parts.get(last.part)?.bone != bone { return balance }
  balance + (last.touch.normal.x * last.press + -last.touch.normal.y * last.grip)
}

// It's rounded down, so that it never flatters.
spec fn is_percent(percent: Int, part: Int, whole: Int) -> Bool {
  if whole == 0 { percent == 0 } else { percent * whole <= 100 * part < (percent + 1) * whole }
}
