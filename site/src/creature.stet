// A skeleton let loose in the graveyard.
//
// Its travel is kept apart from its wriggling. The parts only know where they are from the center
// of mass, and the center answers to nothing but gravity and the bones that touch the ground.
import ./contact { Contact, homeward_impulse }
import ./graveyard
import ./hinge { Hinge }
import ./motions { motion_of }
import ./part { Part, Spot }
import ./pose { Knob, Placement, Pose, knobs_of }
import ./skeleton { Skeleton }
import ./vector { Vector }

pub const ticks_a_second = 180

const tick_seconds = 1.0 / F64(ticks_a_second)
const gravity = 981.0
const solver_rounds = 6
const most_loosenings = 100

pub type Creature {
  pub readonly center: Vector,
  pub readonly velocity: Vector = Vector {},
  pub readonly parts: List<Part>,
  pub readonly contacts: List<Contact> = [],
  pub readonly ticks: Int = 0,
  mass: F64,
  hinges: List<Hinge>,
}
  // Every part but the skull has a hinge of its own, on an earlier part that has that joint.
  claim @parts.size == @hinges.size + 1
  claim every at, hinge in @hinges {
    hinge.child == at + 1
      and 0 <= hinge.parent <= at
      and @parts[hinge.parent].bone == hinge.joint.owner
  }

// It has just the skeleton's bones, each on the joint where it was caught.
pub spec fn Creature.is_built_from(self, skeleton: Skeleton) -> Bool {
  @hinges.size == skeleton.attachments.size
    and @parts[0].bone == :skull
    and every at, it in skeleton.attachments {
      @parts[at + 1].bone == it.bone and @hinges[at].joint == it.joint
    }
}

// The creature starts at rest, with its center over the crypt's door and its lowest bone `drop`
// above the turf.
pub fn Creature.new(skeleton: Skeleton, drop: F64 = 10.0) -> Creature {
  claim result.is_built_from(skeleton)
  claim result.center.x == 0.0 and result.velocity.x == 0.0

  pose = Pose(skeleton, Vector {}, 0.0, 0.0)
  mass = pose.placements.sum(it => it.bone.kind.mass)
  var center = Vector {}
  for it in pose.placements { center += it.middle() * (it.bone.kind.mass / mass) }

  var hinges = List<Hinge>()
  for index, attachment in skeleton.attachments {
    parent = pose.placements.find_where(it => it.bone == attachment.joint.owner)
      else panic("a skeleton is one piece")
    hinges.push(Hinge(attachment.joint, parent, index + 1))
  }

  parts = pose.placements.map(it => Part(it, center))
  Creature { center: Vector(0.0, center.y - pose.bounds().bottom - drop), parts, mass, hinges }
}

pub fn Creature.seconds(self) -> F64 { F64(@ticks) / F64(ticks_a_second) }

pub fn Creature.pose(self) -> Pose {
  placements =
    @parts.map(it => Placement.around(it.bone, @center + it.offset, it.angle, it.stretch))
  Pose { placements }
}

pub fn Creature.tick(edit self) {
  claim @ticks == old @ticks + 1

  // It keeps its bones and its joints, and each muscle works at the motion of its own bone.
  claim @parts.size == (old @parts).size
    and every at, it in @parts { it.bone == (old @parts)[at].bone }
  claim every at, it in @hinges { it.joint == (old @hinges)[at].joint }
  claim every it in @hinges { works_its_bone(it, old @parts, (old self).seconds()) }

  // Its speed toward home changes by just what the ground gave its bones, and it goes at that
  // speed.
  claim identical(@velocity.x, old @velocity.x + homeward_impulse(@contacts) / @mass)
  claim identical(@center.x, old @center.x + @velocity.x * tick_seconds)

  // Each contact is a bone that really was touching the turf or a gravestone.
  claim every it in @contacts {
    0 <= it.part < (old @parts).size and it.is_real((old @parts)[it.part], old @center)
  }

  // Friction only resists. No bone ends the tick sliding the way that the ground's grip pushed it.
  claim every it in @contacts {
    0 <= it.part < @parts.size and it.only_resists(@parts[it.part])
  }

  for edit part in @parts { part.velocity.y += gravity * tick_seconds }
  flex(edit @parts, edit @hinges, @seconds())
  @contacts = find_contacts(@parts, @center)
  solve(edit @parts, edit @hinges, edit @contacts)
  release_driving_grips(edit @parts, edit @contacts)

  @velocity += total_impulse(@contacts) / @mass
  @velocity.y += gravity * tick_seconds
  @center += @velocity * tick_seconds
  for edit part in @parts { part.move(@velocity, tick_seconds) }
  @ticks += 1
}

fn flex(edit parts: [Part], edit hinges: [Hinge], seconds: F64) {
  claim are_in_same_places(parts, old parts)
  claim hinges.size == (old hinges).size and every at, it in hinges {
    it.joint == (old hinges)[at].joint
      and it.parent == (old hinges)[at].parent
      and it.child == (old hinges)[at].child
      and works_its_bone(it, old parts, seconds)
  }

  (now, next) = (flustered(seconds), flustered(seconds + tick_seconds))
  for edit hinge in hinges {
    bone = parts[hinge.child].bone
    hinge.aim(edit parts, motion_of(bone, now), motion_of(bone, next), tick_seconds)
  }
}

// The bones keep their own time, which runs faster as the night wears on.
fn flustered(seconds: F64) -> F64 { seconds + seconds * seconds / 200.0 }

fn find_contacts(parts: [Part], center: Vector) -> List<Contact> {
  claim every it in result {
    0 <= it.part < parts.size and it.is_real(parts[it.part], center)
  }

  var contacts = List<Contact>()
  for index, part in parts {
    for knob in knobs_of(part.bone.kind) {
      spot = part.spot(knob.center)
      for touch in graveyard.touches(Knob { ..knob, center: center + part.offset + spot.arm }) {
        rim = Spot { ..spot, arm: spot.arm - touch.normal * knob.radius }
        contacts.push(Contact(index, knob, rim, touch))
      }
    }
  }

  contacts
}

// Satisfying one hinge or contact upsets its neighbors, so they take turns until they nearly agree.
fn solve(edit parts: [Part], edit hinges: [Hinge], edit contacts: [Contact]) {
  claim are_in_same_places(parts, old parts) and are_same_touches(contacts, old contacts)
  claim hinges.size == (old hinges).size
    and every at, it in hinges { it.wants_same_as((old hinges)[at]) }

  for _ in 0..solver_rounds {
    for edit hinge in hinges { hinge.solve(edit parts, tick_seconds) }
    for edit contact in contacts { contact.solve(edit parts[contact.part]) }
  }
}

// Where a bone touches in several places, a later contact can undo the slide that an earlier one
// was gripping against. That grip would drive the creature, so it's loosened.
fn release_driving_grips(edit parts: [Part], edit contacts: [Contact]) {
  claim terminates
  claim every it in contacts {
    0 <= it.part < parts.size and it.only_resists(parts[it.part])
  }

  claim are_in_same_places(parts, old parts) and are_same_touches(contacts, old contacts)

  for _ in 0..most_loosenings {
    at = contacts.find_where(it => it.is_driving(parts[it.part])) else return
    edit contact = contacts[at]
    contact.loosen(edit parts[contact.part])
  }

  // Loosening one grip can set another driving. Letting go is sure to end that, but jolts the
  // joints.
  while contacts.find_where(it => it.is_driving(parts[it.part])) is some(at) {
    decreases contacts.count(it => it.grip != 0.0)

    edit contact = contacts[at]
    contact.let_go(edit parts[contact.part])
  }
}

fn total_impulse(contacts: [Contact]) -> Vector {
  claim if contacts.is_empty() { result.x == 0.0 }
  claim identical(result.x, homeward_impulse(contacts))

  var total = Vector {}
  for contact in contacts { total += contact.impulse() }
  total
}

spec fn works_its_bone(hinge: Hinge, parts: [Part], seconds: F64) -> Bool {
  bone = parts.get(hinge.child)?.bone else return false
  hinge.is_aimed(
    parts,
    motion_of(bone, flustered(seconds)),
    motion_of(bone, flustered(seconds + tick_seconds)),
    tick_seconds,
  )
}

// The solver changes speeds and impulses. It moves no bone, and makes up no contact.
spec fn are_in_same_places(parts: [Part], before: [Part]) -> Bool {
  parts.size == before.size and every at, it in parts {
    identical(it, Part { ..before[at], velocity: it.velocity, spin: it.spin, growth: it.growth })
  }
}

spec fn are_same_touches(contacts: [Contact], before: [Contact]) -> Bool {
  contacts.size == before.size and every at, it in contacts {
    it.part == before[at].part
      and identical(it.knob, before[at].knob)
      and identical(it.touch, before[at].touch)
  }
}
