// Names a creature. The genus comes from how it's built, and the species from how it moved.
import ./bones { Bone, Joint, Kind }
import ./field_notes { Movement }
import ./skeleton { Attachment, Skeleton, limbs_in, load_in, one_to_six_limbs }

pub table Gait  | latin: Str | english: Str {
  lying         | "iacens"   | "Stay-at-Crypt"
  retreating    | "recedens" | "Wrong-Way"
  somersaulting | "volvens"  | "Somersaulting"
  head_spinning | "vertens"  | "Head-Spinning"
  bounding      | "saltans"  | "Bounding"
  plowing       | "arans"    | "Face-Plowing"
  strutting     | "incedens" | "Strutting"
  creeping      | "repens"   | "Creeping"
}

// The first that fits is the one that an onlooker would remember.
pub fn gait_of(movement: Movement) -> Gait {
  claim fits(result, movement)
  claim every other: Gait {
    if Int(other) < Int(result) { not fits(other, movement) }
  }

  if movement.centimeters <= -100.0 { return :retreating }
  if movement.centimeters < 100.0 { return :lying }
  if movement.somersaults >= 5 { return :somersaulting }
  if movement.head_spins >= 10 { return :head_spinning }
  if movement.percent_airborne >= 30 { return :bounding }
  if movement.percent_face_down >= 20 { return :plowing }
  if movement.percent_face_down < 3 { :strutting } else { :creeping }
}

// What has to have been measured, for each gait to be a fair description.
spec fn fits(gait: Gait, movement: Movement) -> Bool {
  match gait {
    :lying => -100.0 < movement.centimeters < 100.0
    :retreating => movement.centimeters <= -100.0
    :somersaulting => movement.somersaults >= 5
    :head_spinning => movement.head_spins >= 10
    :bounding => movement.percent_airborne >= 30
    :plowing => movement.percent_face_down >= 20
    :strutting => movement.percent_face_down <= 2
    :creeping => 3 <= movement.percent_face_down <= 19
  }
}

pub data Name { genus: Text, species: Text, common: Text }

pub fn Name.binomial(self) -> Text { "{@genus} {@species}" }

pub fn name_of(skeleton: Skeleton, movement: Movement) -> Name {
  claim is_genus_of(result.genus, skeleton.attachments)
  claim result.species == gait_of(movement).latin

  gait = gait_of(movement)
  (genus, noun) = build_of(skeleton)
  Name { genus, species: gait.latin, common: "The {gait.english} {noun}" }
}

// A lone skull and a proper skeleton have names of their own. The rest go by trunk and limbs.
pub spec fn is_genus_of(genus: Str, attachments: [Attachment]) -> Bool {
  if attachments.is_empty() { return genus == "Calvaria" }
  if attachments.size >= 4 and every it in attachments { it.joint.proper == it.bone.kind } {
    return genus == "Homo"
  }

  any trunk in attachments {
    is_trunk(trunk, attachments) and any form: Form {
      form.limbs == limbs_in(attachments) and genus == "{greek_root(trunk.bone.kind)}{form.latin}"
    }
  }
}

// So many bones, all in their proper places, can't be an accident.
const fewest_human_bones = 4

// Gives the genus, and the same in English.
fn build_of(skeleton: Skeleton) -> (Text, Text) {
  claim is_genus_of(result.0, skeleton.attachments)

  trunk = trunk_of(skeleton) else return ("Calvaria", "Numbskull")
  if skeleton.attachments.size >= fewest_human_bones
      and skeleton.attachments.all(it => it.is_proper()) {
    return ("Homo", "Person")
  }

  proof one_to_six_limbs(skeleton)
  form = form_of(skeleton.extremities().size)
  ("{greek_root(trunk.kind)}{form.latin}", "{headgear_of(skeleton)} {form.english}")
}

// The bone that carries the most others. A tie goes to the neck, and then to the crown.
pub fn trunk_of(skeleton: Skeleton) -> Bone? {
  claim (result is none) == skeleton.attachments.is_empty()
  claim if result is some(bone) {
    any it in skeleton.attachments { it.bone == bone and is_trunk(it, skeleton.attachments) }
  }

  skeleton.attachments.min_by(it => (-skeleton.load_on(it.bone), Int(it.joint)))?.bone
}

spec fn is_trunk(trunk: Attachment, attachments: [Attachment]) -> Bool {
  every other in attachments {
    load_in(attachments, other.bone) < load_in(attachments, trunk.bone)
      or (load_in(attachments, other.bone) == load_in(attachments, trunk.bone)
        and Int(trunk.joint) <= Int(other.joint))
  }
}

// The skull has three joints and only three other bones fork, so six limbs is the most.
table Form  | limbs: Int | latin: Str | english: Str {
  tadpole   | 1          | "cercus"   | "Tadpole"
  biped     | 2          | "dipus"    | "Biped"
  tripod    | 3          | "tripus"   | "Tripod"
  quadruped | 4          | "tetrapus" | "Quadruped"
  starfish  | 5          | "pentapus" | "Starfish"
  beetle    | 6          | "hexapus"  | "Beetle"
}

fn form_of(limbs: Int) -> Form {
  proved require 1 <= limbs <= 6
  claim result.limbs == limbs

  Form.all[limbs - 1]
}

table greek_root(kind: Kind) -> Str {
  :skull   => "Cranio"
  :jaw     => "Gnatho"
  :spine   => "Rachio"
  :ribs    => "Pleuro"
  :pelvis  => "Pelyco"
  :thigh   => "Mero"
  :shin    => "Cnemo"
  :foot    => "Podo"
  :arm     => "Brachio"
  :forearm => "Oleno"
  :hand    => "Cheiro"
}

// The oddest thing on the skull itself.
fn headgear_of(skeleton: Skeleton) -> Text {
  if misfit_at(skeleton, :crown) is some(kind) { return "{nickname(kind)}-Crowned" }
  if misfit_at(skeleton, :mouth) is some(kind) { return "{nickname(kind)}-Tongued" }
  if misfit_at(skeleton, :neck) is some(kind) { return "{nickname(kind)}-Necked" }
  "Bareheaded"
}

fn misfit_at(skeleton: Skeleton, joint: Joint) -> Kind? {
  skeleton.attachments.first_where(it => it.joint == joint and not it.is_proper())?.bone.kind
}

table nickname(kind: Kind) -> Str {
  :skull   => "Skull"
  :jaw     => "Jaw"
  :spine   => "Spine"
  :ribs    => "Rib"
  :pelvis  => "Hip"
  :thigh   => "Thigh"
  :shin    => "Shin"
  :foot    => "Foot"
  :arm     => "Arm"
  :forearm => "Elbow"
  :hand    => "Hand"
}
