// Names a creature. The genus comes from how it's built, and the species from how it moved.
import ./bones { Bone, Joint, Kind }
import ./field_notes { Movement }
import ./skeleton { Skeleton }

pub table Gait  | latin: Str | english: Str {
  lying         | "iacens"   | "Stay-at-Crypt"
  retreating    | "recedens" | "Wrong-Way"
  somersaulting | "volvens"  | "Somersaulting"
  head_spinning | "vertens"  | "Head-Spinning"
  bounding      | "saltans"  | "Bounding"
  plowing       | "arans"    | "Face-Plowing"
  strutting     | "incedens" | "Strutting"
  creeping      | "repens"   | "Creeping"
}

// The first that fits is the one that an onlooker would remember.
pub fn gait_of(movement: Movement) -> Gait {
  // Nobody is credited with something that they never did.
  claim if result == :somersaulting { movement.somersaults > 0 }
  claim if result == :head_spinning { movement.head_spins > 0 }
  claim if result == :bounding { movement.percent_airborne > 0 }
  claim if result == :plowing { movement.percent_face_down > 0 }
  claim if result == :retreating { movement.meters < 0.0 }

  if movement.meters <= -1.0 { return :retreating }
  if movement.meters < 1.0 { return :lying }
  if movement.somersaults >= 5 { return :somersaulting }
  if movement.head_spins >= 10 { return :head_spinning }
  if movement.percent_airborne >= 30 { return :bounding }
  if movement.percent_face_down >= 20 { return :plowing }
  if movement.percent_face_down < 3 { :strutting } else { :creeping }
}

pub data Name { genus: Text, species: Text, common: Text }

pub fn Name.binomial(self) -> Text { "{@genus} {@species}" }

pub fn name_of(skeleton: Skeleton, movement: Movement) -> Name {
  gait = gait_of(movement)
  (genus, noun) = build_of(skeleton)
  Name { genus, species: gait.latin, common: "The {gait.english} {noun}" }
}

// So many bones, all in their proper places, can't be an accident.
const fewest_human_bones = 4

// Gives the genus, and the same in English.
fn build_of(skeleton: Skeleton) -> (Text, Text) {
  trunk = trunk_of(skeleton) else return ("Calvaria", "Numbskull")
  if skeleton.attachments.size >= fewest_human_bones
      and skeleton.attachments.all(it => it.is_proper()) {
    return ("Homo", "Person")
  }

  form = form_of(skeleton.extremities().size)
  ("{greek_root(trunk.kind)}{form.latin}", "{headgear_of(skeleton)} {form.english}")
}

// The bone that carries the most others. Of several, it's the first that was caught.
pub fn trunk_of(skeleton: Skeleton) -> Bone? {
  skeleton.attachments.map(it => it.bone).min_by(bone => -skeleton.load_on(bone))
}

table Form  | latin: Str | english: Str {
  tadpole   | "cercus"   | "Tadpole"
  biped     | "dipus"    | "Biped"
  tripod    | "tripus"   | "Tripod"
  quadruped | "tetrapus" | "Quadruped"
  starfish  | "pentapus" | "Starfish"
  beetle    | "hexapus"  | "Beetle"
}

// The skull has three joints and only three other bones fork, so six limbs is the most.
table form_of(limbs: Int) -> Form {
  1    => :tadpole
  2    => :biped
  3    => :tripod
  4    => :quadruped
  5    => :starfish
  else => :beetle
}

table greek_root(kind: Kind) -> Str {
  :skull   => "Cranio"
  :jaw     => "Gnatho"
  :spine   => "Rachio"
  :ribs    => "Pleuro"
  :pelvis  => "Pelyco"
  :thigh   => "Mero"
  :shin    => "Cnemo"
  :foot    => "Podo"
  :arm     => "Brachio"
  :forearm => "Oleno"
  :hand    => "Cheiro"
}

// The oddest thing on the skull itself.
fn headgear_of(skeleton: Skeleton) -> Text {
  if misfit_at(skeleton, :crown) is some(kind) { return "{nickname(kind)}-Crowned" }
  if misfit_at(skeleton, :mouth) is some(kind) { return "{nickname(kind)}-Tongued" }
  if misfit_at(skeleton, :neck) is some(kind) { return "{nickname(kind)}-Necked" }
  "Bareheaded"
}

fn misfit_at(skeleton: Skeleton, joint: Joint) -> Kind? {
  skeleton.attachments.first_where(it => it.joint == joint and not it.is_proper())?.bone.kind
}

table nickname(kind: Kind) -> Str {
  :skull   => "Skull"
  :jaw     => "Jaw"
  :spine   => "Spine"
  :ribs    => "Rib"
  :pelvis  => "Hip"
  :thigh   => "Thigh"
  :shin    => "Shin"
  :foot    => "Foot"
  :arm     => "Arm"
  :forearm => "Elbow"
  :hand    => "Hand"
}
