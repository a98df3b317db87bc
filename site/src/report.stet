// The words of an anatomical plate.
import ./field_notes { Movement }
import ./graveyard { gravestones, home }
import ./night { Night }
import ./outcome { nearest_tenth }
import ./skeleton { Skeleton }
import ./taxonomy { Name }

// `build` and `habit` give the evidence for the genus and for the species.
pub data Report { name: Name, build: Text, habit: Text, outcome: Text }

pub fn Report.new(night: Night) -> Report {
  // The name is that of this night's own skeleton and measurements.
  claim taxonomy.is_genus_of(result.name.genus, night.skeleton.attachments)
  claim result.name.species == taxonomy.gait_of(night.movement()).latin

  movement = night.movement()
  Report {
    name: taxonomy.name_of(night.skeleton, movement),
    build: describe_build(night.skeleton),
    habit: describe_gait(movement) + describe_driver(movement),
    outcome: describe_outcome(night),
  }
}

fn describe_build(skeleton: Skeleton) -> Text {
  trunk = taxonomy.trunk_of(skeleton) else return "A skull, and no more."
  bones = skeleton.attachments.size.with_noun("bone", "bones")
  limbs = skeleton.extremities().size.with_noun("limb", "limbs")
  proper = skeleton.attachments.count(it => it.is_proper())
  "A skull and {bones} in {limbs}, built on the {trunk.label}. Correctly placed: {proper}."
}

const meters_at_start = nearest_tenth(home / 100.0)

// Each sentence says only what was measured. A retreat is worked out from the outcome's own rounded
// figure, so that the two always agree.
fn describe_gait(movement: Movement) -> Text {
  match taxonomy.gait_of(movement) {
    :lying => "Ended within a meter of where it began."
    :retreating => "Ended {movement.outcome().meters_left() - meters_at_start} m farther from home than it began."
    :somersaulting => "Turned {movement.somersaults} somersaults."
    :head_spinning => "Spun its head round {movement.head_spins} times."
    :bounding => "Spent {movement.percent_airborne}% of the journey in the air."
    :plowing => "Spent {movement.percent_face_down}% of the journey on its face."
    :strutting => "Hardly let its head touch the ground."
    :creeping => "Had its head on the ground for {movement.percent_face_down}% of the journey."
  }
}

fn describe_driver(movement: Movement) -> Text {
  driver = movement.driver else return ""
  " Pushed off chiefly with the {driver.label}."
}

fn describe_outcome(night: Night) -> Text {
  match night.outcome() {
    :home(seconds) => "Got home in {seconds} seconds, over all {gravestones.size} gravestones."
    :short(meters) => "Found at sunrise {meters} m from home,"
      + " past {night.stones_cleared()} of the {gravestones.size} gravestones."
  }
}
