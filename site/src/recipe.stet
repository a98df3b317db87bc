// A skeleton as text, for links and for saving, such as "spine.neck-left_thigh.tailbone".
import ./bones { Bone, Joint }
import ./skeleton { Skeleton }

const bare_skull = "skull"

pub fn write(skeleton: Skeleton) -> Text {
  if skeleton.attachments.is_empty() { return bare_skull }
  skeleton.attachments.map(it => "{it.bone.name}.{it.joint.name}").join("-")
}

// The bones are attached one by one, so text that breaks a rule of assembly gives none.
pub fn parse(text: Str) -> Skeleton? {
  var skeleton = Skeleton()
  if text == bare_skull { return skeleton }
  for step in text.split('-') {
    (bone, some(joint)) = step.cut('.') else return none
    if not skeleton.attach(try Bone.from_name(bone), try Joint.from_name(joint)) { return none }
  }

  skeleton
}
