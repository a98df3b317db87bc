// What the table's buttons and its cloth do to the visit, and how each change sounds.
import ./bones { Bone, Joint }
import ./game
import ./sound

pub fn pick(bone: Bone) {
  game.change_visit(visit => {
    if visit.pick(bone) == :swapped { sound.caught(visit.changes_left()) }
  })
}

pub fn move_to(joint: Joint) {
  game.change_visit(visit => {
    visit.move_to(joint)
    sound.caught(visit.changes_left())
  })
}

pub fn take_off() {
  game.change_visit(visit => {
    visit.take_off()
    sound.clatter(1.0)
  })
}

pub fn toggle_swap() { game.change_visit(visit => visit.toggle_swap()) }
pub fn let_go() { game.change_visit(visit => visit.let_go()) }
pub fn undo() { game.change_visit(visit => visit.undo()) }
