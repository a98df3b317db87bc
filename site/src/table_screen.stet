// The words and buttons at the bonesetter's table. Bones move and overlap, so each can also be
// picked by its name, and so can each glowing joint.
import ./bones { Bone }
import ./bonesetter
import ./cloth { Cloth }
import ./game
import ./resetting { Resetting }

// The button that made a change has gone or is disabled, so the keyboard starts again at the bones.
fn return_to_bones() { Window.focus("bones") }

pub view TableScreen(resetting: Resetting) {
  live lit = resetting.lit_bones()

  <div class="overlay table-screen">
    <header>
      <dl class="gauges" aria-live="polite" aria-atomic="true">
        <div><dt>"Changes left"</dt><dd>"{resetting.changes_left()}"</dd></div>
      </dl>
      <p class="song" role="status"><Advice resetting={resetting}/></p>
    </header>
    <Cloth resetting={resetting}/>
    <footer>
      <div id="bones" class="names" role="group" aria-label="Bones" tabindex="-1" autofocus>
        for bone in Bone.all[1..].filter(it => resetting.skeleton.has(it)) {
          <button
            class.lit={@lit.has(bone)}
            aria-pressed={resetting.picked?.bone == bone}
            disabled={game.is_fading_in or not resetting.can_pick(bone)}
            on.click={
              bonesetter.pick(bone)
              if game.scene is :table(now, _) and not now.can_pick(bone) { return_to_bones() }
            }
          >
            {bone.label}
          </button>
        }
      </div>
      <div class="names joints" role="group" aria-label="Glowing joints">
        for joint in resetting.glowing_joints() {
          <button
            class="lit"
            on.click={
              bonesetter.move_to(joint)
              return_to_bones()
            }
          >
            {joint.label}
          </button>
        }
      </div>
      <div class="controls">
        <button
          disabled={resetting.picked is none or resetting.is_swapping()}
          on.click={
            bonesetter.take_off()
            return_to_bones()
          }
        >
          "Take it off"
        </button>
        <button
          aria-pressed={resetting.is_swapping()}
          disabled={not resetting.can_swap()}
          on.click={bonesetter.toggle_swap()}
          on.keydown.escape={return_to_bones()}
        >
          "Swap it"
        </button>
        <button
          disabled={not resetting.can_undo()}
          on.click={
            bonesetter.undo()
            if game.scene is :table(now, _) and not now.can_undo() { return_to_bones() }
          }
        >
          "Undo"
        </button>
        <button disabled={game.is_fading_in} on.click={game.leave_table()}>"Leave it be"</button>
        <button class="primary" disabled={not resetting.is_changed()} on.click={game.send_out()}>
          "Send it out"
        </button>
      </div>
    </footer>
  </div>
}

view Advice(resetting: Resetting) {
  if resetting.swap is some(swap) and resetting.picked is some(picked) {
    <span>"Swap the " <em>{picked.bone.label}</em> " with which bone?"</span>

    // A bone on the cloth can't be disabled as its name is, so the words say why it wasn't taken.
    if swap.refused is some(bone) {
      reason = if resetting.lit_bones().has(bone) { "it carries" } else { "carries it" }
      <span>" Not the {bone.label}, which {reason}."</span>
    }
  } else if resetting.picked is some(picked) {
    <span>
      "The " <em>{picked.bone.label}</em> " is on the " <em>{picked.joint.label}</em> ". "
    </span>
    <span>"Pick a glowing joint, or take it off."</span>
  } else if resetting.changes_left() == 0 {
    "That’s all three changes."
  } else if resetting.skeleton.attachments.is_empty() {
    "Only the skull is left."
  } else {
    "Pick a bone to move or take off."
  }
}
