// The table's cloth, where the mouse, a finger or a pen presses a bone or a glowing joint.
import browser
import extra/gestures
import ./bonesetter
import ./game
import ./resetting { Resetting }
import ./spread { Target }
import ./table_layout { lay_out }
import ./vector { Vector }

fn target_of(event: PointerEvent, resetting: Resetting) -> Target? {
  if event.button != 0 or game.is_fading_in { return none }
  spread = try lay_out(resetting.skeleton)
  pixel = Vector(event.client_x, event.client_y)
  spread.target_at(pixel, resetting.glowing_joints(), game.scene_age)
}

fn press(target: Target?) {
  match target else return {
    :bone(bone) => bonesetter.pick(bone)
    :joint(joint) => bonesetter.move_to(joint)
  }
}

// The mouse presses at once. A finger or a pen may be starting to zoom or scroll, so it presses
// only when it lifts from a tap.
pub view Cloth(resetting: Resetting) {
  var fingers = gestures.Pointers.new()

  // The bones keep moving, so this is what was under the finger when it came down.
  var touched: Target? = none

  // The other finger of a pinch needn't be on the cloth.
  task hear_other_fingers {
    window.on_pointerdown(event => if not event.is_primary { @touched = none })
  }

  <div
    class="cloth"
    on.pointerdown={
      if event.touch or event.pen {
        @fingers.press(event)
        @touched = target_of(event, resetting)
      } else {
        press(target_of(event, resetting))
      }
    }
    on.pointermove={_ = @fingers.move(event)}
    on.pointerup={if @fingers.lift(event) { press(@touched) }}
    on.pointercancel={@fingers.cancel(event)}
  ></div>
}
