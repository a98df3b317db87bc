// The state of play, and all that can change it.
import ./art/stairs_scene { stairs_camera }
import ./descent { Descent }

pub var descent = Descent(Random.below(1_000_000_000))
pub var camera = stairs_camera(Descent(0))

pub fn press() { _ = @descent.press() }

pub fn advance(seconds: F64) {
  if @descent.steps_left() > 0 { @descent.advance(seconds) }
  @camera.follow(stairs_camera(@descent), seconds)
}
