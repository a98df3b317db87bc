// The state of play, and all that can change it.
import ./art/night_scene { night_camera }
import ./art/stairs_scene { stairs_camera }
import ./camera { Camera }
import ./descent { Descent }
import ./night { Night }
import ./skeleton { Skeleton }

pub type Scene = stairs(Descent) | graveyard(Night)

pub var scene = Scene.stairs(Descent(Random.below(1_000_000_000)))
pub var camera = wanted_camera(@scene)

fn wanted_camera(shown: Scene) -> Camera {
  match shown {
    :stairs(descent) => stairs_camera(descent)
    :graveyard(night) => night_camera(night)
  }
}

fn cut_to(take next: Scene) {
  @camera = wanted_camera(next)
  @scene = next
}

pub fn press() {
  if edit @scene is :stairs(descent) { _ = descent.press() }
}

pub fn let_loose(skeleton: Skeleton) { cut_to(:graveyard(Night(skeleton))) }

pub fn advance(seconds: F64) {
  match edit @scene {
    :stairs(descent) => descent.advance(seconds)
    :graveyard(night) => night.advance(seconds)
  }

  @camera.follow(wanted_camera(@scene), seconds)
  if @scene is :stairs(descent) and descent.steps_left() == 0 { let_loose(descent.skeleton) }
}
