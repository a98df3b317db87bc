// The crawl across the graveyard.
import browser
import ../bounds { Bounds }
import ../camera { Camera }
import ../ghost { Ghost }
import ../graveyard
import ../night { Night }
import ../outing { Outing }
import ../vector { Vector }
import ./churchyard { draw_churchyard }
import ./figure { draw_alive, draw_ghost }
import ./pen { Pen, draw_world, halo }
import ./sky { draw_sky }

// The turf is three quarters of the way down, whatever the screen's shape.
pub fn night_camera(night: Night) -> Camera {
  bones = F64(night.skeleton.attachments.size)
  Camera {
    focus: Vector(night.creature.center.x + 50.0, 0.0),
    span: Vector(340.0 + 14.0 * bones, 380.0 + 12.0 * bones),
    level: 0.75,
  }
}

pub fn draw_night(pen: Pen, screen: Vector, camera: Camera, outing: Outing) {
  visible = camera.visible(screen)
  draw_world(pen, screen, visible, () => {
    draw_sky(pen, visible, visible.top, outing.night.share_gone())
    draw_crawl(pen, visible, outing.night, outing.ghost)
  })
}

// All that's in front of the sky.
pub fn draw_crawl(pen: Pen, visible: Bounds, night: Night, ghost: Ghost?) {
  dawn = night.share_gone()
  draw_churchyard(pen, visible, dawn)
  if ghost is some(it) {
    halo(pen, it.night.creature.center, 130.0, "170 205 255", 0.16)
    draw_ghost(pen, it.night.creature.pose())
  }

  halo(pen, night.creature.center, 170.0, "150 255 205", 0.13 * (1.0 - dawn))
  draw_alive(pen, night.creature.pose(), Vector(graveyard.home + 200.0, -60.0))
}
