// The crawl across the graveyard.
import browser
import ../camera { Camera }
import ../ghost { Ghost }
import ../graveyard
import ../night { Night, night_seconds }
import ../pose { Bounds }
import ../vector { Vector }
import ./churchyard { draw_churchyard }
import ./figure { draw_alive, draw_ghost }
import ./pen { Pen, draw_world, halo }
import ./sky { draw_sky }

pub fn night_camera(night: Night) -> Camera {
  bones = F64(night.skeleton.attachments.size)
  Camera {
    focus: Vector(night.creature.center.x + 50.0, 0.0),
    span: Vector(340.0 + 14.0 * bones, 380.0 + 12.0 * bones),
  }
}

// The creature behind the title reaches nearly this many centimeters above the turf.
pub const headroom = 280.0

// In a window that leaves it fewer pixels than this, the creature goes behind the words.
const least_room = 30.0

// What's on the screen, in centimeters. The turf is three quarters of the way down, whatever the
// screen's shape. But it rises, and the scene shrinks, if that keeps the crawl within `room`.
fn frame(screen: Vector, room: Bounds, camera: Camera) -> Bounds {
  turf = min(0.75 * screen.y, room.bottom)
  zoom = min(camera.zoom(screen), max(turf - room.top, least_room) / headroom)
  half_width = screen.x / (2.0 * zoom)
  Bounds {
    left: camera.focus.x - half_width,
    top: -turf / zoom,
    right: camera.focus.x + half_width,
    bottom: (screen.y - turf) / zoom,
  }
}

// The words over the scene are pale, so all that's pale in it is kept between the top and the
// bottom of `room`, which is in pixels.
pub fn draw_night(
  pen: Pen,
  screen: Vector,
  room: Bounds,
  camera: Camera,
  night: Night,
  ghost: Ghost?,
) {
  visible = frame(screen, room, camera)
  ceiling = visible.top + visible.size().y * room.top / screen.y
  dawn = night.creature.seconds() / F64(night_seconds)
  draw_world(pen, screen, visible, () => {
    draw_sky(pen, visible, ceiling, dawn)
    draw_churchyard(pen, visible, dawn)
    if ghost is some(it) {
      halo(pen, it.night.creature.center, 130.0, "170 205 255", 0.16)
      draw_ghost(pen, it.night.creature.pose())
    }

    halo(pen, night.creature.center, 170.0, "150 255 205", 0.13 * (1.0 - dawn))
    draw_alive(pen, night.creature.pose(), Vector(graveyard.home + 200.0, -60.0))
  })
}
