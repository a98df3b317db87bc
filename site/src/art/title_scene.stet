// The mascot's crawl behind the title. The words over it are pale, so all that's pale in the scene
// is kept between the top and the bottom of `room`, which is in pixels.
import browser
import ../bounds { Bounds }
import ../camera { Camera }
import ../mascot
import ../night { Night }
import ../vector { Vector }
import ./night_scene { draw_crawl }
import ./pen { Pen, draw_world }
import ./sky { draw_sky, sky_top_for_moon_under }

// In a window that leaves it fewer pixels than this, the mascot goes behind the words.
const least_height = 30.0

// The turf rises, and the scene shrinks, if that's what it takes to keep the mascot in `room`.
fn fit_to_room(camera: Camera, screen: Vector, room: Bounds) -> Camera {
  level = min(camera.level, room.bottom / screen.y)
  height = max(level * screen.y - room.top, least_height)
  span = Vector(camera.span.x, max(camera.span.y, mascot.headroom * screen.y / height))
  Camera { ..camera, span, level }
}

pub fn draw_title(pen: Pen, screen: Vector, room: Bounds, camera: Camera, night: Night) {
  fitted = fit_to_room(camera, screen, room)
  visible = fitted.visible(screen)
  ceiling = visible.top + room.top / fitted.zoom(screen)
  draw_world(pen, screen, visible, () => {
    draw_sky(pen, visible, max(visible.top, sky_top_for_moon_under(ceiling)), night.share_gone())
    draw_crawl(pen, visible, night, none)
  })
}
