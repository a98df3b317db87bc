import test_tabs { css }
import ../night { Night }
import ../page_helpers { cut, open }
import ../skeleton { Skeleton }
import ./night_scene { night_camera }

with test_tabs

// Grass that hides part of a letter touches the rest of it. Only the name is bold enough to have
// much ink of its full color.
test "the name on every stone stands clear of the turf and the grass" {
  set_time_limit(120s)

  // This window takes in the whole graveyard at a pixel to a centimeter, with the turf at 285.
  tab = open("/?skeleton=skull")
  tab.resize(5200, 380, pixel_ratio: 2.0)
  cut(tab, "Watch it go")
  left = night_camera(Night(Skeleton())).visible(Vector(5200.0, 380.0)).left

  for stone in gravestones {
    var ink = List<Vector>(), grass = List<Vector>()
    for across in -16..=16 {
      for down in -12..=8 {
        place = stone.head() + Vector(F64(across), F64(down)).along(Vector.toward(stone.lean))
        color = tab.color_at(css("#stage"), place.x - left, 285.0 + place.y)
        if (color.r, color.g, color.b) == (0x33, 0x2e, 0x52) { ink.push(place) }
        if color.g > color.r + 0x20 { grass.push(place) }
      }
    }

    hidden = ink.count(it => grass.any(blade => blade.distance_to(it) < 1.5))
    expect (stone.name, hidden) == (stone.name, 0)
    expect ink.size >= 3 * stone.name.size
  }
}
