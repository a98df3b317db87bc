// Which part of the world is on the screen.
import ./bounds { Bounds }
import ./vector { Vector }

// `span` is how many centimeters have to fit across and down, whatever the screen's shape. The
// focus is halfway across the screen, and `level` is its share of the way down.
pub data Camera { focus: Vector, span: Vector, level: F64 = 0.5 }

pub fn Camera.follow(edit self, wanted: Camera, seconds: F64) {
  @focus += (wanted.focus - @focus) * min(1.0, 4.0 * seconds)
  @span += (wanted.span - @span) * min(1.0, 1.2 * seconds)
}

// Pixels to a centimeter.
pub fn Camera.zoom(self, screen: Vector) -> F64 { min(screen.x / @span.x, screen.y / @span.y) }

pub fn Camera.visible(self, screen: Vector) -> Bounds {
  focus_pixel = Vector(screen.x / 2.0, screen.y * @level)
  (before, after) = (focus_pixel / @zoom(screen), (screen - focus_pixel) / @zoom(screen))
  Bounds {
    left: @focus.x - before.x,
    top: @focus.y - before.y,
    right: @focus.x + after.x,
    bottom: @focus.y + after.y,
  }
}

test "the whole span fits a wide screen and a tall one" {
  camera = Camera { focus: Vector(1000.0, 0.0), span: Vector(400.0, 200.0) }
  expect camera.visible(Vector(1600.0, 400.0))
    == Bounds { left: 600.0, top: -100.0, right: 1400.0, bottom: 100.0 }
  expect camera.visible(Vector(200.0, 400.0))
    == Bounds { left: 800.0, top: -400.0, right: 1200.0, bottom: 400.0 }
}

test "a low focus has more of the screen above it" {
  camera = Camera { focus: Vector(1000.0, 0.0), span: Vector(400.0, 200.0), level: 0.75 }
  expect camera.visible(Vector(1600.0, 400.0))
    == Bounds { left: 600.0, top: -150.0, right: 1400.0, bottom: 50.0 }
}
