// Which part of the world is on the screen.
import ./pose { Bounds }
import ./vector { Vector }

// `span` is how many centimeters have to fit across and down, whatever the screen's shape.
pub data Camera { focus: Vector, span: Vector }

pub fn Camera.follow(edit self, wanted: Camera, seconds: F64) {
  @focus += (wanted.focus - @focus) * min(1.0, 4.0 * seconds)
  @span += (wanted.span - @span) * min(1.0, 1.2 * seconds)
}

// Pixels to a centimeter.
pub fn Camera.zoom(self, screen: Vector) -> F64 { min(screen.x / @span.x, screen.y / @span.y) }

pub fn Camera.visible(self, screen: Vector) -> Bounds {
  half = screen / (2.0 * @zoom(screen))
  Bounds {
    left: @focus.x - half.x,
    top: @focus.y - half.y,
    right: @focus.x + half.x,
    bottom: @focus.y + half.y,
  }
}

test "the whole span fits a wide screen and a tall one" {
  camera = Camera { focus: Vector(1000.0, 0.0), span: Vector(400.0, 200.0) }
  expect camera.visible(Vector(1600.0, 400.0))
    == Bounds { left: 600.0, top: -100.0, right: 1400.0, bottom: 100.0 }
  expect camera.visible(Vector(200.0, 400.0))
    == Bounds { left: 800.0, top: -400.0, right: 1200.0, bottom: 400.0 }
}
