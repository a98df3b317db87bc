// An upright box, in the world's centimeters or in the screen's pixels.
import ./vector { Vector }

pub data Bounds { left: F64, top: F64, right: F64, bottom: F64 }

pub fn Bounds.middle(self) -> Vector { Vector(@left + @right, @top + @bottom) / 2.0 }
pub fn Bounds.size(self) -> Vector { Vector(@right - @left, @bottom - @top) }

pub fn Bounds.take_in(edit self, center: Vector, radius: F64) {
  @left = min(@left, center.x - radius)
  @top = min(@top, center.y - radius)
  @right = max(@right, center.x + radius)
  @bottom = max(@bottom, center.y + radius)
}
