// Small helpers that all of the drawings share.
import browser
import math { tau }
import ../bounds { Bounds }
import ../vector { Vector }

pub type Pen = CanvasRenderingContext2D

// The dark line round the bones, the stones, the furniture and the tags.
pub const outline_color = "#171226"

const typeface =
  `"Iowan Old Style", "Palatino Linotype", Palatino, Georgia, "Liberation Serif", serif`

// `style` is the start of a CSS font, such as "italic 20px".
pub fn set_font(pen: Pen, style: Str, align: CanvasTextAlign = :center) {
  pen.font = "{style} {typeface}"
  pen.text_align = align
  pen.text_baseline = :middle
}

pub fn disc(pen: Pen, center: Vector, radius: F64, color: Str) {
  pen.fill_style = color
  pen.begin_path()
  pen.arc(center.x, center.y, radius, 0, tau)
  pen.fill()
}

// Draws `share` of a circle, clockwise from the top.
pub fn ring(pen: Pen, center: Vector, radius: F64, color: Str, width: F64, share: F64 = 1.0) {
  pen.stroke_style = color
  pen.line_width = width
  pen.begin_path()
  pen.arc(center.x, center.y, radius, -tau / 4.0, tau * (share - 0.25))
  pen.stroke()
}

// A soft light. `rgb` is three numbers, such as "255 200 120".
pub fn halo(pen: Pen, center: Vector, radius: F64, rgb: Str, opacity: F64) {
  light = pen.create_radial_gradient(center.x, center.y, 0, center.x, center.y, radius)
  light.add_color_stop(0, "rgb({rgb} / {opacity})")
  light.add_color_stop(0.4, "rgb({rgb} / {opacity * 0.35})")
  light.add_color_stop(1, "rgb({rgb} / 0)")
  pen.fill_style = light
  pen.fill_rect(center.x - radius, center.y - radius, 2.0 * radius, 2.0 * radius)
}

pub fn line(pen: Pen, points: [Vector], color: Str, width: F64) {
  pen.stroke_style = color
  pen.line_width = width
  pen.begin_path()
  for point in points { pen.line_to(point.x, point.y) }
  pen.stroke()
}

pub fn polygon(pen: Pen, points: [Vector], color: Str) {
  pen.fill_style = color
  pen.begin_path()
  for point in points { pen.line_to(point.x, point.y) }
  pen.fill()
}

// These two take SVG path data.
pub fn fill(pen: Pen, path: Str, color: Str) {
  pen.fill_style = color
  pen.fill(Path2D(path))
}

pub fn stroke(pen: Pen, path: Str, color: Str, width: F64) {
  pen.stroke_style = color
  pen.line_width = width
  pen.stroke(Path2D(path))
}

// Draws with the origin moved, and then puts the pen back as it was.
pub fn draw_at(pen: Pen, origin: Vector, draw: fn()) {
  pen.save()
  pen.translate(origin.x, origin.y)
  draw()
  pen.restore()
}

// A number from 0 to 1 that looks random, and is the same in every frame.
pub fn noise(index: Int, salt: Int) -> F64 {
  ((F64(index) * 12.9898 + F64(salt) * 78.233).sin() * 43758.5453).floor_mod(1.0)
}

// Draws in the world's centimeters, so that `visible` fills the screen.
pub fn draw_world(pen: Pen, screen: Vector, visible: Bounds, draw: fn()) {
  zoom = screen.x / visible.size().x
  draw_at(pen, Vector(visible.left, visible.top) * -zoom, () => {
    pen.scale(zoom, zoom)
    draw()
  })
}

// For scenery that repeats every `spacing`, these are the repeats that cover `from` to `to`.
pub fn repeats(from: F64, to: F64, spacing: F64) -> List<Int> {
  first = (from / spacing).floor().to_int_clamped() - 1
  List.filled_by(((to - from) / spacing).to_int_clamped(0, 1000) + 4, index => first + index)
}
