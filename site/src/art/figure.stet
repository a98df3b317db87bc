// Draws bones and whole skeletons, and the tags that name their parts.
import browser
import ../pose { Placement, Pose }
import ../vector { Vector }
import ./bone_shapes { Shape, shape_of }
import ./pen { Pen, disc, draw_at, fill, outline_color, set_font, stroke }

pub table Finish | light: Str | shade: Str | ink: Str      | outline: F64 {
  lit            | "#f7efd9"  | "#cdbd9c"  | outline_color | 2.6
  dim            | "#a9a1b4"  | "#847c98"  | outline_color | 2.6
  chosen         | "#f4fff6"  | "#a5e8c6"  | "#1d9c6c"     | 3.4
  ghostly        | "#e2eeff"  | "#9db8ee"  | "#1f2350"     | 2.0
  engraved       | "#faf3df"  | "#d9c8a2"  | "#33261a"     | 1.5
  sketched       | "#faf3df"  | "#d9c8a2"  | "#33261a"     | 4.0
}

pub const glow_color = "#8dffc8"

const rod_width = 3.2

pub fn draw_bone(pen: Pen, placement: Placement, finish: Finish) {
  shape = shape_of(placement.bone.kind)
  draw_at(pen, placement.origin, () => {
    pen.rotate(placement.angle)
    pen.scale(placement.stretch, 1)
    pen.line_cap = :round
    pen.line_join = :round
    stroke(pen, shape.rods, finish.ink, rod_width + finish.outline)
    stroke(pen, shape.solid, finish.ink, finish.outline)
    stroke(pen, shape.rods, finish.light, rod_width)
    fill_shaded(pen, shape, finish)
    fill(pen, shape.hollows, finish.ink)
    stroke(pen, shape.seams, finish.ink, finish.outline / 3.0)
  })
}

// The lit side is the same shape moved up a little, which leaves a rim of shade.
fn fill_shaded(pen: Pen, shape: Shape, finish: Finish) {
  pen.save()
  pen.clip(Path2D(shape.solid))
  fill(pen, shape.solid, finish.shade)
  pen.translate(1.0, -2.2)
  fill(pen, shape.solid, finish.light)
  pen.restore()
}

// The skull goes on top, so that its face is never hidden.
pub fn draw_skeleton(pen: Pen, pose: Pose, finish: Finish) {
  for placement in reverse pose.placements { draw_bone(pen, placement, finish) }
}

pub fn draw_ghost(pen: Pen, pose: Pose) {
  pen.save()
  pen.global_alpha = 0.36
  draw_skeleton(pen, pose, :ghostly)
  pen.restore()
}

// A living skeleton has a light in each socket, and both look at `target`.
pub fn draw_alive(pen: Pen, pose: Pose, target: Vector) {
  draw_skeleton(pen, pose, :lit)
  draw_eyes(pen, pose.of(:skull), target)
}

pub fn draw_eyes(pen: Pen, skull: Placement, target: Vector) {
  gaze = target - skull.origin
  glance = gaze * (2.4 / max(gaze.length(), 1.0))
  disc(pen, skull.point(Vector(2.0, -1.0)) + glance, 2.5, glow_color)
  disc(pen, skull.point(Vector(16.5, -1.0)) + glance * 0.7, 2.0, glow_color)
}

pub fn draw_tag(pen: Pen, words: Str, center: Vector) {
  set_font(pen, "italic 17px")
  pen.line_join = :round
  pen.line_width = 4
  pen.stroke_style = outline_color
  pen.stroke_text(words, center.x, center.y)
  pen.fill_style = glow_color
  pen.fill_text(words, center.x, center.y)
}
