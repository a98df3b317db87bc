// The bonesetter's table in the crypt, with a creature on its cloth. It's measured in pixels.
import browser
import ../bounds { Bounds }
import ../resetting { Resetting }
import ../spread { Spread }
import ../vector { Vector }
import ./crypt { draw_candle, draw_wall }
import ./figure { draw_bone, draw_eyes, draw_skeleton, draw_tag, glow_color }
import ./pen { Pen, disc, draw_at, draw_world, fill, halo, line, outline_color, ring, stroke }

const gold = "#b08d4f"

// On a smaller creature, the names of the joints would hide it.
const least_scale_for_tags = 0.9

pub fn draw_table(pen: Pen, screen: Vector, spread: Spread, resetting: Resetting, seconds: F64) {
  // The furniture is drawn larger on a larger screen.
  zoom = (min(screen.x, screen.y) / 480.0).clamp(0.7, 1.7)
  visible = Bounds { left: 0.0, top: 0.0, right: screen.x / zoom, bottom: screen.y / zoom }
  draw_world(pen, screen, visible, () => {
    draw_wall(pen, visible)
    draw_at(pen, Vector(spread.room.left, spread.room.top) / zoom, () => {
      size = spread.room.size() / zoom
      draw_furniture(pen, size, visible.bottom)
      draw_cloth(pen, size)
      draw_tools(pen, size, seconds)
    })
  })

  draw_patient(pen, spread, resetting, seconds)
}

fn box(x: F64, y: F64, width: F64, height: F64) -> Text {
  "M{x} {y} h{width} v{height} h{-width} Z "
}

// The top is a little larger than the cloth, and its legs go down out of sight.
fn draw_furniture(pen: Pen, size: Vector, drop: F64) {
  for x in [10.0, size.x - 10.0] {
    leg = "M{x - 11.0} {size.y} v40 q7 4 2 9 q-9 14 2 40 V{drop} h14 V{size.y + 89.0} q11 -26 2 -40 q-5 -5 2 -9 v-40 Z"
    fill(pen, leg, "#2c1e2a")
    stroke(pen, leg, outline_color, 1.5)
  }

  (top, edge) =
    (box(-11.0, -11.0, size.x + 22.0, size.y + 20.0), box(-11.0, size.y + 9.0, size.x + 22.0, 13.0))
  stroke(pen, top + edge, outline_color, 4.0)
  fill(pen, top, "#6b4a3a")
  fill(pen, edge, "#3f2a2c")
  stroke(pen, box(-6.0, -6.0, size.x + 12.0, size.y + 11.0), "#573a32", 1.0)
  stroke(pen, "M-11 {size.y + 9.0} h{size.x + 22.0}", "#94694a", 1.5)
}

// Velvet, with a gold border, and a fringe that hangs over the front edge.
fn draw_cloth(pen: Pen, size: Vector) {
  middle = size / 2.0
  velvet = pen.create_radial_gradient(middle.x, middle.y, 0, middle.x, middle.y, middle.length())
  velvet.add_color_stop(0, "#5a2440")
  velvet.add_color_stop(1, "#2c1329")
  pen.fill_style = velvet
  pen.fill_rect(0, 0, size.x, size.y + 9.0)
  fill(pen, box(0.0, size.y + 9.0, size.x, 9.0), "#241022")

  pen.save()
  pen.set_line_dash([1.2, 2.2])
  stroke(pen, "M0 {size.y + 22.0} h{size.x}", gold, 8.0)
  pen.restore()
  stroke(pen, "M0 {size.y + 18.0} h{size.x}", gold, 1.5)

  thread = "rgb(200 160 90 / 0.3)"
  stroke(
    pen,
    box(6.0, 6.0, size.x - 12.0, size.y - 8.0) + box(9.0, 9.0, size.x - 18.0, size.y - 14.0),
    thread,
    0.8,
  )

  // The bonesetter's protractor is stitched into it.
  radius = max(min(middle.x, middle.y) - 22.0, 8.0)
  for it in [radius, radius - 8.0, radius / 2.0] {
    ring(pen, middle, it, "rgb(200 160 90 / 0.14)", 0.8)
  }

  for mark in 0..72 {
    ray = Vector.toward(F64(mark * 5).to_radians())
    (from, to) =
      (middle + ray * radius, middle + ray * (radius - if mark % 6 == 0 { 16.0 } else { 8.0 }))
    line(pen, [from, to], "rgb(200 160 90 / 0.14)", 0.8)
  }
}

// These stand along the back edge, where they hide no bone.
fn draw_tools(pen: Pen, size: Vector, seconds: F64) {
  draw_at(pen, Vector(40.0, -4.0), () => {
    stroke(pen, "M2 -16 L11 -34", "#c9a878", 2.5)
    pot = "M-9 0 q-5 -9 0 -16 h-2 v-3 h22 v3 h-2 q5 7 0 16 Z"
    stroke(pen, pot, outline_color, 2.5)
    fill(pen, pot, "#7f7ba3")
    fill(pen, "M-9 -19 h14 v7 q-2 3 -4 0 v-3 q-3 -2 -5 1 q-3 1 -5 -2 Z", "#e8c98a")
  })

  draw_at(pen, Vector(size.x - 44.0, -4.0), () => {
    mallet = "M0 0 v-20 h13 v20 Z M0 -12 L-34 -4 l1 4 L0 -8 Z"
    stroke(pen, mallet, outline_color, 2.5)
    fill(pen, mallet, "#94694a")
    stroke(pen, "M0 -4 h13 M0 -16 h13", "#3f2a2c", 1.5)
  })

  for x in [12.0, size.x - 12.0] {
    draw_at(pen, Vector(x, -3.0), () => {
      pen.scale(0.8, 0.8)
      draw_candle(pen, seconds + x)
    })
  }
}

// The lit bones go on top, so that nothing hides what has been picked.
fn draw_patient(pen: Pen, spread: Spread, resetting: Resetting, seconds: F64) {
  (pose, lit) = (spread.pose(seconds), resetting.lit_bones())
  draw_at(pen, spread.origin, () => {
    pen.scale(spread.scale, spread.scale)
    draw_skeleton(pen, pose, if lit.is_empty() { :lit } else { :dim })
    skull = pose.of(:skull)
    draw_eyes(pen, skull, resetting.picked.map(it => pose.of(it.bone).middle()) else skull.origin)
    for bone in reverse lit { draw_bone(pen, pose.of(bone), :chosen) }
  })

  glows = resetting.glowing_joints().map(it => (it, spread.on_screen(pose.place_of(it))))
  if spread.scale >= least_scale_for_tags {
    for (joint, place) in glows {
      x = max(spread.room.left + 52.0, min(place.x, spread.room.right - 52.0))
      draw_tag(pen, joint.label, Vector(x, place.y + if joint == :mouth { 24.0 } else { -24.0 }))
    }
  }

  radius = spread.glow_radius()
  for (_, place) in glows {
    halo(pen, place, 3.2 * radius, "90 255 180", 0.6 + 0.15 * (seconds * 5.0).sin())
    disc(pen, place, 0.68 * radius, "#0f5c40")
    disc(pen, place, 0.55 * radius, glow_color)
    ring(pen, place, 0.92 * radius, glow_color, 0.16 * radius)
  }
}
