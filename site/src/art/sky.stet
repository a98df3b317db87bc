// The sky and the far hills. `dawn` runs from 0 at the start of the night to 1 at sunrise.
import browser
import ../bounds { Bounds }
import ../vector { Vector }
import ./pen { Pen, disc, draw_at, fill, halo, noise, polygon, repeats, stroke }

// A color between two that are written as 0xRRGGBB. Most of the change comes just before sunrise.
pub fn at_dawn(dawn: F64, night: Int, morning: Int) -> Text {
  share = dawn.powi(3)
  channels = [65536, 256, 1].map(unit => {
    (F64(night / unit % 256) * (1.0 - share) + F64(morning / unit % 256) * share).to_fixed(0)
  })

  "rgb({channels.join(" ")})"
}

// The moon starts this share of the way down the sky, and sinks.
const moon_start = 0.46
const moon_radius = 26.0

// Where the sky has to start, for the moon's upper edge to start at `ceiling`. The sky runs from
// its top down to the turf, at 0, so the moon's center starts at `top * (1 - moon_start)`.
pub fn sky_top_for_moon_under(ceiling: F64) -> F64 { (ceiling + moon_radius) / (1.0 - moon_start) }

// The glow, the stars and the moon are spread from `top` down to the turf, with plain dark above.
pub fn draw_sky(pen: Pen, visible: Bounds, top: F64, dawn: F64) {
  sky = pen.create_linear_gradient(0, top, 0, -40)
  sky.add_color_stop(0, at_dawn(dawn, 0x100d26, 0x56629f))
  sky.add_color_stop(0.55, at_dawn(dawn, 0x27224e, 0xd9849a))
  sky.add_color_stop(1, at_dawn(dawn, 0x4a4580, 0xffcf8a))
  pen.fill_style = sky
  pen.fill_rect(visible.left, visible.top, visible.size().x, visible.size().y)

  size = Vector(visible.size().x, -top)
  draw_at(pen, Vector(visible.left, top), () => draw_heavens(pen, size, dawn))
  draw_hills(pen, visible, 0.2, 78.0, at_dawn(dawn, 0x2e2a58, 0xb9748a))
  draw_hills(pen, visible, 0.45, 30.0, at_dawn(dawn, 0x201c40, 0x744a6c))
}

fn draw_heavens(pen: Pen, size: Vector, dawn: F64) {
  for star in 0..90 {
    twinkle = 0.6 + 0.4 * (dawn * 90.0 + F64(star)).sin()
    place = Vector(size.x * noise(star, 1), size.y * noise(star, 2))
    disc(pen, place, 0.4 + 0.7 * noise(star, 3), "rgb(235 230 255 / {twinkle * (1.0 - dawn)})")
  }

  moon = Vector(size.x * (0.17 - 0.08 * dawn), size.y * (moon_start + 0.32 * dawn))
  halo(pen, moon, 130.0, "200 200 255", 0.35 * (1.0 - dawn))
  disc(pen, moon, moon_radius, at_dawn(dawn, 0xd5d2ea, 0xf0c4b8))
  for (x, y, radius) in [(-8.0, -7.0, 6.0), (9.0, 5.0, 4.5), (-3.0, 13.0, 3.0)] {
    disc(pen, moon + Vector(x, y), radius, at_dawn(dawn, 0xbcb8da, 0xe8b2ae))
  }

  sun = Vector(size.x * 0.82, size.y + 60.0 - 175.0 * dawn.powi(4))
  halo(pen, sun, 380.0, "255 214 140", 0.9 * dawn.powi(4))
  disc(pen, sun, 36.0, "#fff3c9")
}

// A range of hills that passes at `nearness` of the camera's speed, with smaller things on it the
// farther off it is.
fn draw_hills(pen: Pen, visible: Bounds, nearness: F64, height: F64, color: Str) {
  shift = visible.middle().x * (1.0 - nearness)
  (left, right) = (visible.left - shift, visible.right - shift)
  draw_at(pen, Vector(shift, 0.0), () => {
    ridge = repeats(left, right, 20.0).map(index => hilltop(F64(index) * 20.0, height))
    polygon(pen, ridge + [Vector(right, 5.0), Vector(left, 5.0)], color)
    salt = height.to_int_clamped()
    for index in repeats(left, right, 70.0) {
      draw_at(pen, hilltop(70.0 * (F64(index) + 0.6 * noise(index, salt)), height), () => {
        pen.scale(nearness * 2.0, nearness * 2.0)
        pen.rotate(0.3 * noise(index, salt + 1) - 0.15)
        draw_silhouette(pen, index + salt, color)
      })
    }
  })
}

fn hilltop(x: F64, height: F64) -> Vector {
  Vector(x, -height - 14.0 * (x / 130.0 + height).sin() - 6.0 * (x / 47.0).sin())
}

fn draw_silhouette(pen: Pen, index: Int, color: Str) {
  match index.floor_mod(7) {
    0 => draw_tree(pen, color)
    2 | 5 => fill(pen, "M-3 8 V-22 h-9 v-6 h9 v-10 h6 v10 h9 v6 h-9 V8 Z", color)
    3 => fill(pen, "M-10 8 V-8 h4 l2 -36 l4 -6 l4 6 l2 36 h4 V8 Z", color)
    else => fill(pen, "M-9 8 V-14 a9 9 0 0 1 18 0 V8 Z", color)
  }
}

fn draw_tree(pen: Pen, color: Str) {
  pen.line_cap = :round
  fill(pen, "M-16 8 Q-4 -20 -8 -66 L3 -70 Q4 -20 16 8 Z", color)
  stroke(pen, "M-4 -60 Q-30 -76 -36 -108 M-1 -66 Q8 -100 -2 -128 M0 -48 Q34 -60 44 -96", color, 6.0)
  stroke(
    pen,
    "M-36 -108 l-14 -16 M-36 -108 l8 -22 M-24 -80 q-22 0 -36 -14 M-2 -128 l-9 -20",
    color,
    2.5,
  )
  stroke(
    pen,
    "M3 -106 q16 -12 18 -34 M44 -96 l-3 -24 M44 -96 l18 -14 M28 -66 q22 2 36 -10",
    color,
    2.5,
  )
}
