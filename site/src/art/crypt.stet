// The scenery of the stairs.
import browser
import ../bounds { Bounds }
import ../staircase { rise, slope_at, tread }
import ../vector { Vector }
import ./pen { Pen, draw_at, fill, halo, noise, polygon, repeats, set_font, stroke }

const block = Vector(76.0, 38.0)
const niche_spacing = 440.0

const signs: List<Text> = [
  "MIND THE STEP",
  "NO RUNNING",
  "QUIET, PLEASE",
  "KEEP YOUR HEAD",
  "NO SPARE PARTS",
  "REST IN PIECES",
  "LOST PROPERTY",
  "NEARLY THERE",
  "WAY OUT",
  "COME AGAIN",
]

pub fn draw_crypt(pen: Pen, visible: Bounds, seconds: F64) {
  draw_wall(pen, visible)
  for index in repeats(visible.left, visible.right, niche_spacing) {
    x = F64(index) * niche_spacing
    draw_at(pen, Vector(x, slope_at(x) - 150.0), () => {
      if index % 2 == 0 {
        draw_niche(pen, seconds + F64(index))
      } else {
        draw_sign(pen, signs[(index / 2).floor_mod(signs.size)])
      }
    })
  }

  draw_steps(pen, visible)
}

pub fn draw_wall(pen: Pen, visible: Bounds) {
  pen.fill_style = "#1a152c"
  pen.fill_rect(visible.left, visible.top, visible.size().x, visible.size().y)
  for row in repeats(visible.top, visible.bottom, block.y) {
    for column in repeats(visible.left, visible.right, block.x) {
      x = (F64(column) + F64(row.floor_mod(2)) / 2.0) * block.x
      pen.fill_style = "hsl(254 28% {(15.5 + 4.0 * noise(column, row)).round()}%)"
      pen.fill_rect(x, F64(row) * block.y, block.x - 2.5, block.y - 2.5)
    }
  }
}

fn draw_niche(pen: Pen, seconds: F64) {
  arch = "M-30 0 V-56 Q-30 -84 0 -98 Q30 -84 30 -56 V0 Z"
  stroke(pen, arch, "#3d3458", 12.0)
  fill(pen, arch, "#150f20")
  fill(pen, "M-42 0 h84 v8 h-84 Z", "#51456e")
  draw_candle(pen, seconds)
}

pub fn draw_candle(pen: Pen, seconds: F64) {
  flicker = (seconds * 11.0).sin() * (seconds * 4.3).sin()
  halo(pen, Vector(0.0, -38.0), 190.0, "255 160 70", 0.34 + 0.03 * flicker)
  fill(pen, "M-10 0 q5 -2 5 -7 V-28 q5 2 10 -1 V-7 q0 5 7 7 Z", "#c9a878")
  fill(pen, "M0 -30 C-7 -33 -3 -40 {flicker * 2.0} -48 C3 -40 7 -33 0 -30 Z", "#ffd98a")
}

fn draw_sign(pen: Pen, words: Str) {
  pen.rotate(0.04)
  stroke(pen, "M-40 -66 L0 -88 L40 -66", "#51456e", 1.5)
  fill(pen, "M-60 -66 h120 v28 h-120 Z", "#3d3458")
  set_font(pen, "bold 11px")
  pen.fill_style = "#9186b3"
  pen.fill_text(words, 0, -51, 108)
}

fn draw_steps(pen: Pen, visible: Bounds) {
  steps = repeats(visible.left, visible.right, tread)
  corners = steps.map(step => Vector(tread, rise) * F64(step))
  edge = corners.flat_map(corner => [corner, corner + Vector(tread, 0.0)])
  depth = max(visible.bottom, edge[edge.size - 1].y)
  polygon(pen, edge + [Vector(visible.right, depth), Vector(edge[0].x, depth)], "#141020")

  for index, corner in corners {
    draw_at(pen, corner, () => {
      for course in 0..5 {
        lightness = 31.0 - 5.0 * F64(course) + 3.0 * noise(steps[index], course)
        pen.fill_style = "hsl(254 22% {lightness.round()}%)"
        pen.fill_rect(1, F64(course) * rise, tread - 2.0, rise - 2.0)
      }

      fill(pen, "M0 0 H{tread} q4 2.5 0 5 H0 Z", "#7d71a0")
      if noise(steps[index], 9) < 0.25 { stroke(pen, "M24 0 l4 7 l-5 5 l3 8", "#141020", 1.2) }
    })
  }
}
