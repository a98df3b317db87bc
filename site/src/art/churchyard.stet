// The turf, the gravestones, and the buildings at the two ends of the way home.
import browser
import ../bounds { Bounds }
import ../graveyard { Gravestone, gravestones, home }
import ../vector { Vector }
import ./pen { Pen, disc, draw_at, fill, halo, noise, outline_color, repeats, set_font, stroke }
import ./sky { at_dawn }

pub fn draw_churchyard(pen: Pen, visible: Bounds, dawn: F64) {
  draw_crypt_door(pen, dawn)
  draw_at(pen, Vector(home, 0.0), () => draw_home(pen, dawn))
  for stone in gravestones {
    draw_at(pen, stone.head(), () => draw_gravestone(pen, stone, dawn))
  }

  draw_turf(pen, visible, dawn)
}

// The outline that the creature collides with, about the stone's head and before it leans.
pub fn outline_of(stone: Gravestone) -> Text {
  (radius, foot) = (stone.radius, stone.shaft + stone.radius)
  "M{-radius} {foot} V0 A{radius} {radius} 0 0 1 {radius} 0 V{foot} Z"
}

fn draw_gravestone(pen: Pen, stone: Gravestone, dawn: F64) {
  pen.rotate(stone.lean)
  fill(pen, outline_of(stone), at_dawn(dawn, 0x7f7ba3, 0xc2a3ab))
  stroke(pen, outline_of(stone), outline_color, 1.5)
  pen.scale(0.82, 0.82)
  stroke(pen, outline_of(stone), "#57527c", 1.5)

  // A short stone has its words cut higher and closer, between the turf and its own border.
  name_y = min(2.0, stone.shaft - 10.0)
  pen.fill_style = "#332e52"
  set_font(pen, "9px")
  pen.fill_text("R.I.P.", 0, max(name_y - 13.0, -16.5))
  set_font(pen, "bold 14px")
  pen.fill_text(stone.name.upper_ascii(), 0, name_y, stone.radius * 1.7)
  stroke(pen, "M-14 18 h28 M-10 25 h20", "#57527c", 1.5)
}

// No tuft grows within this many centimeters of a stone's head, where it could hide the name.
const bare_around_names = 21.0

fn draw_turf(pen: Pen, visible: Bounds, dawn: F64) {
  grass = at_dawn(dawn, 0x2f5a58, 0x62794e)
  pen.fill_style = at_dawn(dawn, 0x141020, 0x2b1c28)
  pen.fill_rect(visible.left, 0, visible.size().x, visible.bottom)
  pen.fill_style = grass
  pen.fill_rect(visible.left, 0, visible.size().x, 6)
  for index in repeats(visible.left, visible.right, 30.0) {
    root = Vector(30.0 * (F64(index) + noise(index, 4)), 0.0)
    draw_at(pen, root, () => {
      if gravestones.all(it => it.head().distance_to(root) > bare_around_names) {
        fill(pen, "M-5 1 l-2 -7 l5 5 l2 -8 l2 8 l5 -4 l-2 6 l6 4 q-11 9 -22 0 Z", grass)
      }

      pebble = Vector(0.0, 20.0 + 110.0 * noise(index, 5))
      disc(pen, pebble, 1.0 + 2.5 * noise(index, 6), "rgb(160 140 200 / 0.09)")
    })
  }
}

const doorway = "M-36 0 V-80 A36 36 0 0 1 36 -80 V0 Z"

fn draw_tomb(pen: Pen, inscription: Str, dawn: F64) {
  trim = at_dawn(dawn, 0x544c7c, 0x9c7c90)
  fill(pen, "M-78 0 V-140 H78 V0 Z", at_dawn(dawn, 0x39325c, 0x78586f))
  fill(
    pen,
    "M-92 -132 v-20 L0 -192 L92 -152 v20 Z M-74 0 V-132 h16 V0 Z M58 0 V-132 h16 V0 Z",
    trim,
  )
  stroke(pen, "M-92 -152 H92 M-78 -132 H78 M-66 -6 V-126 M66 -6 V-126", "#2a2446", 1.5)
  stroke(pen, doorway, trim, 10.0)
  set_font(pen, "bold 12px")
  pen.fill_style = "#d9d2ee"
  pen.fill_text(inscription, 0, -141)
}

fn draw_crypt_door(pen: Pen, dawn: F64) {
  draw_tomb(pen, "THE CRYPT", dawn)
  fill(pen, doorway, "#0d0a16")
  fill(pen, "M-36 0 V-60 h14 v15 h14 v15 h14 v15 h14 v15 Z", "#221c38")
}

fn draw_home(pen: Pen, dawn: F64) {
  fill(pen, "M44 -160 v-40 h-3 v-7 h24 v7 h-3 v40 Z", at_dawn(dawn, 0x6a6190, 0x78586f))
  for puff in 0..5 {
    age = (dawn * 9.0 + F64(puff) / 5.0).floor_mod(1.0)
    place = Vector(53.0 + 34.0 * age * age, -212.0 - 60.0 * age)
    disc(pen, place, 4.0 + 10.0 * age, "rgb(200 195 230 / {0.3 * (1.0 - age)})")
  }

  draw_tomb(pen, "TOMB SWEET TOMB", dawn)
  fill(pen, doorway, "#e89a4a")
  halo(pen, Vector(0.0, -55.0), 190.0, "255 200 110", 0.6)
  fill(pen, "M36 0 V-100 l24 -8 V0 Z", "#7a3440")
  disc(pen, Vector(54.0, -52.0), 2.2, "#ffd98a")
}
