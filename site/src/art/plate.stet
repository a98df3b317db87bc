// The anatomical plate, as it might have been engraved for a Victorian journal.
import browser
import ../graveyard { gravestones, home }
import ../night { Night }
import ../portrait { Callout, Portrait }
import ../pose { Pose }
import ../report { Report }
import ../skeleton { Skeleton }
import ../vector { Vector }
import ./churchyard { outline_of }
import ./figure { draw_skeleton }
import ./lettering { Lettering }
import ./pen { Pen, disc, draw_at, fill, halo, line, noise, set_font, stroke }

const width = 900.0
const height = 1200.0
const middle = width / 2.0
const text_width = 780.0

const ink = "#33261a"
const faint_ink = "#7a6748"
const red_ink = "#9c2f24"

const figure_center = Vector(middle, 400.0)
const figure_size = Vector(450.0, 580.0)

pub fn draw_plate(pen: Pen, night: Night) {
  pen.reset()
  pen.scale(F64(pen.canvas.width) / width, F64(pen.canvas.height) / height)
  report = Report(night)
  draw_paper(pen)
  draw_figure(pen, night.skeleton)
  caption(pen, report.name.binomial(), "italic 58px", 748.0)
  caption(pen, report.name.common.upper_ascii(), "23px", 800.0, color: red_ink)
  caption(pen, "Fig. 1.  {report.build}", "italic 20px", 842.0)
  draw_stride(pen, night.notes.stride())
  caption(pen, "Fig. 2.  {report.habit}", "italic 20px", 1016.0)
  draw_at(pen, Vector(100.0, 1104.0), () => draw_journey(pen, night))
  caption(pen, "Fig. 3.  {report.outcome}", "italic 20px", 1134.0)
}

// Just the figure, to fill a small canvas.
pub fn draw_thumbnail(pen: Pen, skeleton: Skeleton) {
  size = Vector(F64(pen.canvas.width), F64(pen.canvas.height))
  portrait = Portrait(skeleton, size)
  draw_at(pen, size / 2.0, () => draw_portrait(pen, portrait))
}

fn caption(pen: Pen, words: Str, style: Str, y: F64, color: Str = ink) {
  set_font(pen, style)
  pen.fill_style = color
  Lettering.write(pen, words, Vector(middle, y), text_width)
}

fn draw_paper(pen: Pen) {
  paper = pen.create_radial_gradient(middle, 560, 300, middle, 600, 800)
  paper.add_color_stop(0, "#efe3c4")
  paper.add_color_stop(1, "#d9c396")
  pen.fill_style = paper
  pen.fill_rect(0, 0, width, height)
  for stain in 0..70 {
    place = Vector(width * noise(stain, 1), height * noise(stain, 2))
    halo(pen, place, 4.0 + 50.0 * noise(stain, 3).powi(4), "150 100 40", 0.16)
  }

  stroke(pen, "M26 26 H874 V1174 H26 Z", ink, 3.0)
  stroke(pen, "M34 34 H866 V1166 H34 Z M34 84 H866", ink, 1.0)
  pen.letter_spacing = "5px"
  caption(pen, "OSTEOGRAPHIA ERRONEA", "21px", 60.0)
  pen.letter_spacing = "0px"
}

fn draw_figure(pen: Pen, skeleton: Skeleton) {
  portrait = Portrait(skeleton, figure_size)
  draw_at(pen, figure_center, () => {
    draw_ruled_oval(pen)
    draw_portrait(pen, portrait)
    for callout in portrait.callouts { draw_callout(pen, callout, skeleton) }
  })
}

fn draw_portrait(pen: Pen, portrait: Portrait) {
  draw_engraved(pen, portrait.pose, portrait.pose.bounds().middle(), portrait.scale)
}

// An engraver's tint of fine lines, for the pale bones to stand out against.
fn draw_ruled_oval(pen: Pen) {
  for row in -60..=60 {
    y = F64(row) * 4.4
    reach = 215.0 * (1.0 - (y / 266.0).powi(2)).sqrt() + 10.0 * noise(row, 7)
    line(pen, [Vector(-reach, y), Vector(reach, y)], "rgb(80 60 30 / 0.3)", 1.0)
  }
}

// Draws a pose with its point `anchor` at the origin. A small one needs a bolder line.
fn draw_engraved(pen: Pen, pose: Pose, anchor: Vector, scale: F64) {
  draw_at(pen, anchor * -scale, () => {
    pen.scale(scale, scale)
    draw_skeleton(pen, pose, if scale < 0.9 { :sketched } else { :engraved })
  })
}

fn draw_callout(pen: Pen, callout: Callout, skeleton: Skeleton) {
  (kind, side, y) = (callout.bone.kind, callout.side, callout.y)
  line(pen, [Vector(side * 240.0, y), Vector(side * 226.0, y), callout.target], red_ink, 1.0)
  disc(pen, callout.target, 2.5, red_ink)

  joint = skeleton.attachments.first_where(it => it.bone == callout.bone)?.joint
  place = joint.map(it => "on the {it.label}") else "in charge"
  align: CanvasTextAlign = if side < 0.0 { :right } else { :left }
  pen.fill_style = ink
  set_font(pen, "italic 22px", align: align)
  Lettering.write(pen, "{kind.latin}, {kind.verb}", Vector(side * 247.0, y - 2.0), 152.0)
  set_font(pen, "18px", align: align)
  Lettering.write(pen, place, Vector(side * 247.0, y + 20.0), 152.0)
}

// The poses stand in a row on one line, as in a study of a galloping horse.
fn draw_stride(pen: Pen, poses: [Pose]) {
  (ground, cell) = (990.0, Vector(text_width / F64(poses.size), 122.0))
  var scale = 1.2
  for pose in poses {
    scale = min(scale, min((cell.x - 8.0) / pose.bounds().size().x, cell.y / -pose.bounds().top))
  }

  line(pen, [Vector(60.0, ground), Vector(840.0, ground)], faint_ink, 1.0)
  for index, pose in poses {
    draw_at(pen, Vector(60.0 + cell.x * (F64(index) + 0.5), ground), () => {
      draw_engraved(pen, pose, Vector(pose.bounds().middle().x, 0.0), scale)
    })
  }
}

// The map's ground runs on for this many centimeters at each end.
const spare_ground = 170.0

// The map starts at the crypt, unless the creature went back behind it.
fn start_of_map(path: [Vector], end: F64) -> F64 {
  // There's ground under the farthest that it went back.
  claim every it in path { not (it.x + spare_ground < result) }

  var start = min(end, 0.0)
  for it in path { start = min(start, it.x + spare_ground) }
  start
}

// The whole graveyard from the side, with the path that the skull took.
fn draw_journey(pen: Pen, night: Night) {
  path = (night.notes.sketches + [night.creature.pose()]).map(pose => pose.of(:skull).origin)
  start = start_of_map(path, night.creature.center.x)
  scale = 700.0 / (home - start)
  pen.clip(Path2D("M-60 -80 H760 V1 H-60 Z"))
  pen.scale(scale, scale)
  pen.translate(-start, 0)
  for stone in gravestones {
    draw_at(pen, stone.head(), () => {
      pen.rotate(stone.lean)
      fill(pen, outline_of(stone), faint_ink)
    })
  }

  for x in [0.0, home] {
    stroke(
      pen,
      "M{x - 70.0} 0 v-130 l70 -45 l70 45 v130 m-40 0 v-70 a30 30 0 0 0 -60 0 v70",
      faint_ink,
      5.0,
    )
  }

  stroke(pen, "M{start - spare_ground} 0 H{home + spare_ground}", faint_ink, 5.0)
  pen.line_join = :round
  line(pen, path, red_ink, 5.0)
  draw_skeleton(pen, night.creature.pose(), :sketched)
}
