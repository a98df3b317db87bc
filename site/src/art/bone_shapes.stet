// The look of each bone, as SVG path data in the bone's own frame.
import ../bones { Kind }

// `solid` is filled, and its outlines all run clockwise so that they merge where they overlap.
// `rods` are thin bones, such as ribs and fingers. `hollows` are dark, and `seams` are fine lines.
pub data Shape { solid: Text, rods: Text = "", hollows: Text = "", seams: Text = "" }

pub fn shape_of(kind: Kind) -> Shape {
  match kind {
    :skull => skull
    :jaw => jaw
    :spine => spine
    :ribs => ribs
    :pelvis => pelvis
    :thigh => thigh
    :shin => shin
    :foot => foot
    :arm => arm
    :forearm => forearm
    :hand => hand
  }
}

fn oval(x: F64, y: F64, across: F64, down: F64) -> Text {
  arc = "a{across} {down} 0 1 1"
  "M{x - across} {y} {arc} {2.0 * across} 0 {arc} {-2.0 * across} 0 Z "
}

fn tooth(x: Int) -> Text { "M{x} 3 v-6 q2 -2 4 0 v6 Z " }

fn vertebra(x: Int) -> Text {
  "M{x} -6 q4 2 8 0 q2 6 0 11 l1 7 l-5 -6 l-4 -1 q-2 -5 0 -11 Z "
}

const skull = Shape {
  solid: "M-23 -1 C-24 -16 -13 -24 0 -24 C14 -24 23 -15 23 -3 C23 2 22 4 24 8 C25 11 22 13 21 14"
    + " L21 21 Q12 24 2 22 L0 17 Q-4 20 -10 19 C-18 16 -22 8 -23 -1 Z",
  hollows: oval(2.0, -1.0, 6.6, 7.0) + oval(16.5, -1.0, 4.4, 6.4) + "M11.5 6 l3 6.5 l-3 -1 l-3 1 Z",
  seams: "M6.5 17 v5.5 M11.5 17 v6 M16.5 17 v5 M0 17 q-1 -5 -6 -6 M-9 -22 l2 6 l-4 3 l2 5",
}

const jaw = Shape {
  solid: "M-3 -3 Q0 -7 3 -3 L7 -5 Q8 1 13 2 L34 2 Q38 11 30 11 L8 11 Q-1 10 -3 -3 Z "
    + [14, 19, 24, 29].map(tooth).join(""),
  hollows: oval(27.0, 7.0, 1.0, 1.0),
  seams: "M14 2 H33 M18.5 2 v-5 M23.5 2 v-5 M28.5 2 v-5",
}

const spine = Shape { solid: [0, 12, 24, 36, 48, 60].map(vertebra).join(""), rods: "M0 0 H68" }

const ribs = Shape {
  solid: "M-2 -4 L8 -5 L12 -3 L34 -3 L42 0 L34 3 L12 3 L8 5 L-2 4 Z",
  rods: "M6 0 Q0 -14 10 -16 M14 0 Q8 -21 20 -23 M22 0 Q17 -24 30 -26 M29 0 Q28 -22 40 -23"
    + " M35 0 Q39 -16 49 -16 M6 0 Q0 14 10 16 M14 0 Q8 21 20 23 M22 0 Q17 24 30 26"
    + " M29 0 Q28 22 40 23 M35 0 Q39 16 49 16",
}

const pelvis = Shape {
  solid: "M0 -6 C-7 -14 -2 -29 10 -27 C18 -26 19 -19 26 -19 C34 -19 41 -13 38 -6 Q35 -2 33 0"
    + " Q35 2 38 6 C41 13 34 19 26 19 C19 19 18 26 10 27 C-2 29 -7 14 0 6 Z",
  hollows: "M13 -8 Q24 -11 26 0 Q24 11 13 8 L18 0 Z "
    + oval(31.5, -10.0, 2.8, 3.6)
    + oval(31.5, 10.0, 2.8, 3.6),
  seams: "M0 -6 L13 -7 M0 6 L13 7 M5 -3 v6 M10 -2 v4 M3 -17 q3 -7 10 -4 M3 17 q3 7 10 4",
}

const thigh = Shape {
  solid: oval(0.0, -1.0, 6.0, 6.0)
    + "M2 -3 Q10 -2 18 -3.5 L48 -3.5 C54 -4 56 -8 61 -8"
    + " C67 -8 67 -1 64 0 C67 1 67 8 61 8 C56 8 54 4 48 3.5 L18 3.5 C13 4 13 10 7 9 Q3 8 3 4 Z",
  seams: "M64 0 h-6 M5 -4 q2 3 0 6",
}

const shin = Shape {
  solid: "M-2 -7 C5 -9 7 -4 15 -4 L44 -3 Q50 -6 55 -6 Q57 0 54 4 Q49 4 44 2 L15 2 C8 3 5 8 -2 7 Q0 0 -2 -7 Z",
  rods: "M5 6 Q28 9 53 5",
}

const foot = Shape {
  solid: "M-4 -5 Q3 -8 8 -4 L18 -3 L18 5 Q8 3 2 8 C-6 12 -10 3 -4 -5 Z",
  rods: "M16 -3 L30 -4 L39 -4 M16 1 L29 1 L38 1.5 M16 4 L27 6 L35 6.5",
  seams: "M7 -4 q2 4 -1 9 M13 -3 v7 M30 -5.5 v3 M29 -0.5 v3 M27 4.5 v3",
}

const arm = Shape {
  solid: oval(1.0, 0.0, 6.5, 6.5)
    + "M3 -5 Q10 -3 15 -3 L36 -2.5 Q41 -3 44 -7 C50 -8 51 -2 48 0"
    + " C51 2 50 8 44 6 Q41 3 36 2.5 L15 3 Q10 3 3 5 Z",
  hollows: oval(43.0, 0.0, 1.8, 1.3),
}

const forearm = Shape {
  solid: oval(0.0, 0.0, 5.0, 5.5) + oval(44.0, -3.0, 3.6, 3.6) + oval(44.0, 3.5, 3.0, 3.0),
  rods: "M1 -2 Q24 -6.5 44 -3 M1 2 Q24 5 44 3.5",
}

const hand = Shape {
  solid: "M-2 -4 Q4 -7 12 -6 Q15 0 12 6 Q4 7 -2 4 Z",
  rods: "M11 -5 L23 -9 L33 -8 M12 -2 L25 -3 L37 -1 M12 2 L24 3 L34 6 M11 5 L21 9 L28 12 M5 -5 L10 -13 L18 -16",
  seams: "M3 -5 v10 M8 -6 v12 M3 0 h5 M23 -10.5 v3 M25 -4.5 v3 M24 1.5 v3 M21 7.5 v3",
}
