// The ground between the crypt, at x = 0, and home. The turf is level, at y = 0.
import ./pose { Knob }
import ./vector { Vector }

pub const home = 3000.0

// A round-topped stone that rises from the turf at `x`, and leans `lean` radians toward home.
// `shaft` is the length of its straight sides.
pub data Gravestone { x: F64, shaft: F64, radius: F64, lean: F64, name: Text }

// Each is taller than the last. About one skeleton in five that is put together at random gets
// home.
pub const gravestones: List<Gravestone> = [
  Gravestone { x: 480.0, shaft: 4.0, radius: 24.0, lean: 0.3, name: "Tim" },
  Gravestone { x: 950.0, shaft: 16.0, radius: 26.0, lean: 0.65, name: "Ada" },
  Gravestone { x: 1450.0, shaft: 28.0, radius: 28.0, lean: 0.65, name: "Otto" },
  Gravestone { x: 1970.0, shaft: 42.0, radius: 30.0, lean: 0.62, name: "Maud" },
  Gravestone { x: 2500.0, shaft: 58.0, radius: 33.0, lean: 0.58, name: "Enoch" },
]

// The center of the stone's round top.
pub fn Gravestone.head(self) -> Vector { Vector(@x, 0.0) + @upward() * @shaft }

fn Gravestone.upward(self) -> Vector { Vector(@lean.sin(), -@lean.cos()) }

// `normal` points out of the ground, and `depth` is how far a knob has sunk into it.
pub data Touch { normal: Vector, depth: F64 }

pub fn touches(knob: Knob) -> List<Touch> {
  claim every touch in result { is_true_touch(touch, knob) }
  claim if knob.center.y + knob.radius >= 0.0 {
    any touch in result { is_on_turf(touch, knob) }
  }

  var found = gravestones.filter_map(stone => stone.touch(knob))
  depth = knob.center.y + knob.radius
  if depth >= 0.0 { found.push(Touch { normal: Vector(0.0, -1.0), depth }) }
  found
}

fn Gravestone.touch(self, knob: Knob) -> Touch? {
  claim if result is some(touch) { is_on_stone(touch, knob, self) }

  from_foot = knob.center - Vector(@x, 0.0)
  if from_foot.x.abs() > @shaft + @radius + knob.radius { return none }

  upward = @upward()
  away = from_foot - upward * min(from_foot.dot(upward), @shaft)
  depth = @radius + knob.radius - away.length()
  if not depth >= 0.0 { return none }
  Touch { normal: if away.length() > 0.0 { away / away.length() } else { upward }, depth }
}

// The rest is for claims. The knob has reached the ground, and the touch points straight out of it.
pub spec fn is_true_touch(touch: Touch, knob: Knob) -> Bool {
  is_on_turf(touch, knob) or any stone in gravestones { is_on_stone(touch, knob, stone) }
}

spec fn is_on_turf(touch: Touch, knob: Knob) -> Bool {
  knob.center.y + knob.radius >= 0.0 and touch.normal.x == 0.0 and touch.normal.y == -1.0
}

// A stone is all that's within its radius of a line, which runs up from its foot to its head.
spec fn is_on_stone(touch: Touch, knob: Knob, stone: Gravestone) -> Bool {
  (up_x, up_y) = (stone.lean.sin(), -stone.lean.cos())
  (x, y) = (knob.center.x - stone.x, knob.center.y - 0.0)
  height = min(x * up_x + y * up_y, stone.shaft)
  (out_x, out_y) = (x - up_x * height, y - up_y * height)
  distance = (out_x * out_x + out_y * out_y).sqrt()
  stone.radius + knob.radius - distance >= 0.0
    and if distance > 0.0 {
      identical(touch.normal, Vector { x: out_x / distance, y: out_y / distance })
    } else {
      identical(touch.normal, Vector { x: up_x, y: up_y })
    }
}
