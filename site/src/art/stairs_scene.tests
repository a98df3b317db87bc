// Reads the stairs back from the canvas. The page is given a known seed, and the test plays the
// same frames beside it. That says where each bone and joint is, and the pixels say which are lit.
import test_tabs { BrowserTab, TestColor, css, wait }
import ../bones { Bone, Joint }
import ../camera { Camera }
import ../descent { Descent }
import ../luck { Luck }
import ../page_helpers { cut, description_of, open }
import ../staircase { Tumbler }

with test_tabs, Luck = FixedLuck {}

const known_seed = 1
const screen = Vector(900.0, 600.0)

type Paint = glow_green | ring_green | lit_white | dim_gray

// The glow's halo tints what's near it. That takes away some red, and leaves a full green full.
fn paint_of(color: TestColor) -> Paint? {
  if (color.r, color.g, color.b) == (0xa9, 0xa1, 0xb4) { return :dim_gray }
  if color.r < 0x60 and 0xa0 <= color.g < 0xd0 { return :ring_green }
  if color.g < 0xff { return none }
  if color.r <= 0x8d { :glow_green } else if color.r >= 0xc0 { :lit_white } else { none }
}

type FixedLuck {}

FixedLuck is Luck {
  fn seed(self) -> Int { known_seed }
}

type Onlooker { tab: BrowserTab, descent: Descent, camera: Camera }

fn Onlooker.new() -> Onlooker {
  tab = open("/")
  tab.resize(900, 600)
  tab.click("Fall down the stairs")
  descent = Descent(known_seed)
  Onlooker { tab, camera: stairs_camera(descent), descent }
}

fn Onlooker.watch(edit self, frames: Int) {
  wait(100ms * frames)
  for _ in 0..frames {
    @descent.advance(0.1)
    @camera.follow(stairs_camera(@descent), 0.1)
  }
}

fn Onlooker.press(edit self) {
  @tab.press("space")
  _ = @descent.press()
}

// Gives none for a place that's off the screen.
fn Onlooker.paint_at(self, place: Vector) -> Paint? {
  pixel = (place - @camera.focus) * @camera.zoom(screen) + screen / 2.0
  if not (0.0 <= pixel.x < screen.x - 1.0 and 0.0 <= pixel.y < screen.y - 1.0) { return none }
  paint_of(@tab.color_at(css("#stage"), pixel.x, pixel.y))
}

fn Onlooker.glowing_joints(self) -> List<Joint> {
  pose = @descent.pose()
  @descent.skeleton.free_joints().filter(it => @paint_at(pose.place_of(it)) == Paint.glow_green)
}

// The small ring fills clockwise from the top, so this looks down its right side. The glowing joint
// is left out, since its own edge is much the same green.
fn Onlooker.ringed_joints(self) -> List<Joint> {
  (pose, glowing) = (@descent.pose(), @glowing_joints())
  @descent.skeleton.free_joints().filter(joint => {
    rim = [-1.0, -0.5, 0.0, 0.5, 1.0].map(it => pose.place_of(joint) + Vector.toward(it) * 6.5)
    not glowing.has(joint) and rim.all(it => @paint_at(it) == Paint.ring_green)
  })
}

// The loose bones that show some of `paint`, along their length or just to one side.
fn Onlooker.bones_in(self, paint: Paint) -> List<Tumbler> {
  @descent.loose().filter(tumbler => {
    placement = tumbler.placement(@descent.seconds)
    points = List.filled_by(
      30,
      at => Vector(F64(at / 3) * tumbler.bone.kind.length / 10.0, F64(at % 3 - 1) * 4.0),
    )
    points.any(it => @paint_at(placement.point(it)) == paint)
  })
}

// The dots are 7 cm apart, so there's one in any 8 cm of the line.
fn Onlooker.has_dotted_line(self, from: Vector, to: Vector) -> Bool {
  step = (to - from) / (2.0 * from.distance_to(to))
  List
    .filled_by(16, at => from + (to - from) * 0.7 + step * F64(at))
    .any(it => @paint_at(it) == Paint.glow_green)
}

test "the lit bone and the glowing joint are the ones that a press joins" {
  set_time_limit(120s)
  var onlooker = Onlooker(), joined = List<(Bone, Joint)>(), rivals = 0
  for _ in 0..6 {
    onlooker.watch(33)
    (joints, lit, dim) =
      (onlooker.glowing_joints(), onlooker.bones_in(:lit_white), onlooker.bones_in(:dim_gray))
    expect joints.size == 1 and lit.size == 1
    (joint, bone, now) = (joints[0], lit[0].bone, onlooker.descent.seconds)

    (glow, middle) = (onlooker.descent.pose().place_of(joint), lit[0].placement(now).middle())
    expect onlooker.has_dotted_line(glow, middle)
    gaps = dim.map(it => it.placement(now).middle().distance_to(glow))
    expect gaps.all(it => it > middle.distance_to(glow))
    rivals += gaps.count(it => it < 260.0)

    expect onlooker.tab.texts(css(".offer em")) == [bone.label, joint.label]
    onlooker.press()
    expect onlooker.tab.texts(css(".song"))
      == ["The {bone.kind.label}’s connected to the {joint.label}"]
    joined.push((bone, joint))
  }

  // Other bones were in reach too, so there was a choice to get wrong.
  expect rivals >= 6
  cut(onlooker.tab, "That’ll do")
  onlooker.tab.click("Skip to the plate")
  expect onlooker.tab.name_of(css("#plate")) == description_of(joined)
}

test "a bone that's out of reach isn't lit" {
  var onlooker = Onlooker()
  onlooker.watch(8)
  expect onlooker.bones_in(:lit_white).size == 1
  onlooker.press()
  onlooker.watch(1)
  expect onlooker.tab.is_visible("no bone in reach")
  expect onlooker.bones_in(:lit_white).is_empty() and not onlooker.bones_in(:dim_gray).is_empty()
}

test "the small ring is on the crown while the neck glows, and then on the mouth" {
  var onlooker = Onlooker()
  onlooker.watch(6)
  expect onlooker.glowing_joints() == [:neck] and onlooker.ringed_joints() == [:crown]
  onlooker.watch(7)
  expect onlooker.glowing_joints() == [:crown] and onlooker.ringed_joints() == [:mouth]
}

test "once bones are caught, the glow still goes wherever the small ring was" {
  set_time_limit(120s)
  var onlooker = Onlooker()
  for _ in 0..3 {
    onlooker.watch(33)
    onlooker.press()
  }

  onlooker.watch(6)
  for _ in onlooker.descent.skeleton.free_joints() {
    ringed = onlooker.ringed_joints()
    onlooker.watch(7)
    expect ringed.size == 1 and onlooker.glowing_joints() == ringed
  }
}
