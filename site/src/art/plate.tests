// Reads back the words and the map that the page draws in the plate's picture.
import test_tabs { BrowserTab, css }
import ../page_helpers { color_at, cut, plate_of, plate_words, watching }
import ../recipe
import ../specimens { assembled, finished, from_link, homecomer, jumble, tripod }

with test_tabs

const thigh_and_jaw = "left_thigh.neck-jaw.crown"

// It draws nothing, and the test reads the calls that it got.
type Proofreader {}

Proofreader is Lettering {
  fn write(self, _pen: Pen, _words: Str, _place: Vector, _max_width: F64) {}
}

// The words that were written in some part of the plate, from the top down.
fn words_where(is_there: fn(Vector) -> Bool) -> List<Text> {
  calls = Lettering.write.calls.filter(it => is_there(it.args.place))
  calls.sorted_by(it => it.args.place.y.sort_key()).map(it => it.args.words)
}

fn captions() -> List<Text> { words_where(it => it.x == middle) }

// The lines of a label are beside the end of the red line that leads to its bone.
fn label_at(callout: Callout) -> List<Text> {
  words_where(it => it.distance_to(Vector(callout.side * 240.0, callout.y)) < 30.0)
}

test "a thigh and a jaw are each labeled with their own joint" with Lettering = Proofreader {} {
  _ = plate_of(thigh_and_jaw)
  expect words_where(it => it.x < 0.0) == ["Femur, kicks", "on the neck"]
  expect words_where(it => 0.0 < it.x < middle)
    == ["Mandibula, chatters", "on the crown", "Cranium, worries", "in charge"]
  expect captions()[1].starts_with("Merodipus ")
}

test "every word in the picture is true of its creature" with Lettering = Proofreader {} {
  set_time_limit(120s)
  skeleton = each(from_link(thigh_and_jaw), Skeleton(), homecomer(), jumble(2, 16))
  beside = plate_words(plate_of(recipe.write(skeleton)))

  // The build is the evidence for the genus, and the habit follows it.
  report = Report(finished(skeleton))
  expect beside.evidence == "{report.build} {report.habit}" and beside.comparison is none
  expect captions() == [
    "OSTEOGRAPHIA ERRONEA",
    beside.name,
    beside.common_name.upper_ascii(),
    "Fig. 1.  {report.build}",
    "Fig. 2.  {report.habit}",
    "Fig. 3.  {beside.outcome}",
  ]

  labels = Map.of(Portrait(skeleton, figure_size).callouts, it => (it.bone, label_at(it)))
  expect labels[:skull] == ["Cranium, worries", "in charge"]
  for it in skeleton.attachments {
    expect labels[it.bone]
      == ["{it.bone.kind.latin}, {it.bone.kind.verb}", "on the {it.joint.label}"]
  }

  expect Lettering.write.calls.size == 6 + 2 * (skeleton.attachments.size + 1)
}

test "a wrong-way creature's distances add up, in the picture and beside it"
    with Lettering = Proofreader {} {
  set_time_limit(120s)
  (link, name, from_home, farther) = each(
    ("left_thigh.neck-ribs.crown", "Merodipus recedens", "39.4", "9.4"),
    ("right_thigh.neck-ribs.crown", "Merodipus recedens", "40.0", "10.0"),
    ("ribs.neck-right_thigh.right_shoulder", "Pleurocercus recedens", "38.1", "8.1"),
  )
  tab = plate_of(link)
  (beside, drawn) = (plate_words(tab), captions())
  outcome = "Found at sunrise {from_home} m from home,"
  habit = "Ended {farther} m farther from home than it began."
  expect beside.name == name
    and beside.outcome.starts_with(outcome)
    and beside.evidence.contains(habit)
  expect drawn[4].starts_with("Fig. 2.  {habit}") and drawn[5].starts_with("Fig. 3.  {outcome}")
  tab.click("Cabinet (1)")
  expect tab.texts(css(".cabinet small")) == ["{from_home} m short"]
}

// Whether there's ink at each of a row of points through the middle of the name.
fn ink_across_name(tab: BrowserTab) -> List<Bool> {
  scale = tab.bounding_box(css("#plate")).width / width
  List.filled_by(
    60,
    at => color_at(tab, "#plate", (300.0 + 5.0 * F64(at)) * scale, 750.0 * scale) == 0x33261a,
  )
}

test "the real lettering puts each creature's own name on the canvas" {
  set_time_limit(120s)
  (one, other) = (ink_across_name(plate_of(thigh_and_jaw)), ink_across_name(plate_of("skull")))
  expect one.has(true) and other.has(true) and one != other
}

test "the plate's map traces the skull's own path, and no farther than it went" {
  over_last_stone = finished(homecomer()).notes.sketches
      .map(it => it.of(:skull).origin)
      .first_where(it => it.x > 2520.0)
    else panic("it gets home")

  // The map is 700 of the plate's 900 units wide, and the plate is 368 pixels wide.
  x = (100.0 + over_last_stone.x * 700.0 / 3000.0) * 368.0 / 900.0
  y = (1104.0 + over_last_stone.y * 700.0 / 3000.0) * 368.0 / 900.0
  gets_there = each(true, false)
  tab = watching(if gets_there { homecomer() } else { tripod() })
  tab.click("Skip to the plate")
  expect tab.bounding_box(css("#plate")).width == 368.0
  expect (color_at(tab, "#plate", x, y) == 0x9c2f24) == gets_there
}

// It backs over three meters past the crypt before it turns for home.
test "the plate's map has room for a path that goes back behind the crypt" {
  tab = watching(assembled([(:right_hand, :mouth), (:left_hand, :neck), (:left_forearm, :crown)]))
  cut(tab, "Skip to the plate")

  // The map's ground begins 60 units from the plate's edge, and this looks at the margin before it.
  for y in 1070..1104 {
    expect tab.color_at(css("#plate"), 50.0 * 368.0 / 900.0, F64(y) * 368.0 / 900.0).g > 0x90
  }
}
