// Reads the canvas behind the title's words.
import colors
import palette
import test_tabs { BoundingBox, BrowserTab, TestColor, css, wait }
import ./page_helpers { expect_in_view_and_apart, open, windows }
import ./specimens { near_miss_link }
import ./vector { Vector }

with test_tabs

const addresses = ["/", "/?skeleton={near_miss_link}", "/?skeleton=zz"]

fn title_with_card(address: Str) -> BrowserTab {
  tab = open(address)
  tab.store(
    :local,
    "cabinet",
    `{"specimens":[{"recipe":"jaw.mouth","binomial":"Gnathocercus arans","meters_short":25.8,"seconds":45.0}]}`,
  )
  expect tab.count(css(".controls button")) == 2
  tab
}

// Points that are spread evenly over a box, from the bottom up.
fn points_in(box: BoundingBox, across: Size, down: Size) -> List<Vector> {
  List.filled_by(
    across * down,
    at => Vector(
      box.x + box.width * (F64(at % across) + 0.5) / F64(across),
      box.y + box.height * (1.0 - (F64(at / across) + 0.5) / F64(down)),
    ),
  )
}

fn canvas_at(tab: BrowserTab, point: Vector) -> TestColor {
  tab.color_at(css("#stage"), point.x, point.y)
}

// The words are the color of bone, and WCAG asks for a contrast of 4.5.
fn is_too_pale(color: TestColor) -> Bool {
  behind = colors.rgb(u8(color.r), u8(color.g), u8(color.b))
  palette.contrast(colors.rgb(0xf7, 0xef, 0xd9), behind) < 4.5
}

// A star is too small to hide a letter.
fn pale_patches_in(tab: BrowserTab, box: BoundingBox) -> List<Vector> {
  points_in(box, 28, 3).filter(point => {
    [point, point + Vector(4.0, 0.0)].all(it => is_too_pale(canvas_at(tab, it)))
  })
}

// This looks between the words above and the words below, near the middle of the window.
fn shows_skeleton(tab: BrowserTab) -> Bool {
  (header, footer) = (tab.bounding_box(css("header")), tab.bounding_box(css("footer")))
  (top, middle) = (header.y + header.height, header.x + header.width / 2.0)
  (width, height) = (min(footer.y - top, header.width), footer.y - top)
  points_in(BoundingBox { x: middle - width / 2.0, y: top, width, height }, 30, 30)
    .any(it => canvas_at(tab, it) == TestColor { r: 0xf7, g: 0xef, b: 0xd9, a: 0xff })
}

fn expect_readable(tab: BrowserTab) {
  lines = tab.bounding_boxes(css("h1, p"))
  for box in lines { expect pale_patches_in(tab, box) == [] }
  expect_in_view_and_apart(tab, lines + tab.bounding_boxes(css("button")))
  expect shows_skeleton(tab)
}

test "on a small phone, the title's words can be read and the skeleton seen" {
  set_time_limit(120s)
  (width, height) = each((360, 560), (320, 568), (320, 450), (568, 320), (568, 280))
  tab = title_with_card(each(addresses))
  tab.resize(width, height)
  for pause in [1s, 4s, 15s] {
    wait(pause)
    expect_readable(tab)
  }
}

// The crawl takes under 36 seconds. The smallest windows come last, when the sky is palest.
test "in any window, the title's words can be read all through the crawl" {
  set_time_limit(120s)
  tab = title_with_card(each(addresses))
  for (width, height) in windows(16).reversed() {
    tab.resize(width, height)
    wait(1600ms)
    expect_readable(tab)
  }
}
