import codec
import math
import random { Rng }
import test_tabs { BrowserTab, TestColor, css, open_tab, wait }

import ./fern { Unfurlings }
import ./foliage
import ./geometry { Pose }
import ./helpers { caption, on_largest_d_leaf, open_order, open_planted }
import ./recipe
import ./wild

with test_tabs

const canvas = css(".drawing canvas")

fn on_d_leaf(tab: BrowserTab) -> Point {
  box = tab.bounding_box(canvas)
  on_largest_d_leaf(Rect.sized(box.width, box.height).inset(16.0))
}

fn is_rust(tab: BrowserTab, at: Point) -> Bool {
  color = tab.color_at(canvas, at.x, at.y)
  color.r > 140 and color.r > color.g + 50 and color.b < 110
}

fn open_grown() -> BrowserTab {
  tab = open_tab("/")
  tab.set_frame_rate(4)
  wait(4s)
  tab
}

test "a D leaf is drawn once it has unfurled, and for as long as REED is chosen" {
  tab = open_grown()
  spot = on_d_leaf(tab)
  expect is_rust(tab, spot)
  tab.click("Show 0 unfurlings")
  wait(4s)
  expect not is_rust(tab, spot)
  tab.click("Unfurl again")
  expect not is_rust(tab, spot)
  wait(4s)
  expect is_rust(tab, spot)
  tab.click("REEL")
  wait(4s)
  expect not is_rust(tab, spot)
}

test "tapping a leaf picks its letter, but dragging from it doesn't" {
  tab = open_grown()
  spot = on_d_leaf(tab)
  tab.point_at(canvas, spot.x - 30.0, spot.y)
  tab.pointer_down()
  tab.point_at(canvas, spot.x, spot.y)
  tab.pointer_up()
  expect tab.is_visible("R grows into…") and is_rust(tab, spot)
  tab.pointer_down()
  tab.pointer_up()
  expect tab.is_visible("D grows into…")
}

test "tapping a leaf while the finder is open shows that letter's words" {
  tab = open_grown()
  tab.click("Word finder")
  spot = on_d_leaf(tab)
  tab.point_at(canvas, spot.x, spot.y)
  tab.pointer_down()
  tab.pointer_up()
  expect tab.is_visible("D grows into…")
}

test "the fern can be magnified and dragged, and is shown whole again when its words change" {
  tab = open_grown()
  box = tab.bounding_box(canvas)
  spot = on_d_leaf(tab)
  tab.click("Zoom in")
  doubled = Point { x: spot.x * 2.0 - box.width / 2.0, y: spot.y * 2.0 - box.height / 2.0 }
  expect tab.texts(css(".power")) == ["×2"]

  tab.finger_down(canvas, 300.0, 300.0)
  tab.finger_move(canvas, 200.0, 150.0)
  tab.cancel_touch()
  expect is_rust(tab, Point { x: doubled.x - 100.0, y: doubled.y - 150.0 })

  tab.press_in(canvas, "0")
  expect tab.count(css(".power")) == 0 and is_rust(tab, spot)
  tab.click("Zoom in")
  tab.click("REEL")
  expect tab.count(css(".power")) == 0
}

test "the wheel and a pinch both magnify the fern" {
  tab = open_grown()
  for _ in 0..5 { tab.scroll_by(canvas, 0.0, -200.0) }
  expect tab.count(css(".power")) == 1
  tab.press_in(canvas, "0")
  expect tab.count(css(".power")) == 0

  tab.finger_down(canvas, 200.0, 200.0)
  tab.finger_down(canvas, 250.0, 200.0, finger: 2)
  tab.finger_move(canvas, 350.0, 200.0, finger: 2)
  tab.cancel_touch()
  expect tab.texts(css(".power")) == ["×3"]
}

// The heading over the words that are on offer, after a tap.
fn heading_after_tap(tab: BrowserTab, at: Point) -> Text {
  tab.point_at(canvas, at.x, at.y)
  tab.pointer_down()
  tab.pointer_up()
  tab.texts(css(".way h2")).join("")
}

// The place on the canvas that's at this place in the window.
fn under(tab: BrowserTab, x: F64, y: F64) -> Point {
  box = tab.bounding_box(canvas)
  Point { x: x - box.x, y: y - box.y }
}

test "in order 4, a tap picks the R on a large leaf or the round Z, and bare paper picks nothing" {
  set_time_limit(120s)
  tab = open_order(4, unfurls: true)
  tab.set_frame_rate(4)
  for control in ["Letter Z", "ZEBRA", "Letter E", "EGRET"] { tab.click(control) }
  wait(4s)
  expect heading_after_tap(tab, under(tab, 599.0, 446.0)) == "R grows into…"
  expect heading_after_tap(tab, under(tab, 576.0, 496.0)) == "Z grows into…"
  expect heading_after_tap(tab, under(tab, 350.0, 700.0)) == "Z grows into…"
  expect tab.texts(css(".chosen li")) == ["Z → ZEBRA", "E → EGRET"]
}

test "a Z that's printed among other leaves is picked, and again once it's magnified" {
  set_time_limit(120s)
  tab = open_planted("BRACKEN-4-CROZIER-RACHIS-AZOLLA")
  (box, spot) = (tab.bounding_box(canvas), under(tab, 604.0, 400.0))
  expect heading_after_tap(tab, spot) == "Z grows into…"
  for control in ["Letter Q", "Zoom in"] { tab.click(control) }
  doubled = Point { x: spot.x * 2.0 - box.width / 2.0, y: spot.y * 2.0 - box.height / 2.0 }
  expect heading_after_tap(tab, doubled) == "Z grows into…"
}

// A fern that's grown at random, and shown at some unfurling up to its last.
fn open_wild(edit rng: Rng) -> (BrowserTab, Fern, Unfurlings) {
  stage: Unfurlings = rng.between(2, 6)
  grown = wild.fern(words.all, rng.between(2, 5), stage + rng.below(3), edit rng)
  tab = open_planted(recipe.write(grown))
  tab.click("Show {stage} unfurlings")
  (tab, grown, stage)
}

// Whether a pixel has a letter's color, which is paler on the half of a leaf that catches the
// light.
fn is_colored_as(pixel: TestColor, letter: Letter) -> Bool {
  own = codec.from_hex(foliage.of(letter).color[1..]) else panic("that isn't a color")
  [0.0, 0.17].any(
    light => [(pixel.r, 0, 255.0), (pixel.g, 1, 250.0), (pixel.b, 2, 190.0)].all(
      ((seen, i, lit)) => (F64(seen) - F64(own[i]) * (1.0 - light) - lit * light).abs() < 1.5
    )
  )
}

// A random spot where the canvas shows a letter's color. Its neighbors have that color too, since
// one pixel on an edge could be a blend of two others.
fn painted_spot(tab: BrowserTab, edit rng: Rng) -> (Point, Letter)? {
  box = tab.bounding_box(canvas)
  for _ in 0..300 {
    // The buttons lie over the bottom of the canvas.
    x = (rng.float() * (box.width - 2.0)).floor() + 1.5
    y = (rng.float() * (box.height - 50.0)).floor() + 1.5
    pixel = tab.color_at(canvas, x, y)
    letter = Letter.all.first_where(it => is_colored_as(pixel, it)) else continue
    if tab.color_at(canvas, x - 1.0, y) == pixel and tab.color_at(canvas, x, y - 1.0) == pixel {
      return (Point { x, y }, letter)
    }
  }

  none
}

// The finder is opened first, so that a tap which picks nothing can't pass.
fn expect_picks(tab: BrowserTab, at: Point, letter: Letter) {
  tab.click("Word finder")
  expect heading_after_tap(tab, at) == "{letter.capital()} grows into…"
}

fn drag_to_middle(tab: BrowserTab, from: Point) {
  box = tab.bounding_box(canvas)
  tab.point_at(canvas, from.x, from.y)
  tab.pointer_down()
  tab.point_at(canvas, box.width / 2.0, box.height / 2.0)
  tab.pointer_up()
}

test "at any unfurling and magnification, a tap picks the letter whose color is under it" {
  set_time_limit(120s)
  var rng = random.new(each(0..4))
  (tab, _, _) = open_wild(edit rng)

  // That's at 1, 2, 8, 32 and 4,096 times its size.
  for doublings in [0, 1, 2, 2, 7] {
    drag_to_middle(tab, (try painted_spot(tab, edit rng)).0)
    for _ in 0..doublings { tab.click("Zoom in") }
    for _ in 0..6 {
      (spot, letter) = try painted_spot(tab, edit rng)
      expect_picks(tab, spot, letter)
    }
  }

  expect tab.texts(css(".power")) == ["×4,096"]
}

fn is_paper(pixel: TestColor) -> Bool { pixel == TestColor { r: 247, g: 241, b: 223, a: 255 } }

test "a tap on a frond's tag picks its letter, whatever lies under the tag" {
  set_time_limit(120s)
  var rng = random.new(each(0..4))
  (tab, grown, stage) = open_wild(edit rng)
  box = tab.bounding_box(canvas)
  frame = Rect.sized(box.width, box.height)
  lens = Lens { window: frame, detail: sketch.fine_detail }
  drawn = sketch.of(grown, F64(stage), sketch.fit(grown, frame.inset(16.0)), lens)
  tags = drawn.marks.filter(it => it.kind == :tag and it.length > 91.0)
  expect not tags.is_empty()
  for i, tag in tags {
    spot = Pose { at: tag.tag_center(), angle: rng.float() * math.tau }.ahead(5.0)
    if tags[i + 1..].any(later => later.tag_center().distance_to(spot) < 15.0) { continue }
    expect_picks(tab, spot, tag.letter)
  }
}

test "beside a magnified leaf, a tap that just misses picks it, and one further off doesn't" {
  set_time_limit(120s)
  tab = open_planted("OAK-0")
  tab.click("Zoom in")

  // This row crosses the O leaf, which is the first from the left.
  y = 400.0
  edge =
    try List.filled_by(290, x => F64(x)).first_where(x => not is_paper(tab.color_at(canvas, x, y)))
  tab.click("Letter Q")
  expect heading_after_tap(tab, Point { x: edge - 40.0, y }) == "Q grows into…"
  expect heading_after_tap(tab, Point { x: edge - 4.0, y }) == "O grows into…"
}

test "a fern with no leaves and no A is painted in none of A's gold" {
  set_time_limit(120s)
  tab = open_planted("DEER-9-DEER-EIDER-REED-IRIS-SEED")
  expect caption(tab) == "After 9 unfurlings: 0 leaves and 2,497,664 buds"
  for stage in [9, 6] {
    tab.click("Show {stage} unfurlings")

    // This row runs through the thick of the fern.
    row = List.filled_by(80, i => tab.color_at(canvas, 200.0 + F64(i), 320.0))
    expect not row.any(pixel => is_colored_as(pixel, :a)) and row.count(is_paper) < 20
  }
}
