import test_tabs { BrowserTab, css, open_tab, wait }

import ./helpers { fern_of, open_with_notebook }

with test_tabs

const canvas = css(".drawing canvas")

// A place on the largest D leaf of the first order's fern, which is clear of its letter.
fn on_d_leaf(tab: BrowserTab) -> Point {
  box = tab.bounding_box(canvas)
  (first, frame) = (fern_of("FERN EEL REED"), Rect.sized(box.width, box.height))
  drawn =
    sketch.of(first, 4.0, sketch.fit(first, frame.inset(16.0)), Lens { window: frame, detail: 0.0 })
  leaf = drawn.marks.filter(it => it.letter == :d).max_by(it => it.length.to_int_clamped())
    else panic("no D leaf")
  leaf.pose.turned(0.1).ahead(leaf.length * 0.6)
}

fn is_rust(tab: BrowserTab, at: Point) -> Bool {
  color = tab.color_at(canvas, at.x, at.y)
  color.r > 140 and color.r > color.g + 50 and color.b < 110
}

fn open_grown() -> BrowserTab {
  tab = open_tab("/")
  tab.set_frame_rate(4)
  wait(4s)
  tab
}

test "a D leaf is drawn once it has unfurled, and for as long as REED is chosen" {
  tab = open_grown()
  spot = on_d_leaf(tab)
  expect is_rust(tab, spot)
  tab.click("Show 0 unfurlings")
  wait(4s)
  expect not is_rust(tab, spot)
  tab.click("Unfurl again")
  expect not is_rust(tab, spot)
  wait(4s)
  expect is_rust(tab, spot)
  tab.click("REEL")
  wait(4s)
  expect not is_rust(tab, spot)
}

test "tapping a leaf picks its letter, but dragging from it doesn't" {
  tab = open_grown()
  spot = on_d_leaf(tab)
  tab.point_at(canvas, spot.x - 30.0, spot.y)
  tab.pointer_down()
  tab.point_at(canvas, spot.x, spot.y)
  tab.pointer_up()
  expect tab.is_visible("R grows into…") and is_rust(tab, spot)
  tab.pointer_down()
  tab.pointer_up()
  expect tab.is_visible("D grows into…")
}

test "tapping a leaf while the finder is open shows that letter's words" {
  tab = open_grown()
  tab.click("Word finder")
  spot = on_d_leaf(tab)
  tab.point_at(canvas, spot.x, spot.y)
  tab.pointer_down()
  tab.pointer_up()
  expect tab.is_visible("D grows into…")
}

test "the fern can be magnified and dragged, and is shown whole again when its words change" {
  tab = open_grown()
  box = tab.bounding_box(canvas)
  spot = on_d_leaf(tab)
  tab.click("Zoom in")
  doubled = Point { x: spot.x * 2.0 - box.width / 2.0, y: spot.y * 2.0 - box.height / 2.0 }
  expect tab.texts(css(".power")) == ["×2"]

  tab.finger_down(canvas, 300.0, 300.0)
  tab.finger_move(canvas, 200.0, 150.0)
  tab.cancel_touch()
  expect is_rust(tab, Point { x: doubled.x - 100.0, y: doubled.y - 150.0 })

  tab.press_in(canvas, "0")
  expect tab.count(css(".power")) == 0 and is_rust(tab, spot)
  tab.click("Zoom in")
  tab.click("REEL")
  expect tab.count(css(".power")) == 0
}

test "the wheel and a pinch both magnify the fern" {
  tab = open_grown()
  for _ in 0..5 { tab.scroll_by(canvas, 0.0, -200.0) }
  expect tab.count(css(".power")) == 1
  tab.press_in(canvas, "0")
  expect tab.count(css(".power")) == 0

  tab.finger_down(canvas, 200.0, 200.0)
  tab.finger_down(canvas, 250.0, 200.0, finger: 2)
  tab.finger_move(canvas, 350.0, 200.0, finger: 2)
  tab.cancel_touch()
  expect tab.texts(css(".power")) == ["×3"]
}

fn open_planted(recipe: Str) -> BrowserTab {
  tab = open_tab("/?fern={recipe}")
  tab.set_reduced_motion(true)
  tab.click("Plant it in my greenhouse")
  tab
}

// The heading over the words that are on offer, after a tap.
fn heading_after_tap(tab: BrowserTab, at: Point) -> Text {
  tab.point_at(canvas, at.x, at.y)
  tab.pointer_down()
  tab.pointer_up()
  tab.texts(css(".way h2")).join("")
}

// The place on the canvas that's at this place in the window.
fn under(tab: BrowserTab, x: F64, y: F64) -> Point {
  box = tab.bounding_box(canvas)
  Point { x: x - box.x, y: y - box.y }
}

test "in order 4, a tap picks the R on a large leaf or the round Z, and bare paper picks nothing" {
  set_time_limit(120s)
  tab = open_with_notebook(`{"open_order": 4}`)
  tab.set_frame_rate(4)
  for control in ["Letter Z", "ZEBRA", "Letter E", "EGRET"] { tab.click(control) }
  wait(4s)
  expect heading_after_tap(tab, under(tab, 599.0, 446.0)) == "R grows into…"
  expect heading_after_tap(tab, under(tab, 576.0, 496.0)) == "Z grows into…"
  expect heading_after_tap(tab, under(tab, 350.0, 700.0)) == "Z grows into…"
  expect tab.texts(css(".chosen li")) == ["Z → ZEBRA", "E → EGRET"]
}

test "a Z that's printed among other leaves is picked, and again once it's magnified" {
  set_time_limit(120s)
  tab = open_planted("BRACKEN-4-CROZIER-RACHIS-AZOLLA")
  (box, spot) = (tab.bounding_box(canvas), under(tab, 604.0, 400.0))
  expect heading_after_tap(tab, spot) == "Z grows into…"
  for control in ["Letter Q", "Zoom in"] { tab.click(control) }
  doubled = Point { x: spot.x * 2.0 - box.width / 2.0, y: spot.y * 2.0 - box.height / 2.0 }
  expect heading_after_tap(tab, doubled) == "Z grows into…"
}
