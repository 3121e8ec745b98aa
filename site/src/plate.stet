// Paints a specimen as a herbarium sheet: dried, taped down and labeled.
import browser
import locale
import math
import random

import ./census { Census }
import ./collectors
import ./geometry { Point, Rect }
import ./paint
import ./sketch { Lens, Planting }
import ./specimen { Specimen }

const frame = Rect.sized(600.0, 760.0)
const bed = Rect { left: 30.0, top: 34.0, right: 570.0, bottom: 622.0 }
const label_frame = Rect { left: 190.0, top: 630.0, right: 572.0, bottom: 732.0 }
const ink = "#3d3421"

// `density` is how many of the canvas's pixels go to each of the sheet's 600 across.
pub fn draw(canvas: HTMLCanvasElement, pressed: Specimen, density: F64) {
  pen = paint.fresh_pen(canvas, frame, density) else return
  planting = sketch.fit(pressed.fern, bed)
  lens = Lens { window: frame, detail: sketch.fine_detail / density.sqrt() }
  paint.fern(pen, sketch.of(pressed.fern, F64(pressed.fern.unfurlings), planting, lens), planting)
  dry(pen, pressed)
  tape(pen, planting)
  label(pen, pressed)
  if pressed.order_number is some(number) { stamp(pen, "No. {number}") }
}

// Fades the colors, browns the paper, and spots it with age.
fn dry(pen: CanvasRenderingContext2D, pressed: Specimen) {
  pen.save()
  pen.global_composite_operation = :color
  pen.fill_style = "rgb(150 120 50 / 0.3)"
  pen.fill_rect(0, 0, frame.width(), frame.height())

  pen.global_composite_operation = :multiply
  middle = frame.middle()
  browning = pen.create_radial_gradient(middle.x, middle.y, 220, middle.x, middle.y, 520)
  browning.add_color_stop(0, "#fdf9ee")
  browning.add_color_stop(1, "#e9d8b2")
  pen.fill_style = browning
  pen.fill_rect(0, 0, frame.width(), frame.height())

  var rng = random.new(pressed.name().bytes.sum(byte => Int(byte)))
  for _ in 0..70 {
    spot = Point { x: rng.float() * frame.width(), y: rng.float() * frame.height() }
    paint.disc(pen, spot, 0.5 + 4.0 * rng.float().powi(5), "rgb(170 120 50 / 0.13)")
  }

  pen.restore()
  outline(pen, frame.inset(14.0), 0.6)
}

fn tape(pen: CanvasRenderingContext2D, planting: Planting) {
  pen.save()
  pen.translate(planting.root.x, planting.root.y - planting.size * 0.04)
  pen.rotate(-0.12)
  pen.shadow_color = "rgb(70 50 10 / 0.3)"
  pen.shadow_blur = 2
  pen.fill_style = "rgb(252 246 225 / 0.8)"
  half_width = 22.0 + planting.size * 0.04
  pen.fill_rect(-half_width, -6, half_width * 2.0, 12)
  pen.restore()
}

fn label(pen: CanvasRenderingContext2D, pressed: Specimen) {
  pen.fill_style = "#fcf8ea"
  pen.fill_rect(label_frame.left, label_frame.top, label_frame.width(), label_frame.height())
  outline(pen, label_frame, 1.0)
  outline(pen, label_frame.inset(3.0), 0.4)

  pen.fill_style = ink
  (x, width) = (label_frame.middle().x, label_frame.width() - 24.0)
  pen.font = "13px {paint.serif}"
  var lines = particulars(pressed)

  // A line that's too wide gets squeezed, so a long list of words takes two. There's only room for
  // four lines, but a label that has four already is for an order, which allows few words.
  if lines.size < 4 and pen.measure_text(lines[0]).width > width {
    lines = halves(lines[0]) + lines[1..]
  }

  (title, first, spacing) = if lines.size <= 3 { (24.0, 49.0, 17.0) } else { (20.0, 41.0, 15.0) }
  for i, line in lines {
    pen.fill_text(line, x, label_frame.top + first + spacing * F64(i), width)
  }

  pen.font = "italic 20px {paint.serif}"
  pen.fill_text(pressed.name(), x, label_frame.top + title, width)
}

// Breaks a line between two of its words, with as many before the break as after, or one more.
fn halves(line: Str) -> List<Text> {
  parts = line.words().list()
  middle = parts.size.ceil_div(2)
  [parts[..middle].join(" "), parts[middle..].join(" ")]
}

// The lines of a label that go under the name.
pub fn particulars(pressed: Specimen) -> List<Text> {
  leaves = Census.of(pressed.fern).all_leaves().with_noun("leaf", "leaves")
  occasion = match pressed.order_number {
    some(number) => "Grown for {collectors.behind(number).name}"
    none => "Grown for pleasure"
  }

  var lines: List<Text> = [
    pressed.parentage(),
    "{leaves} after {pressed.fern.unfurlings.with_noun("unfurling")}",
    if pressed.day is some(day) { "{occasion}, {locale.date(day)}" } else { occasion },
  ]
  match pressed.hints {
    some(0) => lines.push("Grown unaided")
    some(hints) => lines.push("Grown with {hints.with_noun("hint")}")
    none => {}
  }

  lines
}

fn stamp(pen: CanvasRenderingContext2D, text: Str) {
  pen.save()
  pen.translate(100, label_frame.middle().y)
  pen.rotate(-0.2)
  pen.global_alpha = 0.75
  for radius in [40.0, 36.0] {
    pen.begin_path()
    pen.ellipse(0, 0, radius + 14.0, radius - 6.0, 0, 0, math.tau)
    pen.stroke_style = "#9a3f22"
    pen.line_width = 1.3
    pen.stroke()
  }

  pen.fill_style = "#9a3f22"
  pen.font = "bold 10px {paint.serif}"
  pen.fill_text("TO ORDER", 0, -11)
  pen.font = "bold 19px {paint.serif}"
  pen.fill_text(text, 0, 8)
  pen.restore()
}

fn outline(pen: CanvasRenderingContext2D, box: Rect, width: F64) {
  pen.stroke_style = ink
  pen.line_width = width
  pen.stroke_rect(box.left, box.top, box.width(), box.height())
}
