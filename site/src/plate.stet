// Paints a specimen as a herbarium sheet: dried, taped down and labeled.
import browser
import math
import random

import ./geometry { Point, Rect }
import ./label
import ./paint
import ./sketch { Lens, Planting }
import ./specimen { Specimen }

const frame = Rect.sized(600.0, 760.0)
const bed = Rect { left: 30.0, top: 34.0, right: 570.0, bottom: 622.0 }
const ink = "#3d3421"

// `density` is how many of the canvas's pixels go to each of the sheet's 600 across.
pub fn draw(canvas: HTMLCanvasElement, pressed: Specimen, density: F64) {
  pen = paint.fresh_pen(canvas, frame, density) else return
  planting = sketch.fit(pressed.fern, bed)
  lens = Lens { window: frame, detail: sketch.fine_detail / density.sqrt() }
  paint.fern(pen, sketch.of(pressed.fern, F64(pressed.fern.unfurlings), planting, lens), planting)
  dry(pen, pressed)
  tape(pen, planting)
  paste_label(pen, pressed)
  if pressed.order_number is some(number) { stamp(pen, "No. {number}") }
}

// Fades the colors, browns the paper, and spots it with age.
fn dry(pen: CanvasRenderingContext2D, pressed: Specimen) {
  pen.save()
  pen.global_composite_operation = :color
  pen.fill_style = "rgb(150 120 50 / 0.3)"
  pen.fill_rect(0, 0, frame.width(), frame.height())

  pen.global_composite_operation = :multiply
  middle = frame.middle()
  browning = pen.create_radial_gradient(middle.x, middle.y, 220, middle.x, middle.y, 520)
  browning.add_color_stop(0, "#fdf9ee")
  browning.add_color_stop(1, "#e9d8b2")
  pen.fill_style = browning
  pen.fill_rect(0, 0, frame.width(), frame.height())

  var rng = random.new(pressed.name().bytes.sum(byte => Int(byte)))
  for _ in 0..70 {
    spot = Point { x: rng.float() * frame.width(), y: rng.float() * frame.height() }
    paint.disc(pen, spot, 0.5 + 4.0 * rng.float().powi(5), "rgb(170 120 50 / 0.13)")
  }

  pen.restore()
  outline(pen, frame.inset(14.0), 0.6)
}

fn tape(pen: CanvasRenderingContext2D, planting: Planting) {
  pen.save()
  pen.translate(planting.root.x, planting.root.y - planting.size * 0.04)
  pen.rotate(-0.12)
  pen.shadow_color = "rgb(70 50 10 / 0.3)"
  pen.shadow_blur = 2
  pen.fill_style = "rgb(252 246 225 / 0.8)"
  half_width = 22.0 + planting.size * 0.04
  pen.fill_rect(-half_width, -6, half_width * 2.0, 12)
  pen.restore()
}

fn paste_label(pen: CanvasRenderingContext2D, pressed: Specimen) {
  pen.fill_style = "#fcf8ea"
  pen.fill_rect(label.frame.left, label.frame.top, label.frame.width(), label.frame.height())
  outline(pen, label.frame, 1.0)
  outline(pen, label.frame.inset(3.0), 0.4)

  pen.fill_style = ink
  pen.font = "13px {paint.serif}"
  layout = label.lay_out(pressed, text => pen.measure_text(text).width)
  for line in layout.particulars { write(pen, line) }
  pen.font = "italic 20px {paint.serif}"
  write(pen, layout.name)
}

fn write(pen: CanvasRenderingContext2D, line: label.Line) {
  pen.fill_text(line.text, line.middle.x, line.middle.y, label.text_width)
}

fn stamp(pen: CanvasRenderingContext2D, text: Str) {
  pen.save()
  pen.translate(100, label.frame.middle().y)
  pen.rotate(-0.2)
  pen.global_alpha = 0.75
  for radius in [40.0, 36.0] {
    pen.begin_path()
    pen.ellipse(0, 0, radius + 14.0, radius - 6.0, 0, 0, math.tau)
    pen.stroke_style = "#9a3f22"
    pen.line_width = 1.3
    pen.stroke()
  }

  pen.fill_style = "#9a3f22"
  pen.font = "bold 10px {paint.serif}"
  pen.fill_text("TO ORDER", 0, -11)
  pen.font = "bold 19px {paint.serif}"
  pen.fill_text(text, 0, 8)
  pen.restore()
}

fn outline(pen: CanvasRenderingContext2D, box: Rect, width: F64) {
  pen.stroke_style = ink
  pen.line_width = width
  pen.stroke_rect(box.left, box.top, box.width(), box.height())
}
