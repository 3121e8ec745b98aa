// The outline of each mark, and where its letter goes. paint.stet fills these paths and taps.stet
// tests them, so the two can't disagree. The larger a mark is, the more detail it gets.
import browser
import math { pi, tau }

import ./foliage { Foliage }
import ./geometry { Point, Pose }
import ./sketch { Mark }

// These are the lengths, in pixels, from which things are drawn in full and get their letters.
const shaped_leaf = 11.0
const coiled_bud = 3.0
pub const lettered_leaf = 36.0
const lettered_bud = 22.0
const lettered_frond = 90.0

// A browser won't set type as large as a leaf can be when it's magnified.
const largest_letter = 200.0

// What a mark is painted as.
pub type Shape = leaf | bud | speck | tag

// A round patch that has a letter printed on it.
pub data Badge { center: Point, radius: F64, type_size: F64 }

fn shape_of(mark: Mark) -> Shape? {
  match mark.kind {
    :leaf if mark.length >= shaped_leaf => :leaf
    :bud if mark.length >= coiled_bud => :bud
    :leaf | :bud | :tuft => :speck
    :tag if mark.length >= lettered_frond => :tag
    :tag => none
  }
}

// Visits the marks that are painted, from the lowest to the one on top. Tags lie over all the rest.
pub fn each_painted(marks: [Mark], visit: fn(Mark, Shape)) {
  for mark in marks {
    if shape_of(mark) is some(shape) and shape != :tag { visit(mark, shape) }
  }

  for mark in marks {
    if shape_of(mark) == :tag { visit(mark, :tag) }
  }
}

// Where a mark has its letter, if it's large enough to have one.
pub fn badge_of(mark: Mark, shape: Shape) -> Badge? {
  match shape {
    :leaf if mark.length >= lettered_leaf => {
      type_size = min(mark.length * 0.11 + 5.0, largest_letter)
      Badge { center: mark.pose.ahead(mark.length * 0.36), radius: type_size * 0.62, type_size }
    }
    :bud if mark.length >= lettered_bud => {
      eye = Pose { at: mark.pose.ahead(mark.length * 0.62), angle: mark.pose.angle + pi / 2.0 }
      Badge {
        center: eye.ahead(mark.length * 0.3 * mark.hand),
        radius: mark.length * 0.2,
        type_size: min(mark.length * 0.3, largest_letter),
      }
    }
    :tag => {
      inside = min(4.5 + mark.length * 0.014, 13.0)
      Badge { center: mark.tag_center(), radius: inside + 1.0, type_size: inside * 1.4 }
    }
    :leaf | :bud | :speck => none
  }
}

pub fn oval(pen: CanvasRenderingContext2D, mark: Mark) {
  middle = mark.pose.ahead(mark.length / 2.0)
  pen.begin_path()
  pen.ellipse(middle.x, middle.y, mark.length * 0.16, mark.length / 2.0, mark.pose.angle, 0, tau)
}

// Has the pen measure in the mark's own length, upward from its foot, curling to the right.
pub fn enter(pen: CanvasRenderingContext2D, mark: Mark) {
  pen.save()
  pen.translate(mark.pose.at.x, mark.pose.at.y)
  pen.rotate(mark.pose.angle)
  pen.scale(mark.length * mark.hand, -mark.length)
}

// How far a leaf's midrib has curved aside at some height.
pub fn sway(height: F64) -> F64 { 0.1 * height * height }

pub fn half_width(look: Foliage, height: F64) -> F64 {
  look.plumpness * (pi * height.pow(0.7)).sin().abs()
}

// Traces one side of a leaf, as a row of lobes that sweep toward its tip.
pub fn half_leaf(pen: CanvasRenderingContext2D, look: Foliage, side: F64) {
  step = 1.0 / F64(look.lobes)
  pen.begin_path()
  pen.move_to(0, 0)
  for lobe in 0..look.lobes - 1 {
    (low, high) = (F64(lobe) * step, F64(lobe + 1) * step)
    width = side * half_width(look, low + step / 2.0) * 1.35
    sweep = width.abs() * 0.35
    notch = side * half_width(look, high) * (1.0 - look.cut)
    pen.bezier_curve_to(
      sway(low) + width,
      low + sweep,
      sway(high) + width,
      high + sweep,
      sway(high) + notch,
      high,
    )
  }

  shoulder = 1.0 - step * 0.7
  pen.quadratic_curve_to(
    sway(shoulder) + side * half_width(look, shoulder) * 1.2,
    shoulder,
    sway(1.0),
    1,
  )
  pen.quadratic_curve_to(-side * 0.012, 0.5, 0, 0)
}

pub fn coil(pen: CanvasRenderingContext2D, mark: Mark) {
  steps = (mark.length * 1.5).to_int_clamped(7, 70)
  pen.begin_path()
  pen.move_to(0, 0)
  for i in 0..=steps {
    wound = F64(i) / F64(steps)
    radius = 0.34 * (1.0 - 0.8 * wound)
    pen.line_to(0.3 - radius * (wound * 10.5).cos(), 0.62 + radius * (wound * 10.5).sin())
  }
}

pub fn coil_width(mark: Mark) -> F64 {
  if mark.length >= lettered_bud { 0.075 } else { 0.11 }
}
