// Paints a sketch on a canvas, and tells what's painted where. The larger something is, the more
// detail it gets.
import browser
import math { pi, tau }

import ./foliage { Foliage }
import ./geometry { Point, Pose, Rect }
import ./sketch { Mark, Planting, Sketch, Stem }
import ./words { Letter }

pub const paper = "#f7f1df"

pub const serif =
  "'Iowan Old Style', 'Palatino Linotype', Palatino, Georgia, 'Liberation Serif', serif"

const stem_color = "#59602c"
const root_color = "#7b6142"

// These are the lengths, in pixels, from which things are drawn in full and get their letters.
const shaped_leaf = 11.0
const coiled_bud = 3.0
const lettered_leaf = 36.0
const lettered_bud = 22.0
const lettered_frond = 90.0

// A browser won't set type as large as a leaf can be when it's magnified.
const largest_letter = 200.0

// A tap may miss by this many pixels.
const widest_miss = 10

// What a mark is painted as.
type Shape = leaf | bud | speck | tag

// A round patch that has a letter printed on it.
data Badge { center: Point, radius: F64, type_size: F64 }

fn shape_of(mark: Mark) -> Shape? {
  match mark.kind {
    :leaf if mark.length >= shaped_leaf => :leaf
    :bud if mark.length >= coiled_bud => :bud
    :leaf | :bud | :tuft => :speck
    :foot if mark.length >= lettered_frond => :tag
    :foot => none
  }
}

// Visits the marks that are painted, from the lowest to the one on top. Tags lie over all the rest.
fn each_painted(marks: [Mark], visit: fn(Mark, Shape)) {
  for mark in marks {
    if shape_of(mark) is some(shape) and shape != :tag { visit(mark, shape) }
  }

  for mark in marks {
    if shape_of(mark) == :tag { visit(mark, :tag) }
  }
}

// Gives a canvas as many pixels as the screen has for it, and returns a pen that measures in CSS
// pixels, on a blank page.
pub fn fresh_pen(
  canvas: HTMLCanvasElement,
  frame: Rect,
  density: F64,
) -> CanvasRenderingContext2D? {
  canvas.width = (frame.width() * density).round()
  canvas.height = (frame.height() * density).round()
  pen = try canvas.get_context("2d")
  pen.scale(density, density)
  pen.fill_style = paper
  pen.fill_rect(0, 0, frame.width() + 1.0, frame.height() + 1.0)
  pen
}

pub fn fern(pen: CanvasRenderingContext2D, drawn: Sketch, planting: Planting) {
  pen.line_cap = :round
  pen.text_align = :center
  pen.text_baseline = :middle
  roots(pen, planting)
  pen.stroke_style = stem_color
  for part in drawn.stems { stem(pen, part) }
  each_painted(drawn.marks, (mark, shape) => match shape {
    :leaf => leaf(pen, mark)
    :bud => bud(pen, mark)
    :speck => speck(pen, mark)
    :tag => tag(pen, mark)
  })
}

// The letter of whatever is painted on top at a point, or else of the nearest that it just misses.
pub fn letter_at(drawn: Sketch, point: Point) -> Letter? {
  pen = try document.create_element("canvas").get_context("2d")
  pen.line_cap = :round
  pen.line_join = :round

  // Nothing is painted further from its foot than a little over its length.
  near =
    drawn.marks.filter(it => it.pose.at.distance_to(point) <= it.length * 1.2 + F64(widest_miss))
  for miss in 0..=widest_miss {
    var found: Letter? = none
    each_painted(near, (mark, shape) => {
      if is_within(pen, mark, shape, point, F64(miss)) { found = mark.letter }
    })

    if found is not none { return found }
  }

  none
}

// Whether a point is on a mark's paint, or no more than `miss` pixels from it. The mark is traced
// just as it is for painting, so that the two can't disagree.
fn is_within(
  pen: CanvasRenderingContext2D,
  mark: Mark,
  shape: Shape,
  point: Point,
  miss: F64,
) -> Bool {
  if badge_of(mark, shape) is some(badge)
      and badge.center.distance_to(point) <= badge.radius + miss {
    return true
  }

  match shape {
    :leaf => [-1.0, 1.0].any(side => {
      enter(pen, mark)
      half_leaf(pen, foliage.of(mark.letter), side)
      pen.restore()
      is_in_path(pen, point, miss)
    })
    :bud => {
      enter(pen, mark)
      coil(pen, mark)
      pen.restore()
      is_by_path(pen, point, mark.length * coil_width(mark) / 2.0 + miss)
    }
    :speck => {
      oval(pen, mark)
      is_in_path(pen, point, miss)
    }
    :tag => false
  }
}

fn is_in_path(pen: CanvasRenderingContext2D, point: Point, miss: F64) -> Bool {
  pen.is_point_in_path(point.x, point.y) or (miss > 0.0 and is_by_path(pen, point, miss))
}

fn is_by_path(pen: CanvasRenderingContext2D, point: Point, distance: F64) -> Bool {
  pen.line_width = distance * 2.0
  pen.is_point_in_stroke(point.x, point.y)
}

fn roots(pen: CanvasRenderingContext2D, planting: Planting) {
  pen.stroke_style = root_color
  for i in 0..11 {
    var pose = Pose { at: planting.root, angle: pi + (F64(i) - 5.0) * 0.26 }
    for step in 0..6 {
      next = pose.curved(
        planting.size * (0.008 + 0.002 * F64(i * 7 % 4)),
        F64(i * 5 + step * 2).sin() * 0.6,
      )
      stem(pen, Stem { from: pose, to: next, width: planting.size * 0.0007 * F64(7 - step) })
      pose = next
    }
  }
}

fn stem(pen: CanvasRenderingContext2D, part: Stem) {
  bend = part.from.ahead(part.from.at.distance_to(part.to.at) / 2.0)
  pen.line_width = max(part.width, 0.45)
  pen.begin_path()
  pen.move_to(part.from.at.x, part.from.at.y)
  pen.quadratic_curve_to(bend.x, bend.y, part.to.at.x, part.to.at.y)
  pen.stroke()
}

fn speck(pen: CanvasRenderingContext2D, mark: Mark) {
  pen.fill_style = foliage.of(mark.letter).color
  oval(pen, mark)
  pen.fill()
}

fn oval(pen: CanvasRenderingContext2D, mark: Mark) {
  middle = mark.pose.ahead(mark.length / 2.0)
  pen.begin_path()
  pen.ellipse(middle.x, middle.y, mark.length * 0.16, mark.length / 2.0, mark.pose.angle, 0, tau)
}

// Has the pen measure in the mark's own length, upward from its foot, curling to the right.
fn enter(pen: CanvasRenderingContext2D, mark: Mark) {
  pen.save()
  pen.translate(mark.pose.at.x, mark.pose.at.y)
  pen.rotate(mark.pose.angle)
  pen.scale(mark.length * mark.hand, -mark.length)
}

fn leaf(pen: CanvasRenderingContext2D, mark: Mark) {
  look = foliage.of(mark.letter)
  enter(pen, mark)
  half_leaf(pen, look, -1.0)
  pen.fill_style = look.color
  pen.fill()
  half_leaf(pen, look, 1.0)
  pen.fill()

  // One half catches the light.
  pen.fill_style = "rgb(255 250 190 / 0.17)"
  pen.fill()
  if mark.length >= lettered_leaf { veins(pen, look) }
  pen.restore()

  badge = badge_of(mark, :leaf) else return
  disc(pen, badge.center, badge.radius, look.color)
  capital(pen, mark, badge, paper)
}

// How far a leaf's midrib has curved aside at some height.
fn sway(height: F64) -> F64 { 0.1 * height * height }

fn half_width(look: Foliage, height: F64) -> F64 {
  look.plumpness * (pi * height.pow(0.7)).sin().abs()
}

// Traces one side of a leaf, as a row of lobes that sweep toward its tip.
fn half_leaf(pen: CanvasRenderingContext2D, look: Foliage, side: F64) {
  step = 1.0 / F64(look.lobes)
  pen.begin_path()
  pen.move_to(0, 0)
  for lobe in 0..look.lobes - 1 {
    (low, high) = (F64(lobe) * step, F64(lobe + 1) * step)
    width = side * half_width(look, low + step / 2.0) * 1.35
    sweep = width.abs() * 0.35
    notch = side * half_width(look, high) * (1.0 - look.cut)
    pen.bezier_curve_to(
      sway(low) + width,
      low + sweep,
      sway(high) + width,
      high + sweep,
      sway(high) + notch,
      high,
    )
  }

  shoulder = 1.0 - step * 0.7
  pen.quadratic_curve_to(
    sway(shoulder) + side * half_width(look, shoulder) * 1.2,
    shoulder,
    sway(1.0),
    1,
  )
  pen.quadratic_curve_to(-side * 0.012, 0.5, 0, 0)
}

fn veins(pen: CanvasRenderingContext2D, look: Foliage) {
  pen.begin_path()
  pen.move_to(0, 0)
  pen.quadratic_curve_to(0, 0.5, sway(1.0), 1)
  for lobe in 0..look.lobes - 1 {
    height = (F64(lobe) + 0.5) / F64(look.lobes)
    width = half_width(look, height)
    for side in [-0.85, 0.85] {
      pen.move_to(sway(height - 0.04), height - 0.04)
      pen.line_to(sway(height) + side * width, height + width * 0.24)
    }
  }

  pen.line_width = 0.007
  pen.stroke_style = "rgb(255 250 220 / 0.35)"
  pen.stroke()
}

// A bud is a fiddlehead: a short stalk that winds into a coil.
fn bud(pen: CanvasRenderingContext2D, mark: Mark) {
  color = foliage.of(mark.letter).color
  enter(pen, mark)
  coil(pen, mark)
  pen.line_width = coil_width(mark)
  pen.line_join = :round
  pen.stroke_style = color
  pen.stroke()
  pen.restore()

  badge = badge_of(mark, :bud) else return
  disc(pen, badge.center, badge.radius, color)
  capital(pen, mark, badge, paper)
}

fn coil(pen: CanvasRenderingContext2D, mark: Mark) {
  steps = (mark.length * 1.5).to_int_clamped(7, 70)
  pen.begin_path()
  pen.move_to(0, 0)
  for i in 0..=steps {
    wound = F64(i) / F64(steps)
    radius = 0.34 * (1.0 - 0.8 * wound)
    pen.line_to(0.3 - radius * (wound * 10.5).cos(), 0.62 + radius * (wound * 10.5).sin())
  }
}

fn coil_width(mark: Mark) -> F64 {
  if mark.length >= lettered_bud { 0.075 } else { 0.11 }
}

// A frond wears its letter where it branches off.
fn tag(pen: CanvasRenderingContext2D, mark: Mark) {
  color = foliage.of(mark.letter).color
  badge = badge_of(mark, :tag) else return
  disc(pen, badge.center, badge.radius, color)
  disc(pen, badge.center, badge.radius - 1.0, paper)
  capital(pen, mark, badge, color)
}

// Where a mark has its letter, if it's large enough to have one.
fn badge_of(mark: Mark, shape: Shape) -> Badge? {
  match shape {
    :leaf if mark.length >= lettered_leaf => {
      type_size = min(mark.length * 0.11 + 5.0, largest_letter)
      Badge { center: mark.pose.ahead(mark.length * 0.36), radius: type_size * 0.62, type_size }
    }
    :bud if mark.length >= lettered_bud => {
      eye = Pose { at: mark.pose.ahead(mark.length * 0.62), angle: mark.pose.angle + pi / 2.0 }
      Badge {
        center: eye.ahead(mark.length * 0.3 * mark.hand),
        radius: mark.length * 0.2,
        type_size: min(mark.length * 0.3, largest_letter),
      }
    }
    :tag => {
      inside = min(4.5 + mark.length * 0.014, 13.0)
      Badge { center: mark.middle(), radius: inside + 1.0, type_size: inside * 1.4 }
    }
    :leaf | :bud | :speck => none
  }
}

pub fn disc(pen: CanvasRenderingContext2D, center: Point, radius: F64, color: Str) {
  pen.fill_style = color
  pen.begin_path()
  pen.arc(center.x, center.y, radius, 0, tau)
  pen.fill()
}

fn capital(pen: CanvasRenderingContext2D, mark: Mark, badge: Badge, color: Str) {
  pen.font = "bold {badge.type_size.round()}px {serif}"
  pen.fill_style = color
  pen.fill_text(mark.letter.capital(), badge.center.x, badge.center.y + badge.type_size * 0.06)
}
