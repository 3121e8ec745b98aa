// Paints a sketch on a canvas.
import browser
import math { pi, tau }

import ./foliage { Foliage }
import ./geometry { Point, Pose, Rect }
import ./shapes { Badge, half_width, sway }
import ./sketch { Mark, Planting, Sketch, Stem }

pub const paper = "#f7f1df"

pub const serif =
  "'Iowan Old Style', 'Palatino Linotype', Palatino, Georgia, 'Liberation Serif', serif"

const stem_color = "#59602c"
const root_color = "#7b6142"

// Gives a canvas as many pixels as the screen has for it, and returns a pen that measures in CSS
// pixels, on a blank page.
pub fn fresh_pen(
  canvas: HTMLCanvasElement,
  frame: Rect,
  density: F64,
) -> CanvasRenderingContext2D? {
  canvas.width = (frame.width() * density).round()
  canvas.height = (frame.height() * density).round()
  pen = try canvas.get_context("2d")
  pen.scale(density, density)
  pen.fill_style = paper
  pen.fill_rect(0, 0, frame.width() + 1.0, frame.height() + 1.0)
  pen
}

pub fn fern(pen: CanvasRenderingContext2D, drawn: Sketch, planting: Planting) {
  pen.line_cap = :round
  pen.text_align = :center
  pen.text_baseline = :middle
  roots(pen, planting)
  pen.stroke_style = stem_color
  for part in drawn.stems { stem(pen, part) }
  shapes.each_painted(drawn.marks, (mark, shape) => match shape {
    :leaf => leaf(pen, mark)
    :bud => bud(pen, mark)
    :speck => speck(pen, mark)
    :tag => tag(pen, mark)
  })
}

fn roots(pen: CanvasRenderingContext2D, planting: Planting) {
  pen.stroke_style = root_color
  for i in 0..11 {
    var pose = Pose { at: planting.root, angle: pi + (F64(i) - 5.0) * 0.26 }
    for step in 0..6 {
      next = pose.curved(
        planting.size * (0.008 + 0.002 * F64(i * 7 % 4)),
        F64(i * 5 + step * 2).sin() * 0.6,
      )
      stem(pen, Stem { from: pose, to: next, width: planting.size * 0.0007 * F64(7 - step) })
      pose = next
    }
  }
}

fn stem(pen: CanvasRenderingContext2D, part: Stem) {
  bend = part.from.ahead(part.from.at.distance_to(part.to.at) / 2.0)
  pen.line_width = max(part.width, 0.45)
  pen.begin_path()
  pen.move_to(part.from.at.x, part.from.at.y)
  pen.quadratic_curve_to(bend.x, bend.y, part.to.at.x, part.to.at.y)
  pen.stroke()
}

fn speck(pen: CanvasRenderingContext2D, mark: Mark) {
  pen.fill_style = foliage.of(mark.letter).color
  shapes.oval(pen, mark)
  pen.fill()
}

fn leaf(pen: CanvasRenderingContext2D, mark: Mark) {
  look = foliage.of(mark.letter)
  shapes.enter(pen, mark)
  shapes.half_leaf(pen, look, -1.0)
  pen.fill_style = look.color
  pen.fill()
  shapes.half_leaf(pen, look, 1.0)
  pen.fill()

  // One half catches the light.
  pen.fill_style = "rgb(255 250 190 / 0.17)"
  pen.fill()
  if mark.length >= shapes.lettered_leaf { veins(pen, look) }
  pen.restore()

  badge = shapes.badge_of(mark, :leaf) else return
  disc(pen, badge.center, badge.radius, look.color)
  capital(pen, mark, badge, paper)
}

fn veins(pen: CanvasRenderingContext2D, look: Foliage) {
  pen.begin_path()
  pen.move_to(0, 0)
  pen.quadratic_curve_to(0, 0.5, sway(1.0), 1)
  for lobe in 0..look.lobes - 1 {
    height = (F64(lobe) + 0.5) / F64(look.lobes)
    width = half_width(look, height)
    for side in [-0.85, 0.85] {
      pen.move_to(sway(height - 0.04), height - 0.04)
      pen.line_to(sway(height) + side * width, height + width * 0.24)
    }
  }

  pen.line_width = 0.007
  pen.stroke_style = "rgb(255 250 220 / 0.35)"
  pen.stroke()
}

// A bud is a fiddlehead: a short stalk that winds into a coil.
fn bud(pen: CanvasRenderingContext2D, mark: Mark) {
  color = foliage.of(mark.letter).color
  shapes.enter(pen, mark)
  shapes.coil(pen, mark)
  pen.line_width = shapes.coil_width(mark)
  pen.line_join = :round
  pen.stroke_style = color
  pen.stroke()
  pen.restore()

  badge = shapes.badge_of(mark, :bud) else return
  disc(pen, badge.center, badge.radius, color)
  capital(pen, mark, badge, paper)
}

// A frond wears its letter where it branches off.
fn tag(pen: CanvasRenderingContext2D, mark: Mark) {
  color = foliage.of(mark.letter).color
  badge = shapes.badge_of(mark, :tag) else return
  disc(pen, badge.center, badge.radius, color)
  disc(pen, badge.center, badge.radius - 1.0, paper)
  capital(pen, mark, badge, color)
}

pub fn disc(pen: CanvasRenderingContext2D, center: Point, radius: F64, color: Str) {
  pen.fill_style = color
  pen.begin_path()
  pen.arc(center.x, center.y, radius, 0, tau)
  pen.fill()
}

fn capital(pen: CanvasRenderingContext2D, mark: Mark, badge: Badge, color: Str) {
  pen.font = "bold {badge.type_size.round()}px {serif}"
  pen.fill_style = color
  pen.fill_text(mark.letter.capital(), badge.center.x, badge.center.y + badge.type_size * 0.06)
}
