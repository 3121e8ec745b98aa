// Finds what a tap on a painted fern is on.
import browser

import ./foliage
import ./geometry { Point }
import ./shapes { Shape }
import ./sketch { Mark, Sketch }
import ./words { Letter }

// A tap may miss by this many pixels.
const widest_miss = 10

// The letter of whatever is painted on top at a point, or else of the nearest that it just misses.
pub fn letter_at(drawn: Sketch, point: Point) -> Letter? {
  pen = try document.create_element("canvas").get_context("2d")
  pen.line_cap = :round
  pen.line_join = :round

  // Nothing is painted further from its foot than a little over its length.
  near =
    drawn.marks.filter(it => it.pose.at.distance_to(point) <= it.length * 1.2 + F64(widest_miss))
  for miss in 0..=widest_miss {
    var found: Letter? = none
    shapes.each_painted(near, (mark, shape) => {
      if is_on_mark(pen, mark, shape, point, F64(miss)) { found = mark.letter }
    })

    if found is not none { return found }
  }

  none
}

// Whether a point is on a mark's paint, or no more than `miss` pixels from it.
fn is_on_mark(
  pen: CanvasRenderingContext2D,
  mark: Mark,
  shape: Shape,
  point: Point,
  miss: F64,
) -> Bool {
  if shapes.badge_of(mark, shape) is some(badge)
      and badge.center.distance_to(point) <= badge.radius + miss {
    return true
  }

  match shape {
    :leaf => [-1.0, 1.0].any(side => {
      shapes.enter(pen, mark)
      shapes.half_leaf(pen, foliage.of(mark.letter), side)
      pen.restore()
      is_in_path(pen, point, miss)
    })
    :bud => {
      shapes.enter(pen, mark)
      shapes.coil(pen, mark)
      pen.restore()
      is_by_path(pen, point, mark.length * shapes.coil_width(mark) / 2.0 + miss)
    }
    :speck => {
      shapes.oval(pen, mark)
      is_in_path(pen, point, miss)
    }
    :tag => false
  }
}

fn is_in_path(pen: CanvasRenderingContext2D, point: Point, miss: F64) -> Bool {
  pen.is_point_in_path(point.x, point.y) or (miss > 0.0 and is_by_path(pen, point, miss))
}

fn is_by_path(pen: CanvasRenderingContext2D, point: Point, distance: F64) -> Bool {
  pen.line_width = distance * 2.0
  pen.is_point_in_stroke(point.x, point.y)
}
