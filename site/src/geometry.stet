// Points and directions on a canvas, where y grows downward and angles turn clockwise from up.

pub data Point { x: F64, y: F64 }

pub fn Point.distance_to(self, other: Point) -> F64 { (@x - other.x).hypot(@y - other.y) }

// A place, and the way that something there is pointing.
pub data Pose { at: Point, angle: F64 }

pub fn Pose.turned(self, turn: F64) -> Pose { Pose { at: @at, angle: @angle + turn } }

pub fn Pose.ahead(self, distance: F64) -> Point {
  Point { x: @at.x + distance * @angle.sin(), y: @at.y - distance * @angle.cos() }
}

// Moves along an arc, turning by `turn` on the way.
pub fn Pose.curved(self, distance: F64, turn: F64) -> Pose {
  Pose { at: @turned(turn / 2.0).ahead(distance), angle: @angle + turn }
}

pub data Rect { left: F64, top: F64, right: F64, bottom: F64 }

pub fn Rect.sized(width: F64, height: F64) -> Rect {
  Rect { left: 0.0, top: 0.0, right: width, bottom: height }
}

pub fn Rect.width(self) -> F64 { @right - @left }
pub fn Rect.height(self) -> F64 { @bottom - @top }

pub fn Rect.middle(self) -> Point {
  Point { x: (@left + @right) / 2.0, y: (@top + @bottom) / 2.0 }
}

pub fn Rect.inset(self, margin: F64) -> Rect {
  Rect {
    left: @left + margin,
    top: @top + margin,
    right: @right - margin,
    bottom: @bottom - margin,
  }
}

pub fn Rect.is_within(self, distance: F64, point: Point) -> Bool {
  @left - distance <= point.x <= @right + distance
    and @top - distance <= point.y <= @bottom + distance
}

// Grows just enough to hold a circle.
pub fn Rect.include(edit self, center: Point, radius: F64) {
  @left = min(@left, center.x - radius)
  @top = min(@top, center.y - radius)
  @right = max(@right, center.x + radius)
  @bottom = max(@bottom, center.y + radius)
}
