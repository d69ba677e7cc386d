// Points and boxes on the page. They're measured in dots, which are tenths of a pixel.
import math { tau }

pub data Point { x: Int, y: Int }

// The edges are part of it.
pub data Rect { left: Int, top: Int, right: Int, bottom: Int }

pub fn Point.moved(self, x: Int, y: Int) -> Point { Point { x: @x + x, y: @y + y } }

// The point at this distance, `turn` of the way round clockwise from straight up.
pub fn Point.toward(self, turn: F64, distance: F64) -> Point {
  @moved(rounded(distance * (tau * turn).sin()), rounded(-distance * (tau * turn).cos()))
}

pub fn Point.heading_to(self, other: Point) -> F64 {
  F64(other.x - @x).atan2(F64(@y - other.y)) / tau
}

pub fn rounded(number: F64) -> Int {
  claim (if result > 0 { number > 0.0 }) and (if result < 0 { number < 0.0 })

  number.round().to_int() else panic("it is finite")
}

pub fn Rect.around(center: Point, width: Int, height: Int) -> Rect {
  (left, top) = (center.x - width / 2, center.y - height / 2)
  Rect { left, top, right: left + width, bottom: top + height }
}

pub fn Rect.corner(self) -> Point { Point { x: @left, y: @top } }

pub fn Rect.center(self) -> Point { Point { x: (@left + @right) / 2, y: (@top + @bottom) / 2 } }

pub fn Rect.width(self) -> Int { @right - @left }

pub fn Rect.height(self) -> Int { @bottom - @top }

pub fn Rect.has(self, point: Point) -> Bool {
  @left <= point.x <= @right and @top <= point.y <= @bottom
}

pub fn Rect.holds(self, other: Rect) -> Bool {
  @left <= other.left and other.right <= @right and @top <= other.top and other.bottom <= @bottom
}

pub fn Rect.overlaps(self, other: Rect) -> Bool {
  @left <= other.right and other.left <= @right and @top <= other.bottom and other.top <= @bottom
}

pub fn Rect.nearest_to(self, point: Point) -> Point {
  Point { x: point.x.clamp(@left, @right), y: point.y.clamp(@top, @bottom) }
}

// A negative margin shrinks it.
pub fn Rect.grown(self, margin: Int) -> Rect {
  Rect {
    left: @left - margin,
    top: @top - margin,
    right: @right + margin,
    bottom: @bottom + margin,
  }
}

// The claims about labels rest on these.
const square = Rect { left: 0, top: 0, right: 10, bottom: 10 }

test "boxes overlap if they share a point" (x: i8, y: i8) {
  other = Rect.around(Point { x, y }, 4, 6)
  expect square.overlaps(other) == (-2 <= x <= 12 and -3 <= y <= 13)
  expect square.grown(1).has(Point { x, y }) == (-1 <= x <= 11 and -1 <= y <= 11)
}
