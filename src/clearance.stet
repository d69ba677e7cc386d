// Whether a line keeps out of a box.
import ./geometry { Point, Rect }

// The line through the points doesn't touch the box, at a point or anywhere between two.
pub spec fn stays_out(points: [Point], rect: Rect) -> Bool {
  every i in 1..points.size { passes_by(points[i - 1], points[i], rect) }
}

// The line is wholly to one side of the box, or the box is wholly to one side of the line.
spec fn passes_by(a: Point, b: Point, rect: Rect) -> Bool {
  top_left = exact_side(a, b, rect.left, rect.top)
  top_right = exact_side(a, b, rect.right, rect.top)
  bottom_left = exact_side(a, b, rect.left, rect.bottom)
  bottom_right = exact_side(a, b, rect.right, rect.bottom)
  (a.x < rect.left and b.x < rect.left)
    or (a.x > rect.right and b.x > rect.right)
    or (a.y < rect.top and b.y < rect.top)
    or (a.y > rect.bottom and b.y > rect.bottom)
    or (top_left > 0 and top_right > 0 and bottom_left > 0 and bottom_right > 0)
    or (top_left < 0 and top_right < 0 and bottom_left < 0 and bottom_right < 0)
}

spec fn exact_side(a: Point, b: Point, x: Int, y: Int) -> Int {
  (b.x - a.x) * (y - a.y) - (b.y - a.y) * (x - a.x)
}

// What `stays_out` means: the point that's `part / whole` of the way along any of the line's
// strokes isn't in the box. Both sides are multiplied by `whole`, so that nothing is rounded.
pub proof fn no_point_is_covered(points: [Point], rect: Rect, i: Int, part: Int, whole: Int) {
  require stays_out(points, rect), 1 <= i < points.size, 0 <= part <= whole, whole > 0

  spec a = points[i - 1]
  spec b = points[i]
  spec x = a.x * whole + (b.x - a.x) * part
  spec y = a.y * whole + (b.y - a.y) * part
  claim not is_inside(x, y, whole, rect)

  point_on_line_is_outside(a, b, rect, part, whole, x, y)
}

spec fn is_inside(x: Int, y: Int, whole: Int, rect: Rect) -> Bool {
  rect.left * whole <= x <= rect.right * whole and rect.top * whole <= y <= rect.bottom * whole
}

proof fn point_on_line_is_outside(
  a: Point,
  b: Point,
  rect: Rect,
  part: Int,
  whole: Int,
  x: Int,
  y: Int,
) {
  require passes_by(a, b, rect), 0 <= part <= whole, whole > 0
  require x == a.x * whole + (b.x - a.x) * part, y == a.y * whole + (b.y - a.y) * part
  claim not is_inside(x, y, whole, rect)

  if is_inside(x, y, whole, rect) {
    // The point is on the line, so the corners around it can't all be on one side.
    prove (b.x - a.x) * (y - a.y * whole) == (b.y - a.y) * (x - a.x * whole)

    // The left side of that equation lies between its values at the box's top and bottom.
    product_is_between(b.x - a.x, y - a.y * whole, rect.top - a.y, rect.bottom - a.y, whole)

    // The right side lies between its values at the box's left and right.
    product_is_between(b.y - a.y, x - a.x * whole, rect.left - a.x, rect.right - a.x, whole)
    corners_straddle(
      (b.x - a.x) * (y - a.y * whole),
      (b.x - a.x) * (rect.top - a.y),
      (b.x - a.x) * (rect.bottom - a.y),
      (b.y - a.y) * (rect.left - a.x),
      (b.y - a.y) * (rect.right - a.x),
      whole,
    )
  }
}

proof fn product_is_between(factor: Int, value: Int, low: Int, high: Int, whole: Int) {
  require whole > 0, low * whole <= value <= high * whole
  claim is_between(factor * value, factor * low, factor * high, whole)
}

spec fn is_between(value: Int, a: Int, b: Int, whole: Int) -> Bool {
  a * whole <= value <= b * whole or b * whole <= value <= a * whole
}

proof fn corners_straddle(value: Int, top: Int, bottom: Int, left: Int, right: Int, whole: Int) {
  require whole > 0, is_between(value, top, bottom, whole), is_between(value, left, right, whole)
  claim min(top, bottom) <= max(left, right) and min(left, right) <= max(top, bottom)
}

pub fn is_clear(points: [Point], rect: Rect) -> Bool {
  claim result == stays_out(points, rect)

  for i in 1..points.size {
    if touches(points[i - 1], points[i], rect) { return false }
  }

  true
}

fn touches(a: Point, b: Point, rect: Rect) -> Bool {
  claim result == not passes_by(a, b, rect)

  if max(a.x, b.x) < rect.left or min(a.x, b.x) > rect.right { return false }
  if max(a.y, b.y) < rect.top or min(a.y, b.y) > rect.bottom { return false }
  sides = [
    side(a, b, rect.left, rect.top),
    side(a, b, rect.right, rect.top),
    side(a, b, rect.left, rect.bottom),
    side(a, b, rect.right, rect.bottom),
  ]

  sides.any(each => each <= 0) and sides.any(each => each >= 0)
}

// Its sign says which side of the line from `a` to `b` the point is on.
fn side(a: Point, b: Point, x: Int, y: Int) -> Int {
  (b.x - a.x) * (y - a.y) - (b.y - a.y) * (x - a.x)
}

const square = Rect { left: 0, top: 0, right: 10, bottom: 10 }

expect not is_clear([Point { x: -5, y: 5 }, Point { x: 15, y: 6 }], square)
expect not is_clear([Point { x: -5, y: 5 }, Point { x: 5, y: -5 }], square)
expect is_clear([Point { x: -6, y: 5 }, Point { x: 5, y: -6 }], square)
