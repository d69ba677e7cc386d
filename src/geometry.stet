// Points and boxes on the page. They're measured in dots, which are tenths of a pixel.

pub data Point { x: Int, y: Int }

// The edges are part of it.
pub data Rect { left: Int, top: Int, right: Int, bottom: Int }

pub fn Point.moved(self, x: Int, y: Int) -> Point { Point { x: @x + x, y: @y + y } }

pub fn Rect.width(self) -> Int { @right - @left }

pub fn Rect.height(self) -> Int { @bottom - @top }

pub fn Rect.has(self, point: Point) -> Bool {
  @left <= point.x <= @right and @top <= point.y <= @bottom
}

// A negative margin shrinks it.
pub fn Rect.grown(self, margin: Int) -> Rect {
  Rect {
    left: @left - margin,
    top: @top - margin,
    right: @right + margin,
    bottom: @bottom + margin,
  }
}
