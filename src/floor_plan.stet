// Finds room on the floor for labels, off the trail and off each other.
import math { tau }
import ./clearance { is_clear, stays_out }
import ./geometry { Point, Rect }

// How far labels keep from the middle of the chalk line. That also clears the small marks on it.
pub const elbow_room = 110

// `strings` are other lines to keep off, such as those that tie labels to the trail.
pub type FloorPlan {
  floor: Rect,
  pub readonly trail: List<Point>,
  pub readonly labels: List<Rect> = [],
  props: List<Rect> = [],
  strings: List<List<Point>> = [],
}
  claim every label in @labels { stays_out(@trail, label.grown(elbow_room)) }

pub fn FloorPlan.new(floor: Rect, take trail: List<Point>) -> FloorPlan {
  FloorPlan { floor, trail }
}

pub fn FloorPlan.add_prop(edit self, prop: Rect) { @props.push(prop) }

pub fn FloorPlan.add_string(edit self, take points: List<Point>) { @strings.push(points) }

// Room for something that belongs to the point `anchor`, between `nearest` and `farthest` from it.
// Of the places that are equally near, the one closest to the direction `turn` is best.
pub data Request {
  anchor: Point,
  width: Int,
  height: Int,
  nearest: Int = 200,
  farthest: Int = 12_000,
  turn: F64 = 0.0,
}

// Places are tried in rings around the anchor, about this far apart.
const search_step = 80

// Takes the nearest free place, or returns none if there isn't one.
pub fn FloorPlan.place(edit self, request: Request) -> Rect? {
  claim if result is some(rect) {
    @labels == old @labels + [rect]
      and rect.width() == request.width
      and rect.height() == request.height
      and every other in old @labels { not rect.overlaps(other) }
  }

  claim @trail == old @trail

  rect = try @find_room(request)
  @labels.push(rect)
  @add_string([request.anchor, rect.nearest_to(request.anchor)])
  rect
}

fn FloorPlan.find_room(self, request: Request) -> Rect? {
  claim if result is some(rect) {
    stays_out(@trail, rect.grown(elbow_room))
      and rect.width() == request.width
      and rect.height() == request.height
      and every other in @labels { not rect.overlaps(other) }
  }

  // A string that crosses another label is untidy, but it's better than leaving this one out.
  for may_cross in [false, true] {
    for distance in request.nearest..request.farthest by search_step {
      directions = 48 + 3 * distance / search_step
      for i in 0..directions {
        swing = F64(if i % 2 == 0 { i / 2 } else { -(i + 1) / 2 }) / F64(directions)
        rect = request.candidate(request.turn + swing, distance)
        string = [request.anchor, rect.nearest_to(request.anchor)]
        is_tidy = may_cross or @labels.all(other => is_clear(string, other))
        if is_tidy and @is_free(rect) { return rect }
      }
    }
  }

  none
}

// The box whose edge is `distance` from the anchor, in this direction.
fn Request.candidate(self, turn: F64, distance: Int) -> Rect {
  claim result.width() == @width and result.height() == @height

  to_side = F64(@width) / 2.0 / (tau * turn).sin().abs()
  to_end = F64(@height) / 2.0 / (tau * turn).cos().abs()
  Rect.around(@anchor.toward(turn, F64(distance) + min(to_side, to_end)), @width, @height)
}

// Whether the floor is bare of the trail around this point.
pub fn FloorPlan.is_bare(self, point: Point, radius: Int) -> Bool {
  rect = Rect.around(point, 2 * radius, 2 * radius)
  @floor.holds(rect) and is_clear(@trail, rect)
}

fn FloorPlan.is_free(self, rect: Rect) -> Bool {
  spaced = rect.grown(elbow_room / 2)
  @floor.holds(spaced)
    and not @labels.any(other => spaced.overlaps(other))
    and not @props.any(prop => rect.overlaps(prop))
    and @strings.all(string => is_clear(string, spaced))
    and is_clear(@trail, rect.grown(elbow_room))
}
