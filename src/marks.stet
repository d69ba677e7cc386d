// What's drawn on the trail itself, and the tags that explain it.
import markup
import ./colors
import ./geometry { Point, Rect }
import ./lettering { Words }

// A crossed ring at each point. `radius` has to be under the floor plan's elbow room.
pub fn draw_gaps(points: [Point], radius: Int) -> Html {
  arm = radius * 2 / 5
  var path = ""
  for at in Set.of(points) {
    path.add(
      "M{at.x - radius} {at.y}a{radius} {radius} 0 1 0 {2 * radius} 0a{radius} {radius} 0 1 0 {-2 * radius} 0"
    )
    path.add("M{at.x - arm} {at.y - arm}l{2 * arm} {2 * arm}m0 {-2 * arm}l{-2 * arm} {2 * arm}")
  }

  if path.is_empty() { return "" }
  """
    <path class="gaps" d="{path}" fill="{colors.missing}" stroke="{colors.white_chalk}" stroke-width="{radius / 5}"/>

    """
}

pub fn draw_start(at: Point, radius: Int) -> Html {
  """
    <circle class="start" cx="{at.x}" cy="{at.y}" r="{radius}" fill="{colors.slate}" stroke="{colors.white_chalk}" stroke-width="{radius / 3}"/>

    """
}

// Dashes from the end of the trail to the mixer's feet.
pub fn draw_hops(end: Point, feet: Point) -> Html {
  """
    <path d="M{end.x} {end.y}L{feet.x} {feet.y}" stroke="{colors.white_chalk}" stroke-width="22" stroke-dasharray="50 70" opacity="0.7"/>
    <circle class="end" cx="{end.x}" cy="{end.y}" r="48" fill="{colors.white_chalk}"/>

    """
}

// Two lines of chalk: what happened, and when.
pub data Tag { what: Words, when: Words }

pub fn Tag.new(what: Str, when: Str, color: Str) -> Tag {
  Tag { what: Words { text: what, size: 150, color }, when: Words { text: when, size: 125, color } }
}

pub fn Tag.width(self) -> Int { max(@what.width(), @when.width()) }

pub fn Tag.height(self) -> Int { @what.height() + @when.height() }

pub fn Tag.draw(self, rect: Rect) -> Html {
  middle = rect.center().x
  what = @what.draw(Point { x: middle - @what.width() / 2, y: rect.top })
  when = @when.draw(Point { x: middle - @when.width() / 2, y: rect.top + @what.height() })
  "{what}{when}"
}

// A dotted line from a point of the trail to its label.
pub fn draw_leader(anchor: Point, label: Rect, color: Str) -> Html {
  end = label.nearest_to(anchor)
  """
    <path d="M{anchor.x} {anchor.y}L{end.x} {end.y}" stroke="{color}" stroke-width="16" stroke-dasharray="1 42"/>

    """
}
