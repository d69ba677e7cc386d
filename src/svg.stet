// Pieces of SVG that the whole chart uses.
import markup
import ./geometry { Point, Rect }

// Path data for a line through the points.
pub fn line_through(points: [Point]) -> Text {
  var path = ""
  for i, point in points {
    if i > 1 and point == points[i - 1] { continue }
    path.add("{if i == 0 { "M" } else { "L" }}{point.x} {point.y}")
  }

  path
}

pub fn filled(rect: Rect, color: Str, rounding: Int = 0) -> Html {
  """
    <rect x="{rect.left}" y="{rect.top}" width="{rect.width()}" height="{rect.height()}" rx="{rounding}" fill="{color}"/>

    """
}

expect line_through([Point { x: 1, y: 2 }, Point { x: 3, y: 4 }, Point { x: 3, y: 4 }])
  == "M1 2L3 4"
