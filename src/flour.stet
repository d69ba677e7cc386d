// A burst of flour on the floor.
import markup
import random
import ./geometry { Point, rounded }

// A soft cloud, with streaks and specks thrown out of it as far as `radius`.
pub fn draw_burst(center: Point, radius: Int) -> Html {
  var rng = random.new(center.x * 31 + center.y), streaks = "", specks = List<Html>()
  reach = F64(radius)
  for i in 0..18 {
    turn = (F64(i) + 0.7 * rng.float()) / 18.0
    shortest = if i % 2 == 0 { 0.7 } else { 0.45 }
    tip = center.toward(turn, reach * (shortest + 0.25 * rng.float()))
    (left, right) =
      (center.toward(turn - 0.25, reach * 0.08), center.toward(turn + 0.25, reach * 0.08))
    streaks.add("M{left.x} {left.y}L{tip.x} {tip.y}L{right.x} {right.y}z")
  }

  var puffs = List<Html>()
  for i in 0..9 {
    at = center.toward((F64(i) + rng.float()) / 9.0, reach * 0.32)
    size = rounded(reach * (0.16 + 0.14 * rng.float()))
    puffs.push("<circle cx=\"{at.x}\" cy=\"{at.y}\" r=\"{size}\" opacity=\"0.16\"/>")
  }

  for _ in 0..70 {
    at = center.toward(rng.float(), reach * (0.3 + 0.67 * rng.float()))
    size = rounded(5.0 + reach * 0.035 * rng.float() * rng.float())
    specks.push("<circle cx=\"{at.x}\" cy=\"{at.y}\" r=\"{size}\"/>")
  }

  """
    <g class="flour" fill="white"><circle cx="{center.x}" cy="{center.y}" r="{radius}" fill="url(#flour)"/>{puffs}<path d="{streaks}" opacity="0.3"/><g opacity="0.8">{specks}</g></g>

    """
}
