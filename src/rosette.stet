// Lets the earlier colors show where the trail retraces itself.
//
// The trail is cut into short stripes by a grid, so that turns which run together are cut at the
// same points, wherever they began. A stripe that several sticks drew is painted again in just one
// of their colors, and the next stripe in the next.
import markup
import ./chalk { Stick }
import ./geometry { Point }
import ./svg

// A stripe is about this many times as long as the chalk is wide.
const stripe_length = 4

// It runs from `from`, through the trail's points from `start` up to `end`, to `to`.
data Stripe { from: Point, start: Size, end: Size, to: Point, sticks: List<Size> = [] }

// `found` is in the order that they were first drawn. Stripes are the same if their ends are, to
// the width of the chalk.
type Stripes { width: Int, found: List<Stripe> = [], by_ends: Map<(Point, Point), Size> = Map() }

pub fn draw(points: [Point], sticks: [Stick], width: Int) -> Html {
  var stripes = Stripes { width }
  for number, stick in sticks { stripes.add_stroke(points, stick, number) }

  var paths: List<Text> = List.filled(sticks.size, "")
  for run in stripes.found.chunks_by(stripe => stripe.sticks.size > 1) {
    // Lines that share only a stripe or two are just crossing.
    if run.size < 3 or run[0].sticks.size == 1 { continue }
    for i, stripe in run {
      line = [stripe.from] + points[stripe.start..stripe.end] + [stripe.to]
      paths[stripe.sticks[i % stripe.sticks.size]].add(svg.line_through(line))
    }
  }

  var strokes = List<Html>()
  for number, path in paths {
    if not path.is_empty() { strokes.push(chalk.draw_stroke(path, sticks[number].color)) }
  }

  if strokes.is_empty() { return "" }
  """
    <g class="rosette" fill="none" stroke-width="{width}" stroke-linecap="butt" filter="url(#chalk)">
    {strokes}</g>

    """
}

fn Stripes.add_stroke(edit self, points: [Point], stick: Stick, number: Size) {
  spacing = stripe_length * @width
  var last_cut: Point? = none, start = stick.start, long_steps = Set<(Point, Point)>()
  for end in stick.start + 1..=stick.end {
    step = Step(points[end - 1], points[end], spacing)

    // A long step may be retraced a million times, and its own stripes only need finding once.
    is_known = step.cuts > 8 and not long_steps.add((step.from, step.to))
    for i in 0..step.cuts {
      to = step.cut(i)
      if last_cut is some(from) { @add(Stripe { from, start, end, to }, number) }
      last_cut = if is_known { step.cut(step.cuts - 1) } else { to }
      start = end
      if is_known { break }
    }
  }
}

fn Stripes.add(edit self, take stripe: Stripe, stick: Size) {
  from = Point { x: stripe.from.x / @width, y: stripe.from.y / @width }
  to = Point { x: stripe.to.x / @width, y: stripe.to.y / @width }
  ends = if (from.x, from.y) < (to.x, to.y) { (from, to) } else { (to, from) }
  index = @by_ends.get_or_insert(ends, @found.size)
  if index == @found.size { @found.push(stripe) }
  @found[index].sticks.push_unique(stick)
}

// One row's step is cut by the grid's rows if it's steep, and otherwise by its columns.
data Step { from: Point, to: Point, spacing: Int, is_steep: Bool, cuts: Int }

fn Step.new(from: Point, to: Point, spacing: Int) -> Step {
  is_steep = (to.y - from.y).abs() > (to.x - from.x).abs()
  (first, last) = if is_steep { (from.y, to.y) } else { (from.x, to.x) }
  Step { from, to, spacing, is_steep, cuts: (last / spacing - first / spacing).abs() }
}

// The cuts are numbered from the step's start.
fn Step.cut(self, number: Int) -> Point {
  (from, to) = (@flipped_if_steep(@from), @flipped_if_steep(@to))
  x = @spacing * (from.x / @spacing + if from.x < to.x { number + 1 } else { -number })
  @flipped_if_steep(Point { x, y: (from.y * (to.x - x) + to.y * (x - from.x)) / (to.x - from.x) })
}

fn Step.flipped_if_steep(self, point: Point) -> Point {
  if @is_steep { Point { x: point.y, y: point.x } } else { point }
}
