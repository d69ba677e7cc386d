// Sketches of the runners-up, each on a slate of its own, and a line for those that weren't tried.
import markup
import ./amounts { Unit }
import ./chalk { Stick }
import ./colors
import ./contest { RunnerUp }
import ./gaps { Gap }
import ./geometry { Point, Rect }
import ./lettering { Words }
import ./marks
import ./plots { Plot }
import ./room
import ./rulers { Ruler }
import ./svg
import ./walk { Spot, stride }

const left: Int = room.walls.right + 300
const slot_height = 5250

// A lone sketch has the margin's whole height. It's wider too, or a round walk would gain nothing.
pub fn width(runners_up: [RunnerUp]) -> Int {
  match runners_up.count(runner_up => runner_up is :walked(_, _)) {
    0 => 0
    1 => 4600
    else => 3400
  }
}

pub fn draw(runners_up: [RunnerUp], sticks: [Stick], gaps: [Gap], unit: Unit) -> Html {
  spare = slot_height * runners_up.count(runner_up => runner_up is :untried(_, _))
  var parts = List<Html>()
  for runner_up in runners_up {
    :walked(walked, verdict) = runner_up else continue
    top = room.walls.top + 480 + parts.size * slot_height
    board = Rect { left, top, right: left + width(runners_up) - 300, bottom: top + 3850 + spare }
    slate = draw_slate(board, "By the {walked.cycle.name}", verdict)
    parts.push("{slate}{draw_sketch(board, walked.trail, sticks, gaps, unit)}")
  }

  "{parts}"
}

// A sketch has its own scale, since beside a year's ring any other walk would be a speck.
fn draw_sketch(board: Rect, trail: [Spot], sticks: [Stick], gaps: [Gap], unit: Unit) -> Html {
  plot = Plot.of(trail, board.grown(-330), min_scale: stride)
  start = marks.draw_start(plot.points[0], 45)
  gap_marks =
    marks.draw_gaps(gaps.map(gap => plot.points[gap.after]), if gaps.size > 20 { 20 } else { 50 })
  ruler = Ruler.at_least(400, plot.scale, unit)
    .draw(Point { x: left + 40, y: board.bottom + 510 }, board.width())
  "{chalk.draw_trail(plot.points, sticks, 28)}{start}{gap_marks}{ruler}"
}

fn draw_slate(board: Rect, name: Str, verdict: Str) -> Html {
  heading = Words { text: name, size: 240, color: colors.ink }.draw(board.corner().moved(0, -480))
  note = Words { text: verdict, size: 160, color: colors.faded_ink }.draw(Point {
    x: left,
    y: board.bottom + 90,
  })

  """
    {heading}{svg.filled(board, colors.dark_wood, 120)}{svg.filled(board.grown(-25), colors.wood, 100)}
    {svg.filled(board.grown(-130), colors.slate, 40)}{note}
    """
}

// The reasons go side by side.
pub fn draw_untried(runners_up: [RunnerUp], corner: Point) -> Html {
  var parts = List<Html>(), at = corner
  for runner_up in runners_up {
    :untried(cycle, reason) = runner_up else continue
    name = Words { text: "Not tried by the {cycle.name}:", size: 130, color: colors.ink }
    why = Words { text: reason, size: 130, color: colors.faded_ink }
    parts.push("{name.draw(at)}{why.draw(at.moved(name.width() + 50, 0))}")
    at = at.moved(name.width() + why.width() + 500, 0)
  }

  "{parts}"
}
