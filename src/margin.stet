// Sketches of the runners-up, each on a slate of its own.
import markup
import ./amounts { Unit }
import ./chalk { Stick }
import ./colors
import ./contest { RunnerUp }
import ./gaps { Gap }
import ./geometry { Point, Rect }
import ./lettering { Words }
import ./marks
import ./plots { Plot }
import ./room
import ./rulers { Ruler }
import ./svg
import ./walk { Spot, stride }

pub const width = 3400

const left: Int = room.walls.right + 300
const slot_height = 5250

fn slate(slot: Int) -> Rect {
  top = room.walls.top + 480 + slot * slot_height
  Rect { left, top, right: left + width - 300, bottom: top + 3850 }
}

pub fn draw(runners_up: [RunnerUp], sticks: [Stick], gaps: [Gap], unit: Unit) -> Html {
  var parts = List<Html>()
  for slot, runner_up in runners_up {
    parts.push(match runner_up {
      :untried(cycle, reason) => draw_untried(slot, "By the {cycle.name}", reason)
      :walked(walked, verdict) => {
        board = draw_slate(slot, "By the {walked.cycle.name}", verdict)
        "{board}{draw_sketch(slate(slot), walked.trail, sticks, gaps, unit)}"
      }
    })
  }

  "{parts}"
}

// A sketch has its own scale, since beside a year's ring any other walk would be a speck.
fn draw_sketch(board: Rect, trail: [Spot], sticks: [Stick], gaps: [Gap], unit: Unit) -> Html {
  plot = Plot.of(trail, board.grown(-330), min_scale: stride)
  start = marks.draw_start(plot.points[0], 45)
  gap_marks =
    marks.draw_gaps(gaps.map(gap => plot.points[gap.after]), if gaps.size > 20 { 20 } else { 50 })
  ruler = Ruler.at_least(400, plot.scale).draw(Point { x: left + 40, y: board.bottom + 510 }, unit)
  "{chalk.draw_trail(plot.points, sticks, 28)}{start}{gap_marks}{ruler}"
}

fn draw_slate(slot: Int, name: Str, verdict: Str) -> Html {
  board = slate(slot)
  heading = Words { text: name, size: 240, color: colors.ink }.draw(board.corner().moved(0, -480))
  note = Words { text: verdict, size: 160, color: colors.faded_ink }.draw(Point {
    x: left,
    y: board.bottom + 90,
  })

  """
    {heading}{svg.filled(board, colors.dark_wood, 120)}{svg.filled(board.grown(-25), colors.wood, 100)}
    {svg.filled(board.grown(-130), colors.slate, 40)}{note}
    """
}

fn draw_untried(slot: Int, name: Str, reason: Str) -> Html {
  words = Words { text: reason, size: 180, color: "#9aa7b0" }
  "{draw_slate(slot, name, "not tried")}{words.draw_centered(slate(slot).center())}"
}
