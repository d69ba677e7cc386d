// Sketches of the runners-up, each on a slate of its own.
import markup
import ./amounts { Unit }
import ./chalk { Stick }
import ./colors
import ./contest { RunnerUp }
import ./gaps { Gap }
import ./geometry { Point, Rect }
import ./lettering { Words }
import ./marks
import ./plots { Plot }
import ./room
import ./rulers { Ruler }
import ./svg
import ./walk { stride }

pub const width = 3400

const left: Int = room.walls.right + 300
const slot_height = 4600

fn slate(slot: Int) -> Rect {
  top = room.walls.top + 480 + slot * slot_height
  Rect { left, top, right: left + width - 300, bottom: top + 3500 }
}

fn frame(slot: Int) -> Rect { slate(slot).grown(-330) }

pub fn draw(runners_up: [RunnerUp], sticks: [Stick], gaps: [Gap], unit: Unit) -> Html {
  scale = shared_scale(runners_up)
  var parts = List<Html>()
  for slot, runner_up in runners_up {
    parts.push(match runner_up {
      :untried(cycle, reason) => draw_untried(slot, "By the {cycle.name}", reason)
      :walked(walked, verdict) => {
        points = Plot.of(walked.trail, frame(slot), min_scale: scale).points
        board = draw_slate(slot, "By the {walked.cycle.name}", verdict)
        gap_marks = marks.draw_gaps(gaps.map(gap => points[gap.after]), 45)
        "{board}{chalk.draw_trail(points, sticks, 26)}{marks.draw_start(points[0], 45)}{gap_marks}"
      }
    })
  }

  if runners_up.any(runner_up => runner_up is :walked(_, _)) {
    note = Words { text: "The margin has its own scale:", size: 130, color: colors.faded_ink }
    parts.push(note.draw(Point { x: left, y: room.walls.bottom + 130 }))
    parts.push(
      Ruler.at_least(500, scale).draw(Point { x: left + 30, y: room.walls.bottom + 520 }, unit)
    )
  }

  "{parts}"
}

// The scale at which the largest sketch just fits, so that they can be compared.
fn shared_scale(runners_up: [RunnerUp]) -> i128 {
  var scale: i128 = stride
  for slot, runner_up in runners_up {
    if runner_up is :walked(walked, _) { scale = Plot.of(walked.trail, frame(slot), scale).scale }
  }

  scale
}

fn draw_slate(slot: Int, name: Str, verdict: Str) -> Html {
  board = slate(slot)
  heading = Words { text: name, size: 240, color: colors.ink }.draw(board.corner().moved(0, -480))
  note = Words { text: verdict, size: 160, color: colors.faded_ink }.draw(Point {
    x: left,
    y: board.bottom + 90,
  })

  """
    {heading}{svg.filled(board, colors.dark_wood, 120)}{svg.filled(board.grown(-25), colors.wood, 100)}
    {svg.filled(board.grown(-130), colors.slate, 40)}{note}
    """
}

fn draw_untried(slot: Int, name: Str, reason: Str) -> Html {
  words = Words { text: reason, size: 180, color: "#9aa7b0" }
  "{draw_slate(slot, name, "not tried")}{words.draw_centered(slate(slot).center())}"
}
