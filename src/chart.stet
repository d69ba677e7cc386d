// Puts the whole picture together.
import markup
import ./amounts { Unit }
import ./chalk
import ./colors
import ./contest { Outcome, RunnerUp }
import ./cycles { Cycle, Walk }
import ./gaps { Schedule }
import ./geometry { Point, Rect }
import ./key
import ./ledger { Ledger }
import ./lettering { Words }
import ./margin
import ./plots { Plot, fits, keeps_scale }
import ./records
import ./room
import ./rulers { Ruler }
import ./scene { Story }
import ./svg
import ./tiles { Tile, tile_length }
import ./timed_ledger { TimedLedger }
import ./walk { Spot, stride }

const tray = Rect { ..room.walls, top: 10_870, bottom: 11_300 }
const key_strip = Rect { ..room.walls, top: 11_400, bottom: 11_700 }
const footnote_height = 300
const textures: Html = embed "textures.svg"

// With no cycle, this tries them all, and adds a margin for those that lose.
pub fn draw(ledger: Ledger, cycle: Cycle?, title: Str, tile: Tile? = none) -> Text {
  // The floor's trail is the walk of these rows, in the cycle that was asked for, at one scale.
  claim before scene.draw(_, story) {
    if Walk.of(ledger, story.cycle) returns walked {
      any plot_floor(trail, unit, chosen) returned plot {
        trail == walked.trail
          and unit == ledger.unit
          and chosen == tile
          and story.points == plot.points
      }
    }
  }

  claim before scene.draw(_, story) { cycle is none or cycle == story.cycle }

  timed = TimedLedger.of(ledger)
  outcome = match cycle {
    some(chosen) => Outcome.uncontested(timed, chosen)
    none => contest.hold(timed)
  }

  walked = outcome.winner
  footnotes = draw_footnotes(timed, outcome.runners_up)
  page_width = room.walls.right + room.walls.left + margin.width(outcome.runners_up)
  page_height = key_strip.bottom + footnotes.size * footnote_height + 150
  page = Rect { left: 0, top: 0, right: page_width, bottom: page_height }

  plot = plot_floor(walked.trail, ledger.unit, tile)
  ruler = tile?.ruler() else Ruler.at_least(tile_length, plot.scale, ledger.unit)
  schedule = Schedule.of(timed)
  missing = gaps.find(schedule)
  story = Story {
    cycle: walked.cycle,
    turns: walked.turns.size,
    points: plot.points,
    sticks: chalk.sticks(ledger),
    gap_labels: gaps.label_longest(schedule, missing),
    gaps: missing,
    bends: outcome.bends,
    records: records.find(ledger),
  }

  picture: Html = """
    <svg xmlns="http://www.w3.org/2000/svg" width="{page.right / 10}" height="{page.bottom / 10}" viewBox="0 0 {page.right} {page.bottom}" stroke-linecap="round" stroke-linejoin="round">
    <title>{title}</title>
    {textures}{svg.filled(page, colors.paper)}{draw_heading(title, caption(ledger, walked.cycle))}
    {room.draw_walls(walked.cycle, ledger.opening)}{room.draw_floor(ruler, plot.points[0])}
    {scene.draw(ledger, story)}{chalk.draw_tray(story.sticks, tray)}
    {key.draw(key_strip, ruler, timed, story.gaps.size)}
    {margin.draw(outcome.runners_up, story.sticks, story.gaps, ledger.unit)}{footnotes}
    </svg>

    """
  picture.xml()
}

// A walk that doesn't fit at the tile's scale is refused, since it may not be shrunk or cut off.
fn plot_floor(trail: [Spot], unit: Unit, tile: Tile?) -> Plot {
  claim if succeeds {
    keeps_scale(result.points, trail, result.scale)
      and every point in result.points { room.trail_frame.has(point) }
  }

  // The tile alone sets the scale, and it's only refused if the walk doesn't fit.
  claim if tile is some(chosen) {
    if chosen.scale(unit) returns scale {
      succeeds == fits(trail, room.trail_frame, scale) and if succeeds { result.scale == scale }
    }
  }

  claim if tile is none { succeeds }

  // The least scale only matters if every amount is 0, when it keeps the tiles a sensible size.
  chosen = tile else return Plot.of(trail, room.trail_frame, min_scale: stride)

  scale = chosen.scale(unit)
  plot = Plot.of(trail, room.trail_frame, min_scale: scale)
  if plot.scale > scale {
    enough = rulers.round_count(tile_length, plot.scale)
    fail tiles.Problem.too_small(chosen.written, amounts.plain_text("{enough}", unit.exponent))
  }

  plot
}

// The lines under the key, which only some pages have.
fn draw_footnotes(timed: TimedLedger, runners_up: [RunnerUp]) -> List<Html> {
  var lines = List<Html>()
  if timed.written.opening.notice is some(notice) {
    out_of_hours = timed.count_out_of_hours()
    lines.push(key.draw_opening(footnote_corner(0), key_strip.width(), notice, out_of_hours))
  }

  if runners_up.any(runner_up => runner_up is :untried(_, _)) {
    lines.push(margin.draw_untried(runners_up, footnote_corner(lines.size)))
  }

  lines
}

fn footnote_corner(line: Int) -> Point {
  Point { x: key_strip.left, y: key_strip.bottom + 50 + line * footnote_height }
}

fn caption(ledger: Ledger, cycle: Cycle) -> Text {
  rows = "{ledger.rows.size.with_commas()} {if ledger.rows.size == 1 { "row" } else { "rows" }}"
  subject = if ledger.amount_name is some(name) and not name.is_empty() { " of {name}" } else { "" }
  (first, last) = (ledger.first().day_text(true), ledger.last().day_text(true))
  dates = if first == last { first } else { "{first} to {last}" }
  "{rows}{subject}, {dates}. One turn of the beater is a {cycle.name}."
}

fn draw_heading(title: Str, caption: Str) -> Html {
  width = room.walls.width()
  heading = Words { text: title, size: 480, color: colors.ink }.within(width)
  below = Words { text: caption, size: 180, color: colors.faded_ink }.within(width)
  """
    {heading.draw(Point { x: room.walls.left, y: 200 })}{below.draw(Point { x: room.walls.left + 50, y: 1020 })}
    """
}
