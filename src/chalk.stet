// The trail, in a new color of chalk for each stretch of time.
import markup
import ./beats { Beat }
import ./colors
import ./geometry { Point, Rect }
import ./ledger { Ledger }
import ./lettering { Words }
import ./rosette
import ./stamps { Stamp, month_name }
import ./svg

const box_of_chalk: [Str; 12] = [
  "#bfe3ff", "#7fb8ff", "#74e3d6", "#8fe388", "#d3ee72", "#ffe566",
  "#ffb95c", "#ff9068", "#ff7f9f", "#f79be4", "#c7a2ff", "#f3eeff",
]

// The rows from `start` up to `end` are drawn with this stick.
pub data Stick { name: Text, color: Text, start: Size, end: Size }

// Colors change with each day, week or month, or as seldom as it takes for twelve to last the file.
pub fn sticks(ledger: Ledger) -> List<Stick> {
  (first, last) = (ledger.first(), ledger.last())
  months = [1, 2, 3, 6, 12, 24, 60, 120, 240, 600, 1200, 2400, 6000, 12_000]
  choices =
    [1, 7].map(step => Beat { tick: :day, step }) + months.map(step => Beat { tick: :month, step })
  period = choices.first_where(each => period_number(each, first, last) < box_of_chalk.size)
    else panic("the calendar has only ten periods of a thousand years")
  count = period_number(period, first, last) + 1
  var found = List<Stick>(), start = 0
  for rows in ledger.rows.chunks_by(row => period_number(period, first, row.at)) {
    at = rows[0].at
    color = box_of_chalk[period_number(period, first, at) * box_of_chalk.size / count]
    name = period_name(period, at, ledger.spans_years())
    found.push(Stick { name, color, start, end: start + rows.size })
    start += rows.size
  }

  found
}

fn period_number(period: Beat, first: Stamp, at: Stamp) -> Int {
  match period.tick {
    :day => (at.day - first.day) / period.step
    :month => at.month_number() / period.step - first.month_number() / period.step
  }
}

fn period_name(period: Beat, at: Stamp, with_year: Bool) -> Text {
  date = at.date()
  match period.tick {
    :day => at.day_text(with_year: false)
    :month if period.step >= 12 => "{date.year}"
    :month if with_year => "{month_name(date)} {date.year}"
    :month => month_name(date)
  }
}

// `points` has the start, and then a point for each row.
pub fn draw_trail(points: [Point], sticks: [Stick], width: Int) -> Html {
  strokes = sticks.map(stick => {
    draw_stroke(svg.line_through(points[stick.start..stick.end + 1]), stick.color)
  })

  """
    <g class="trail" fill="none" stroke-width="{width}" filter="url(#chalk)">
    {strokes}</g>
    {rosette.draw(points, sticks, width)}
    """
}

pub fn draw_stroke(path: Str, color: Str) -> Html { "<path d=\"{path}\" stroke=\"{color}\"/>\n" }

// The sticks in a row, as the key to their colors.
pub fn draw_tray(sticks: [Stick], tray: Rect) -> Html {
  slot = tray.width() / max(sticks.size, 7)
  var parts: List<Html> = [svg.filled(tray, colors.slate, 110)]
  for i, stick in sticks {
    at = Point { x: tray.left + 110 + i * (slot - 10), y: tray.center().y }
    words = Words { text: stick.name, size: 150, color: stick.color }.within(slot - 390)
    parts.push("""
      <path d="M{at.x + 40} {at.y + 45}l190 -90" stroke="{stick.color}" stroke-width="85" stroke-linecap="butt"/>
      {words.draw(at.moved(280, -words.height() / 2 + 20))}
      """)
  }

  "{parts}"
}
