// The bakery: a slate floor, and walls with a sign for each place in the cycle.
import markup
import math { tau }
import random
import time
import ./colors
import ./cycles { Cycle }
import ./geometry { Point, Rect, rounded }
import ./lettering { Words }
import ./openings { Opening }
import ./rulers { Ruler }
import ./stamps
import ./svg

const wall_thickness = 380

pub const walls = Rect { left: 300, top: 1450, right: 12_400, bottom: 10_750 }
pub const floor: Rect = walls.grown(-wall_thickness)

// The trail keeps to this, which leaves a way round it for the labels and the mixer.
pub const trail_frame: Rect = floor.grown(-950)

// Each tile is one ruler square, and the walk starts at a corner of one.
pub fn draw_floor(tile: Ruler, start: Point) -> Html {
  columns = joints(tile, start.x, floor.left, floor.right)
  rows = joints(tile, start.y, floor.top, floor.bottom)
  shades: [Str] = [colors.slate, "#2f3a43", "#2a333b", "#313b42", "#2b363f"]
  var rng = random.new(7), tiles = List<Html>()
  for column in 1..columns.size {
    for row in 1..rows.size {
      (left, right) = (columns[column - 1], columns[column])
      rect = Rect { left, top: rows[row - 1], right, bottom: rows[row] }.grown(-9)
      if rect.width() > 0 and rect.height() > 0 {
        tiles.push(svg.filled(rect, shades[rng.below(shades.size)], 30))
      }
    }
  }

  """
    {svg.filled(floor, colors.grout)}{tiles}<g filter="url(#stone)">{svg.filled(floor, "white")}</g>

    """
}

// Where tiles meet between two walls, and the walls themselves.
fn joints(tile: Ruler, start: Int, low: Int, high: Int) -> List<Int> {
  most = (high - low) / tile.length() + 1
  var found: List<Int> = [low]
  for count in -most..=most {
    joint = start + tile.length(count)
    if low < joint < high { found.push(joint) }
  }

  found + [high]
}

pub fn draw_walls(cycle: Cycle, opening: Opening) -> Html {
  signs = wall_signs(cycle, opening).map(((name, turn)) => draw_sign(name, turn))
  """
    {svg.filled(walls, colors.dark_wood, 140)}{svg.filled(walls.grown(-30), colors.wood, 110)}
    {svg.filled(floor.grown(40), colors.dark_wood, 30)}{signs}
    """
}

// Each sign's words, and how far round the turn it points.
fn wall_signs(cycle: Cycle, opening: Opening) -> List<(Text, F64)> {
  match cycle {
    :day => clock_signs(opening)
    :week => weekday_signs(opening)
    :year => List.filled_by(12, i => (copy time.month_names[i], (F64(i) + 0.5) / 12.0))
  }
}

// The earliest opening, and the round times that aren't too near it, if some weekday is open then.
fn clock_signs(opening: Opening) -> List<(Text, F64)> {
  span = opening.span
  step = 60 * minutes_between_signs(span.length() / 60)
  var seconds: List<Int> = [span.opens]
  for second in (span.opens + step / 2).round_up(step)..=span.closes - step / 2 by step {
    if opening.week.any(each => each is some(hours) and hours.has(second)) { seconds.push(second) }
  }

  seconds.map(second => (stamps.clock_text(second), F64(second - span.opens) / F64(span.length())))
}

// The walls have room for a dozen.
table minutes_between_signs(minutes_open: Int) -> Int {
  0..=12     => 1
  13..=60    => 5
  61..=180   => 15
  181..=360  => 30
  361..=720  => 60
  721..=1080 => 120
  else       => 180
}

fn weekday_signs(opening: Opening) -> List<(Text, F64)> {
  open = List.filled_by(7, weekday => weekday).filter(weekday => opening.week[weekday] is not none)
  List.filled_by(open.size, i => (copy stamps.weekday_names[open[i]], F64(i) / F64(open.size)))
}

// A sign hangs where a line from the middle of the room meets the wall, or as near as the corner
// allows. Its arrow has the exact direction.
fn draw_sign(name: Str, turn: F64) -> Html {
  words = Words { text: name, size: 160, color: colors.ink }
  half = words.width() / 2 + 210
  rail = walls.grown(-wall_thickness / 2 + 12)
  (across, down) = ((tau * turn).sin(), -(tau * turn).cos())
  to_side = F64(rail.width() / 2) / across.abs()
  to_end = F64(rail.height() / 2) / down.abs()
  hit = rail.center().toward(turn, min(to_side, to_end))
  (center, tilt) = if to_side < to_end {
    (
      Point { ..hit, y: hit.y.clamp(floor.top + half, floor.bottom - half) },
      if across > 0.0 { 90 } else { -90 },
    )
  } else {
    (Point { ..hit, x: hit.x.clamp(floor.left + half, floor.right - half) }, 0)
  }

  plaque = svg.filled(Rect { left: -half, top: -140, right: half, bottom: 140 }, colors.paper, 70)
  arrow_angle = (360.0 * turn - F64(tilt)).to_fixed(1)
  """
    <g transform="translate({center.x} {center.y}) rotate({tilt})">{plaque}{words.draw_centered(Point { x: -120, y: 16 })}<path transform="translate({half - 170} 0) rotate({arrow_angle})" d="M0 85V-85M-50 -30L0 -85L50 -30" fill="none" stroke="#c0392b" stroke-width="24"/></g>

    """
}

test "the day's walls name the earliest opening, and round times at which the shop is open" {
  (open, names): (Str, Str) = each(
    ("Mon", "00:00 03:00 06:00 09:00 12:00 15:00 18:00 21:00"),
    ("Mon 07:45-14:10", "07:45 09:00 10:00 11:00 12:00 13:00"),
    ("Mon 07:00-10:00, Sat 17:30-21:00", "07:00 08:00 18:00 20:00"),
    ("Mon 23:59-24:00", "23:59"),
  )

  expect clock_signs(Opening.parse(open)).map(sign => sign.0).join(" ") == names
}
