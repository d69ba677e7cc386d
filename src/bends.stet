// Finds the walk's sharpest turns.
//
// The trail turns a corner at every row, so its own corners say nothing. What shows a habit is the
// drift, which is how far a whole turn of the beater leaves the mixer from where it was. The walk
// is cut into legs of steady drift, and a bend is where two legs differ.
import math { tau }
import vectors { Vec2, vec2 }
import ./cycles { Turn, Walk }
import ./ledger { Ledger }
import ./walk { stride }

// A heading is a share of a turn, clockwise from straight up.
pub type Change =
  | sets_off(heading: F64)
  | veers(heading: F64)
  | evens_out
  | tightest  // the slowest part of a year's ring

// `row` is the first row after the bend, so it's at that point of the trail.
pub data Bend { row: Size, change: Change, degrees: F64 }

const max_bends = 4
const max_legs = 24

// A habit has to last this many turns, and change the heading by this much.
const shortest_leg = 3
const least_degrees = 25.0

// The sharpest bends, in order of time.
pub fn find(ledger: Ledger, walked: Walk) -> List<Bend> {
  found = if walked.whole_turns().size >= 2 * shortest_leg {
    changes_of_habit(walked)
  } else if walked.cycle is :year {
    walked.turns.filter_map(turn => tightest_month(ledger, walked, turn))
  } else {
    List<Bend>()
  }

  found.sorted_by(bend => -bend.degrees).first_items(max_bends).sorted_by(bend => bend.row)
}

fn changes_of_habit(walked: Walk) -> List<Bend> {
  drifts = Drifts.of(walked)
  var cuts: List<Int> = [0, walked.whole_turns().size]
  while cuts.size <= max_legs and drifts.best_cut(cuts) is some(cut) {
    cuts.insert(cuts.partition_point(other => other < cut), cut)
  }

  // A slow change is cut into several slight ones. Joining legs again leaves it as one bend.
  loop {
    corners = List.filled_by(cuts.size - 2, i => drifts.corner(cuts[i], cuts[i + 1], cuts[i + 2]))
    slightest = corners.find_min_by(corner => corner.degrees) else return []
    if corners[slightest].degrees >= least_degrees { return corners }
    _ = cuts.remove(slightest + 1)
  }
}

// `totals[i]` is the sum of the first i drifts. `noise` is the usual squared difference between one
// turn's drift and the next, and a drift under `slight` is too small to call a habit.
type Drifts { turns: List<Turn>, totals: List<Vec2<F64>>, noise: F64, slight: F64 }

fn Drifts.of(walked: Walk) -> Drifts {
  turns = walked.whole_turns()
  raw = turns.map(turn => {
    (from, to) = (walked.trail[turn.start], walked.trail[turn.end])
    vec2(F64(to.x - from.x), F64(to.y - from.y)) / F64(stride)
  })

  // A running median ignores a holiday or a gap, and keeps a lasting change sharp.
  var totals: List<Vec2<F64>> = [vec2(0.0, 0.0)]
  for i in 0..raw.size {
    start = (i - 2).clamp(0, raw.size - 5)
    nearby = raw[start..start + 5]
    totals.push(totals[i] + vec2(median(nearby.map(v => v.x)), median(nearby.map(v => v.y))))
  }

  noise = median(List.filled_by(raw.size - 1, i => (raw[i + 1] - raw[i]).length_squared()))
  turn_length = median(turns.map(turn => distance_walked(walked, turn.start, turn.end)))
  Drifts { turns, totals, noise, slight: 0.015 * turn_length }
}

fn median(values: [F64]) -> F64 { values.sorted_by(value => value)[values.size / 2] }

fn distance_walked(walked: Walk, start: Int, end: Int) -> F64 {
  math.sum_of(walked.shoves[start..end], shove => F64(shove.amount.abs()))
}

fn Drifts.mean(self, start: Int, end: Int) -> Vec2<F64> {
  (@totals[end] - @totals[start]) / F64(end - start)
}

// The new cut that explains the most, unless none explains more than chance would.
fn Drifts.best_cut(self, cuts: [Int]) -> Int? {
  var best: Int? = none, best_gain = 14.0 * @noise
  for i in 1..cuts.size {
    (start, end) = (cuts[i - 1], cuts[i])
    for cut in start + shortest_leg..=end - shortest_leg {
      change = (@mean(cut, end) - @mean(start, cut)).length()
      gain = change * change * F64(cut - start) * F64(end - cut) / F64(end - start)
      if gain > best_gain and change > @slight {
        best = cut
        best_gain = gain
      }
    }
  }

  best
}

// Whether this leg goes somewhere, and doesn't just mill about.
fn Drifts.is_going(self, start: Int, end: Int) -> Bool {
  speed = @mean(start, end).length()
  speed > @slight and speed * speed * F64(end - start) > 5.0 * @noise
}

// Setting off or stopping counts as a right angle.
fn Drifts.corner(self, start: Int, cut: Int, end: Int) -> Bend {
  (before, after) = (@mean(start, cut), @mean(cut, end))
  (row, heading) = (@turns[cut].start, (after.x.atan2(-after.y) / tau).floor_mod(1.0))
  angle = before.cross(after).atan2(before.dot(after)).abs().to_degrees()
  match (@is_going(start, cut), @is_going(cut, end)) {
    (false, true) => Bend { row, change: :sets_off(heading), degrees: 90.0 }
    (true, false) => Bend { row, change: :evens_out, degrees: 90.0 }
    (true, true) => Bend { row, change: :veers(heading), degrees: angle }
    (false, false) => Bend { row, change: :evens_out, degrees: 0.0 }
  }
}

data Month { middle_row: Size, pace: F64 }

// A few years are too few to compare. But the beater turns steadily, so a year's ring curves most
// sharply where the amounts are least.
fn tightest_month(ledger: Ledger, walked: Walk, turn: Turn) -> Bend? {
  var months = List<Month>(), start = turn.start
  for rows in ledger.rows[turn.start..turn.end].chunks_by(row => row.at.month_number()) {
    end = start + rows.size
    places = Set.of(walked.shoves[start..end].map(shove => shove.place)).size
    has_half_its_rows = 24 * places >= walked.shoves[start].dial.places()
    if has_half_its_rows {
      months.push(Month {
        middle_row: (start + end) / 2,
        pace: distance_walked(walked, start, end) / F64(places),
      })
    }

    start = end
  }

  slowest = try months.min_by(month => month.pace)
  usual = median(months.map(month => month.pace))
  if slowest.pace >= 0.8 * usual { return none }
  Bend { row: slowest.middle_row, change: :tightest, degrees: 180.0 * (1.0 - slowest.pace / usual) }
}
