// Finds the walk's sharpest turns.
//
// The trail turns a corner at every row, so its own corners say nothing. What shows a habit is the
// drift, which is how far a whole turn of the beater leaves the mixer from where it was. The walk
// is cut into legs of steady drift, and a bend is where two legs differ.
import math { tau }
import vectors { Vec2, vec2 }
import ./changes { Change, Rise }
import ./cycles { Cycle, Turn, Walk }
import ./geometry { rounded }
import ./habits { Habit, least_shift }
import ./ledger { Ledger }
import ./noise { median }
import ./takings { Takings }
import ./walk { stride }

// `row` is the first row after the bend, so it's at that point of the trail.
pub data Bend { row: Size, change: Change, degrees: F64 }

const max_bends = 4
const max_legs = 24

// A habit has to last this many turns, and change the heading by this much.
const shortest_leg = 3
const least_degrees = 25.0

// The sharpest bends, in order of time.
pub fn find(ledger: Ledger, walked: Walk) -> List<Bend> {
  found = if walked.whole_turns().size >= 2 * shortest_leg {
    changes_of_habit(ledger, walked)
  } else if walked.cycle is :year {
    walked.turns.filter_map(turn => tightest_month(ledger, walked, turn))
  } else {
    List<Bend>()
  }

  found.sorted_by(bend => -bend.degrees).first_items(max_bends).sorted_by(bend => bend.row)
}

fn changes_of_habit(ledger: Ledger, walked: Walk) -> List<Bend> {
  (drifts, takings) = (Drifts.of(walked), Takings.of(ledger, walked))
  cuts = sharp_cuts(walked, drifts)
  var found = List<Bend>()
  for i in 2..cuts.size {
    (start, cut, end) = (cuts[i - 2], cuts[i - 1], cuts[i])
    before = habit_of(takings.turns[start..cut]) else continue
    after = habit_of(takings.turns[cut..end]) else continue
    if before.shift_to(after) < least_shift { continue }
    found.push(Bend {
      row: walked.turns[cut].start,
      change: describe(walked.cycle, takings.places, before, after),
      degrees: drifts.degrees(start, cut, end),
    })
  }

  found
}

fn habit_of(turns: [List<F64?>]) -> Habit? {
  each_turn = turns.filter_map(amounts => Habit.of(amounts))
  var habit = try each_turn.first()
  for next in each_turn[1..] { habit = habit.joined(next) else continue }
  habit
}

fn describe(cycle: Cycle, places: [Size], before: Habit, after: Habit) -> Change {
  var rises = List.filled(cycle.place_count(), Rise(0))
  for i, rise in before.rises_to(after) {
    rises[places[i]] = rounded(rise * F64(changes.whole_trade))
  }

  changes.describe(rises, was_even: before.is_even(), is_even: after.is_even())
}

// The turns at which the legs start, and then the end of the last.
fn sharp_cuts(walked: Walk, drifts: Drifts) -> List<Int> {
  var cuts: List<Int> = [0, walked.whole_turns().size]
  while cuts.size <= max_legs and drifts.best_cut(cuts) is some(cut) {
    cuts.insert(cuts.partition_point(other => other < cut), cut)
  }

  // A slow change is cut into several slight ones. Joining legs again leaves it as one bend.
  loop {
    corners = List.filled_by(cuts.size - 2, i => drifts.degrees(cuts[i], cuts[i + 1], cuts[i + 2]))
    slightest = corners.find_min_by(degrees => degrees) else return cuts
    if corners[slightest] >= least_degrees { return cuts }
    _ = cuts.remove(slightest + 1)
  }
}

// `totals[i]` is the sum of the first i drifts. `noise` is the usual squared difference between one
// turn's drift and the next, and a drift under `slight` is too small to call a habit.
type Drifts { totals: List<Vec2<F64>>, noise: F64, slight: F64 }

fn Drifts.of(walked: Walk) -> Drifts {
  turns = walked.whole_turns()
  raw = turns.map(turn => {
    (from, to) = (walked.trail[turn.start], walked.trail[turn.end])
    vec2(F64(to.x - from.x), F64(to.y - from.y)) / F64(stride)
  })

  // A running median ignores a holiday or a gap, and keeps a lasting change sharp.
  var totals: List<Vec2<F64>> = [vec2(0.0, 0.0)]
  for i in 0..raw.size {
    start = (i - 2).clamp(0, raw.size - 5)
    nearby = raw[start..start + 5]
    totals.push(totals[i] + vec2(median(nearby.map(v => v.x)), median(nearby.map(v => v.y))))
  }

  noise = median(List.filled_by(raw.size - 1, i => (raw[i + 1] - raw[i]).length_squared()))
  turn_length = median(turns.map(turn => distance_walked(walked, turn.start, turn.end)))
  Drifts { totals, noise, slight: 0.015 * turn_length }
}

fn distance_walked(walked: Walk, start: Int, end: Int) -> F64 {
  math.sum_of(walked.shoves[start..end], shove => F64(shove.amount.abs()))
}

fn Drifts.mean(self, start: Int, end: Int) -> Vec2<F64> {
  (@totals[end] - @totals[start]) / F64(end - start)
}

// The new cut that explains the most, unless none explains more than chance would.
fn Drifts.best_cut(self, cuts: [Int]) -> Int? {
  var best: Int? = none, best_gain = 14.0 * @noise
  for i in 1..cuts.size {
    (start, end) = (cuts[i - 1], cuts[i])
    for cut in start + shortest_leg..=end - shortest_leg {
      change = (@mean(cut, end) - @mean(start, cut)).length()
      gain = change * change * F64(cut - start) * F64(end - cut) / F64(end - start)
      if gain > best_gain and change > @slight {
        best = cut
        best_gain = gain
      }
    }
  }

  best
}

// Whether this leg goes somewhere, and doesn't just mill about.
fn Drifts.is_going(self, start: Int, end: Int) -> Bool {
  speed = @mean(start, end).length()
  speed > @slight and speed * speed * F64(end - start) > 5.0 * @noise
}

// Setting off or stopping counts as a right angle.
fn Drifts.degrees(self, start: Int, cut: Int, end: Int) -> F64 {
  (before, after) = (@mean(start, cut), @mean(cut, end))
  match (@is_going(start, cut), @is_going(cut, end)) {
    (true, true) => before.cross(after).atan2(before.dot(after)).abs().to_degrees()
    (false, false) => 0.0
    else => 90.0
  }
}

data Month { middle_row: Size, pace: F64 }

// A few years are too few to compare. But the beater turns steadily, so a year's ring curves most
// sharply where the amounts are least.
fn tightest_month(ledger: Ledger, walked: Walk, turn: Turn) -> Bend? {
  var months = List<Month>(), start = turn.start
  for rows in ledger.rows[turn.start..turn.end].chunks_by(row => row.at.month_number()) {
    end = start + rows.size
    places = Set.of(walked.shoves[start..end].map(shove => shove.place)).size
    has_half_its_rows = 24 * places >= walked.shoves[start].dial.places()
    if has_half_its_rows {
      months.push(Month {
        middle_row: (start + end) / 2,
        pace: distance_walked(walked, start, end) / F64(places),
      })
    }

    start = end
  }

  slowest = try months.min_by(month => month.pace)
  usual = median(months.map(month => month.pace))
  if slowest.pace >= 0.8 * usual { return none }
  Bend { row: slowest.middle_row, change: :tightest, degrees: 180.0 * (1.0 - slowest.pace / usual) }
}
