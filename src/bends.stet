// Finds the walk's sharpest turns.
//
// The trail turns a corner at every row, so its own corners say nothing. A bend is where a habit
// changed, which is found from the places' shares. The trail won't do for that, since closed hours
// and missing rows steer it too.
import math { tau }
import vectors { Vec2, vec2 }
import ./changes { Change, Rise }
import ./cycles { Cycle, Turn, Walk }
import ./file_kinds { has_daily_totals }
import ./geometry { rounded }
import ./habits { Habit, is_busier }
import ./ledger { Ledger, Row }
import ./legs { Switch, shortest_leg }
import ./openings { Opening }
import ./quiet_months
import ./routines
import ./takings { Takings }
import ./timed_ledger { TimedLedger }

// `row` is the first row after the bend, so it's at that point of the trail.
pub data Bend { row: Size, change: Change, degrees: F64 }

const max_bends = 4

// A day's total says nothing about its hours, whenever it was written down. A walk by the week or
// the year is the same without its times.
pub fn find(timed: TimedLedger, walked: Walk) -> List<Bend> {
  claim result.is_empty() or any sharpest(_, _) returned found { has_changes_of(result, found) }
  claim every sharpest(_, _) returned found { has_changes_of(result, found) }

  if not has_daily_totals(timed.written) { return find_in_hours(timed, walked) }
  if walked.cycle is :day { return [] }
  by_date = timed.written.without_times()
  find_in_hours(TimedLedger.of(by_date), walked)
}

// The bends that the walk would have without the rows that are out of hours. A row that's just
// early or late counts at the time that was due.
fn find_in_hours(timed: TimedLedger, walked: Walk) -> List<Bend> {
  claim result.is_empty() or any sharpest(_, _) returned found { has_changes_of(result, found) }
  claim every sharpest(_, _) returned found { has_changes_of(result, found) }

  ledger = timed.written
  if ledger.rows.all(row => ledger.opening.is_open(row.at)) { return sharpest(timed, walked) }
  var numbered = List<(Size, Row)>()
  for number, row in ledger.rows {
    at = timed.counts_at(number) else continue
    numbered.push((number, Row { ..row, at }))
  }

  if numbered.is_empty() { return [] }
  numbered.sort_by(((_, row)) => row.at)
  in_hours = Ledger { ..ledger, rows: numbered.map(((_, row)) => row) }
  found = sharpest(TimedLedger.of(in_hours), Walk.of(in_hours, walked.cycle))
  found.map(bend => Bend { ..bend, row: numbered[bend.row].0 })
}

spec fn has_changes_of(bends: [Bend], found: [Bend]) -> Bool {
  bends.size == found.size and every i in 0..found.size { bends[i].change == found[i].change }
}

// The sharpest bends, in order of time.
fn sharpest(timed: TimedLedger, walked: Walk) -> List<Bend> {
  claim if Takings.of(timed, walked) returns taken
      and routines.find_switches(taken) returns switches {
    every bend in result {
      bend.change is :tightest
        or any switch in switches { is_true_of(bend, switch, walked, taken.places) }
    }
  }

  // Up to four changes of habit are all kept, and none gives way to a tightest turn.
  claim if Takings.of(timed, walked) returns taken
      and routines.find_switches(taken) returns switches
      and not switches.is_empty() {
    result.size == min(switches.size, 4) and every bend in result { bend.change is not :tightest }
  }

  takings = Takings.of(timed, walked)
  var found = routines.find_switches(takings)
    .map(switch => bend_at(switch, walked, takings.places, timed.written.opening))
  if found.is_empty() and walked.cycle is :year and walked.whole_turns().size < 2 * shortest_leg {
    found = walked.turns.filter_map(turn => tightest_month(timed, walked, turn))
  }

  found.sorted_by(bend => -bend.degrees).first_items(max_bends).sorted_by(bend => bend.row)
}

// The bend is where the new habit's first turn starts. Trade is never said to go to a place whose
// share of it fell between the two habits, or to leave one whose share rose.
spec fn is_true_of(bend: Bend, switch: Switch, walked: Walk, places: [Size]) -> Bool {
  switch.walk_turn < walked.turns.size
    and bend.row == walked.turns[switch.walk_turn].start
    and match bend.change {
      :sets_off(place) | :veers(place) => is_busier_at(switch.after, switch.before, places, place)
      :leaves(place) => is_busier_at(switch.before, switch.after, places, place)
      :evens_out => true
      :tightest => false
    }
}

// A habit's shares are numbered by their position in `places`.
spec fn is_busier_at(more: Habit, less: Habit, places: [Size], place: Int) -> Bool {
  any i in 0..places.size { places[i] == place and is_busier(more, less, i) }
}

fn bend_at(switch: Switch, walked: Walk, places: [Size], opening: Opening) -> Bend {
  claim is_true_of(result, switch, walked, places)

  rises = switch.before.rises_to(switch.after)
  var by_place = List.filled(walked.cycle.place_count(), Rise(0))
  for i, rise in rises {
    invariant every place, risen in by_place {
      (if risen > 0 { is_busier_at(switch.after, switch.before, places, place) })
        and (if risen < 0 { is_busier_at(switch.before, switch.after, places, place) })
    }

    by_place[places[i]] = rounded(rise * F64(changes.whole_trade))
  }

  (was_even, is_even) = (switch.before.is_even(), switch.after.is_even())

  // Setting off or stopping counts as a right angle.
  before = drift(walked.cycle, opening, places, switch.before.parts())
  after = before + drift(walked.cycle, opening, places, rises)
  angle = before.cross(after).atan2(before.dot(after)).abs().to_degrees()
  Bend {
    row: walked.turns[switch.walk_turn].start,
    change: changes.describe(by_place, was_even, is_even),
    degrees: if was_even or is_even { 90.0 } else { angle },
  }
}

// How far a turn with these shares would leave the mixer from where it was.
fn drift(cycle: Cycle, opening: Opening, places: [Size], shares: [F64]) -> Vec2<F64> {
  var total = vec2(0.0, 0.0)
  for i, share in shares {
    angle = angle_of(cycle, opening, places[i])
    total += vec2(angle.sin(), -angle.cos()) * share
  }

  total
}

// Where a place begins, clockwise from straight up.
fn angle_of(cycle: Cycle, opening: Opening, place: Size) -> F64 {
  match cycle {
    :day => tau * (F64(opening.place_in_day(3600 * place)) / 3600.0)
      / (F64(opening.span.length()) / 3600.0)
    :week => tau * F64(opening.place_in_week(place)) / F64(opening.days_a_week())
    :year => tau * F64(place) / F64(cycle.place_count())
  }
}

// A few years are too few to compare. But the beater turns steadily, so a year's ring curves most
// sharply where the amounts are least.
fn tightest_month(timed: TimedLedger, walked: Walk, turn: Turn) -> Bend? {
  claim if result is some(bend) { bend.change is :tightest }

  quiet = try quiet_months.find(timed, walked, turn)
  Bend { row: quiet.middle_row, change: :tightest, degrees: 180.0 * (1.0 - quiet.part_of_usual) }
}
