// What each place took in each turn or trading day, which is what habits are made of.
import math
import ./cycles { Cycle, Walk }
import ./file_kinds { are_hours_by_chance, are_single_sales }
import ./ledger { Row }
import ./tally { Period, Tally }
import ./timed_ledger { TimedLedger }
import ./trading_days { TradingDays }

// What each place took in the period that began on `day`, or none where the rows don't say. Its
// last row is in `Walk.turns[walk_turn]`. It has a `lump` if the file's trade is lumpy (see Habit).
pub data Taken { walk_turn: Size, day: Int, amounts: List<F64?>, lump: F64? }

// A period's amounts are in the order of `places`. A place that never has a row isn't listed.
pub data Takings { cycle: Cycle, places: List<Size>, periods: List<Taken> }

pub fn Takings.of(timed: TimedLedger, walked: Walk) -> Takings {
  places = Set.of(timed.aligned().rows.map(row => walked.cycle.place_of(row.at))).keys().sorted()
  if walked.cycle is :day {
    by_trading_day(timed, walked, places)
  } else {
    by_turn(timed, walked, places)
  }
}

fn by_turn(timed: TimedLedger, walked: Walk, places: [Size]) -> Takings {
  rows = timed.aligned().rows
  turns = walked.turns.map(turn => {
    Period { day: rows[turn.start].at.day, start: turn.start, end: turn.end }
  })

  by_period(timed, walked, places, turns, without_rows: none, land_by_chance: false)
}

fn by_trading_day(timed: TimedLedger, walked: Walk, hours: [Size]) -> Takings {
  days = TradingDays.of(timed.written.opening, hours)
  var takings = by_period(
    timed,
    walked,
    hours,
    days.cut(timed.aligned().rows),
    without_rows: if are_single_sales(timed, hours) { 0.0 } else { none },
    land_by_chance: are_hours_by_chance(timed),
  )

  for edit taken in takings.periods { days.forget_shut_hours(taken.day, edit taken.amounts) }
  takings
}

// `without_rows` is what a place took in a period in which it has no row. Rows `land_by_chance` if
// nothing says at which places they're due.
fn by_period(
  timed: TimedLedger,
  walked: Walk,
  places: [Size],
  periods: [Period],
  without_rows: F64?,
  land_by_chance: Bool,
) -> Takings {
  ledger = timed.aligned()
  tally = Tally.of(ledger, timed.timetable, walked.cycle, periods, places)
  full = List.filled_by(places.size, column => tally.full_weight(column))
  is_lumpy = land_by_chance or do_signs_flip(tally)

  // A file of outgoings has shares too.
  sign = F64(ledger.sign())
  taken = List.filled_by(periods.size, number => {
    Period { day, start, end } = periods[number]
    Taken {
      walk_turn: walked.turns.partition_point(turn => turn.end < end),
      day,
      amounts: List.filled_by(places.size, column => {
        cell = tally.cell(number, column)
        if not cell.has_rows { return without_rows }
        sign * try cell.scaled_to(full[column])
      }),
      lump: if is_lumpy { lump_of(ledger.rows[start..end]) } else { none },
    }
  })

  Takings { cycle: walked.cycle, places: copy places, periods: taken }
}

// The part of these rows' trade that one makes up, on average. A large one counts for more.
fn lump_of(rows: [Row]) -> F64 {
  total = math.sum_of(rows, row => F64(row.amount).abs())
  if total == 0.0 { 0.0 } else { math.sum_of(rows, row => (F64(row.amount) / total).powi(2)) }
}

// Whether places often gain in one turn and lose in the next. Their amounts are then what's left of
// larger ones, and a small place varies more for its size.
fn do_signs_flip(tally: Tally) -> Bool {
  (cells, columns) = (tally.cells, tally.columns)
  var steps = 0, flips = 0
  for i in columns..cells.size {
    (before, after) = (cells[i - columns], cells[i])
    if before.has_rows and after.has_rows { steps += 1 }
    if before.amount * after.amount < 0.0 { flips += 1 }
  }

  20 * flips > steps
}
