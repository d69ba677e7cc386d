// What each place took in each turn or trading day, which is what habits are made of.
import math
import ./cycles { Cycle, Walk }
import ./ledger { Row }
import ./openings { Hours, Opening }
import ./stamps { Stamp }
import ./tally { Period, Tally }
import ./timed_ledger { TimedLedger }

// What each place took in the period that began on `day`, or none where the rows don't say. Its
// last row is in `Walk.turns[walk_turn]`. It has a `lump` if the file's trade is lumpy (see Habit).
pub data Taken { walk_turn: Size, day: Int, amounts: List<F64?>, lump: F64? }

// A period's amounts are in the order of `places`. A place that never has a row isn't listed.
pub data Takings { cycle: Cycle, places: List<Size>, periods: List<Taken> }

pub fn Takings.of(timed: TimedLedger, walked: Walk) -> Takings {
  ledger = timed.aligned()
  places = Set.of(ledger.rows.map(row => walked.cycle.place_of(row.at))).keys().sorted()

  // The walk's day may begin at noon, but then a busy Sunday would look like a busy morning.
  first_hour = if walked.cycle is :day { first_trading_hour(places) } else { 0 }
  periods = if walked.cycle is :day {
    trading_days(ledger.rows, first_hour)
  } else {
    walked.turns.map(turn => Period {
      day: ledger.rows[turn.start].at.day,
      start: turn.start,
      end: turn.end,
    })
  }

  tally = Tally.of(ledger, timed.timetable, walked.cycle, periods, places)
  full = List.filled_by(places.size, column => tally.full_weight(column))
  without_rows: F64? = if walked.cycle is :day and are_single_sales(timed, places) {
    0.0
  } else {
    none
  }

  is_lumpy = (walked.cycle is :day and are_hours_by_chance(timed)) or do_signs_flip(tally)

  // A file of outgoings has shares too.
  sign = F64(ledger.sign())
  taken = List.filled_by(periods.size, number => {
    Period { day, start, end } = periods[number]
    Taken {
      walk_turn: walked.turns.partition_point(turn => turn.end < end),
      day,
      amounts: List.filled_by(places.size, column => {
        cell = tally.cell(number, column)
        if not cell.has_rows { return without_rows }
        sign * try cell.scaled_to(full[column])
      }),
      lump: if is_lumpy { lump_of(ledger.rows[start..end]) } else { none },
    }
  })

  var takings = Takings { cycle: walked.cycle, places, periods: taken }
  if walked.cycle is :day and ledger.opening.is_stated() {
    takings.forget_shut_hours(ledger.opening, first_hour)
  }

  takings
}

// A shut hour says nothing about a habit, and nor does one that's open for an unusual part.
fn Takings.forget_shut_hours(edit self, opening: Opening, first_hour: Size) {
  usual = @places.map(hour => usual_seconds_open(opening, hour))
  for edit taken in @periods {
    for column, hour in @places {
      day = if hour < first_hour { taken.day + 1 } else { taken.day }
      if seconds_open(opening.hours_on(day), hour) != usual[column] { taken.amounts[column] = none }
    }
  }
}

fn seconds_open(opening_hours: Hours?, hour: Size) -> Int {
  hours = opening_hours else return 0
  max(min(hours.closes, 3600 * (hour + 1)) - max(hours.opens, 3600 * hour), 0)
}

// The commonest among the weekdays that are open in this hour, or in a tie the longest.
fn usual_seconds_open(opening: Opening, hour: Size) -> Int? {
  parts = opening.week.map(hours => seconds_open(hours, hour)).filter(part => part > 0)
  parts.max_by(part => (parts.count(other => other == part), part))
}

// The hour after the longest lull. The lull that takes in midnight counts double, so that only a
// shop that trades through the night has days that aren't the calendar's.
fn first_trading_hour(hours: [Size]) -> Size {
  overnight = hours[0] + 24 - hours[hours.size - 1]
  lulls =
    List.filled_by(hours.size, i => if i == 0 { 2 * overnight } else { hours[i] - hours[i - 1] })
  hours[lulls.find_max_by(lull => lull) else panic("there's a row")]
}

fn trading_day(at: Stamp, first_hour: Size) -> Int {
  if at.second < 3600 * first_hour { at.day - 1 } else { at.day }
}

fn trading_days(rows: [Row], first_hour: Size) -> List<Period> {
  var days = List<Period>(), start = 0
  for alike in rows.chunks_by(row => trading_day(row.at, first_hour)) {
    days.push(Period { day: trading_day(alike[0].at, first_hour), start, end: start + alike.size })
    start += alike.size
  }

  days
}

// The part of these rows' trade that one makes up, on average. A large one counts for more.
fn lump_of(rows: [Row]) -> F64 {
  total = math.sum_of(rows, row => F64(row.amount).abs())
  if total == 0.0 { 0.0 } else { math.sum_of(rows, row => (F64(row.amount) / total).powi(2)) }
}

fn are_hours_by_chance(timed: TimedLedger) -> Bool { timed.timetable.times.is_empty() }

// In a log of single sales, no row is due, so an hour without one took nothing. Its times are finer
// than hours, or else they often repeat.
fn are_single_sales(timed: TimedLedger, hours: [Size]) -> Bool {
  ledger = timed.written
  if not are_hours_by_chance(timed) or not ledger.blanks.is_empty() { return false }
  if Set.of(ledger.rows.map(row => row.at.second)).size > hours.size { return true }
  repeats = ledger.rows.size - ledger.rows.chunks_by(row => row.at).size
  10 * repeats > ledger.rows.chunks_by(row => row.at.day).size
}

// Whether places often gain in one turn and lose in the next. Their amounts are then what's left of
// larger ones, and a small place varies more for its size.
fn do_signs_flip(tally: Tally) -> Bool {
  (cells, columns) = (tally.cells, tally.columns)
  var steps = 0, flips = 0
  for i in columns..cells.size {
    (before, after) = (cells[i - columns], cells[i])
    if before.has_rows and after.has_rows { steps += 1 }
    if before.amount * after.amount < 0.0 { flips += 1 }
  }

  20 * flips > steps
}
