// Finds the month of a year in which trade was clearly the quietest.
import math
import ./cycles { Cycle, Turn, Walk }
import ./habits { most_by_chance }
import ./noise { median }
import ./tally { Cell, Entry, Period, Tally }
import ./timed_ledger { TimedLedger }

// The month took `part_of_usual` of what the year's usual month did.
pub data QuietMonth { middle_row: Size, part_of_usual: F64 }

// This is none unless it's under 80% of the usual month, and chance wouldn't explain that.
pub fn find(timed: TimedLedger, walked: Walk, year: Turn) -> QuietMonth? {
  months = months_of(timed, walked, year)
  paces = paces_of(timed, months)
  slowest = try paces.find_min_by(pace => pace.rate)
  (rate, usual) = (paces[slowest].rate, median(paces.map(pace => pace.rate)))
  by_chance = most_by_chance * median(paces.map(pace => pace.error))
  if rate >= 0.8 * usual or usual - rate <= by_chance { return none }
  QuietMonth {
    middle_row: (months[slowest].start + months[slowest].end) / 2,
    part_of_usual: rate / usual,
  }
}

// The year's months that have enough rows to judge.
fn months_of(timed: TimedLedger, walked: Walk, year: Turn) -> List<Period> {
  var months = List<Period>(), start = year.start
  for rows in timed.written.rows[year.start..year.end].chunks_by(row => row.at.month_number()) {
    end = start + rows.size
    places = Set.of(walked.shoves[start..end].map(shove => shove.place)).size
    has_half_its_rows = 24 * places >= walked.shoves[start].dial.places()
    if has_half_its_rows { months.push(Period { day: rows[0].at.day, start, end }) }
    start = end
  }

  months
}

// How busy a month was, beside what the rows that it has usually take. By chance, `rate` has a
// standard deviation of `error`.
data Pace { rate: F64, error: F64 }

fn paces_of(timed: TimedLedger, months: [Period]) -> List<Pace> {
  places = List.filled_by(Cycle.year.place_count(), place => Size(place))

  // The months were cut by the rows as written, and aligning could move a row out of its month.
  tally = Tally.of(timed.written, timed.timetable, :year, months, places)
  tally.entries.chunks_by(entry => entry.cell).map(month => {
    Cell { size, weight, .. } = tally.cells[month[0].cell]
    if size == 0.0 { return Pace { rate: 0.0, error: 0.0 } }
    Pace { rate: size / weight, error: spread_of_total(month) / weight }
  })
}

// The standard deviation of these entries' total size, going by how each slot differs from week to
// week. It's 0 if no slot comes twice.
fn spread_of_total(entries: [Entry]) -> F64 {
  var latest = Map<Size, F64>(), variances = List<F64>()
  for entry in entries {
    size = entry.amount.abs()
    if latest.get(entry.slot) is some(earlier) { variances.push((size - earlier).powi(2) / 2.0) }
    latest[entry.slot] = size
  }

  if variances.is_empty() { return 0.0 }
  (math.sum(variances) * F64(entries.size) / F64(variances.size)).sqrt()
}
