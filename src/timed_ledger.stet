// A ledger with the timetable that its rows keep, and which of those rows are out of hours.
import time
import ./ledger { Ledger, Row }
import ./stamps { Stamp }
import ./timetables { Timetable }

// The mixer is shoved by the rows as they're `written`. Gaps and habits go by the `aligned()` ones.
pub type TimedLedger {
  pub readonly written: read Ledger,
  pub readonly timetable: Timetable,
  rounded: Ledger?,
}

pub fn TimedLedger.of(written: Ledger) -> TimedLedger {
  claim identical(result.written, written)

  timetable = Timetable.of(written)
  rounded: Ledger? = if timetable.is_rounded { at_nearest_minutes(written) } else { none }
  TimedLedger { written, timetable, rounded }
}

fn at_nearest_minutes(ledger: Ledger) -> Ledger {
  Ledger {
    ..ledger,
    rows: ledger.rows.map(row => Row { ..row, at: row.at.nearest_minute() }),
    blanks: ledger.blanks.map(at => at.nearest_minute()),
  }
}

// The same rows in the same order, at the times by which they keep the timetable.
pub fn TimedLedger.aligned(self) -> read Ledger {
  if @rounded is some(ledger) { ledger } else { @written }
}

// The time at which the row with this number counts, which is none if it's out of hours. One in
// shut time may be just early or late for a time that's due, even across midnight.
pub fn TimedLedger.counts_at(self, row: Size) -> Stamp? {
  if @written.opening.is_open(@written.rows[row].at) { return @written.rows[row].at }
  at = @aligned().rows[row].at
  for number in at.day - 1..=at.day + 1 {
    day = time.DayNumber.of(number) else continue
    second = Stamp { day, second: 0 }.seconds_until(at)
    due = @timetable.due_on(@written.opening, day)
    first = max(due.start, @timetable.count_before(second))
    if first < min(due.end, @timetable.count_through(second)) {
      return Stamp { day, second: @timetable.times[first] }
    }
  }

  none
}

pub fn TimedLedger.count_out_of_hours(self) -> Size {
  var count = 0
  for row in 0..@written.rows.size {
    if @counts_at(row) is none { count += 1 }
  }

  count
}
