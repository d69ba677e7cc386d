// What kind of file this is: daily totals, a meter's readings or a log of single sales.
//
// Nothing in a file says so, and no one test suits every use. Each of these makes one decision, and
// its threshold goes by what a wrong answer would cost there. So they overlap, and none can stand
// in for another. file_kinds.tests has files on which they differ.
import ./ledger { Ledger }
import ./stamps { Stamp }
import ./timed_ledger { TimedLedger }

// The first three ask whether there's one row a day.

// Decides whether the bunting ignores the times. Nine in ten of the dates with rows must have just
// one, at whatever hour, so that a few corrections don't turn closing times into habits.
pub fn has_daily_totals(ledger: Ledger) -> Bool {
  dates = ledger.rows.chunks_by(row => row.at.day)
  10 * dates.count(rows => rows.size == 1) >= 9 * dates.size
}

// Decides whether the day is left untried, which takes rows that would all shove about the same
// way. So this counts times and not rows: every date has just one, and they're in three hours at
// most.
pub fn is_daily_reading(ledger: Ledger) -> Bool {
  times = Set.of(ledger.rows.map(row => row.at)).size
  days = Set.of(ledger.rows.map(row => row.at.day)).size
  times == days and Set.of(ledger.rows.map(row => row.at.second / 3600)).size <= 3
}

// Decides whether the key says "No days are missing" in place of "No rows". With no timetable, a
// day could lose some of its rows and leave no gap, so a single date with several is enough.
pub fn only_finds_days(timed: TimedLedger) -> Bool {
  timed.written.rows.chunks_by(row => row.at.day).any(rows => rows.size > 1)
    and timed.timetable.times.is_empty()
}

// The other three ask whether the rows are single sales.

// Decides whether times that are a minute apart or less are refused as a timetable, so it can't go
// by one. A busy till has a sale in most minutes. But it has several in some, while nine in ten of
// a meter's minutes have the same number of rows.
pub fn are_counts_uneven(stamps: [Stamp]) -> Bool {
  var times_by_count = Map<Int, Int>()
  for alike in stamps.chunks_by(at => at) { times_by_count.increment(alike.size) }
  times = times_by_count.values()
  times.all(each => 10 * each < 9 * times.sum())
}

// Decides whether a day's hours are judged as lumpy trade. That makes up no amounts, so it's enough
// that no hour is due.
pub fn are_hours_by_chance(timed: TimedLedger) -> Bool { timed.timetable.times.is_empty() }

// Decides whether an hour with no row took nothing. A wrong 0 could fake a habit, so this asks
// more: that no amount is blank, and that the times are finer than the `hours` that have rows, or
// else that over one row in ten days repeats another's time.
pub fn are_single_sales(timed: TimedLedger, hours: [Size]) -> Bool {
  ledger = timed.written
  if not are_hours_by_chance(timed) or not ledger.blanks.is_empty() { return false }
  if Set.of(ledger.rows.map(row => row.at.second)).size > hours.size { return true }
  repeats = ledger.rows.size - ledger.rows.chunks_by(row => row.at).size
  10 * repeats > ledger.rows.chunks_by(row => row.at.day).size
}
