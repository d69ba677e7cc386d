// Finds the times of day at which a file's rows are due.
import time
import ./file_kinds { are_counts_uneven }
import ./ledger { Ledger }
import ./openings { Opening, weekday_of }
import ./stamps { Second, Stamp, seconds_per_day }

// The times of day at which a row is due, if the shop is open. One that's early or late by up to
// `leeway` still counts. It `is_rounded` if the rows only keep it at their nearest minutes.
pub data Timetable { times: List<Second>, leeway: Int, is_rounded: Bool = false }

const no_timetable = Timetable { times: [], leeway: 0 }

// How many times come before a row that's this many seconds after midnight, leaving out its own.
pub fn Timetable.count_before(self, second: Int) -> Size {
  @times.partition_point(due => due < second - @leeway)
}

// The same, with its own.
pub fn Timetable.count_through(self, second: Int) -> Size {
  @times.partition_point(due => due <= second + @leeway)
}

// Which of the times a row at this second was due at, if any.
pub fn Timetable.find(self, second: Second) -> Size? {
  next = @count_before(second)
  if next < @times.size and @times[next] <= second + @leeway { next } else { none }
}

// The numbers from `start` up to `end`.
pub data Due { start: Int, end: Int }

// Which of the times are due on this day.
pub fn Timetable.due_on(self, opening: Opening, day: Int) -> Due {
  hours = opening.hours_on(day) else return Due { start: 0, end: 0 }
  Due {
    start: @times.partition_point(due => due < hours.opens),
    end: @times.partition_point(due => due < hours.closes),
  }
}

// A log of single sales has no timetable, and nor has a file with one row a day. This reads every
// row, so a TimedLedger keeps the answer.
pub fn Timetable.of(ledger: Ledger) -> Timetable {
  stamps = ledger.stamps()
  if Timetable.kept_by(stamps, ledger.opening) is some(exact) { return exact }
  if stamps.all(at => at.second % 60 == 0) { return no_timetable }
  rounded = Timetable.kept_by(stamps.map(at => at.nearest_minute()), ledger.opening)
    else return no_timetable
  Timetable { ..rounded, is_rounded: true }
}

// Rows in shut time have no say.
fn Timetable.kept_by(all_stamps: [Stamp], opening: Opening) -> Timetable? {
  stamps = all_stamps.filter(at => opening.is_open(at))
  var written = copy stamps
  written.dedup()
  days = Set.of(written.map(at => at.day)).keys()
  if written.size == days.size { return none }
  times = if days.size >= 3 { usual_times(written, days, opening) } else { regular_times(written) }
  if times.size < 2 { return none }
  overnight = times[0] + seconds_per_day - times[times.size - 1]
  spaces = List.filled_by(times.size - 1, i => times[i + 1] - times[i]) + [overnight]
  spacing = spaces.min() else panic("there are two")
  if spacing <= 60 and are_counts_uneven(stamps) { return none }
  Timetable { times, leeway: spacing / 2 }
}

// The times that most of the days that are open then have, provided that they account for most
// rows.
fn usual_times(written: [Stamp], days: [time.DayNumber], opening: Opening) -> List<Second> {
  var counts = Map<Second, Int>(), by_weekday = [0; 7]
  for at in written { counts.increment(at.second) }
  for day in days { by_weekday[weekday_of(day)] += 1 }
  regular = Set.of(regular_times(written))
  (first, last) = (written[0], written[written.size - 1])
  counts.retain((second, count) => {
    var chances = 0
    for weekday, each in opening.week {
      if each is some(hours) and hours.has(second) { chances += by_weekday[weekday] }
    }

    // The first day may begin after this time, and the last may end before it.
    if second < first.second and opening.is_open(Stamp { ..first, second }) { chances -= 1 }
    if second > last.second and opening.is_open(Stamp { ..last, second }) { chances -= 1 }
    2 * count > chances or (2 * count == chances and regular.has(second))
  })

  if 4 * counts.values().sum() >= 3 * written.size { counts.keys().sorted() } else { [] }
}

// A day or two can't show what's usual, but most of their rows may be evenly spaced.
fn regular_times(written: [Stamp]) -> List<Second> {
  var spaces = List<Int>(), step = seconds_per_day
  for i in 1..written.size {
    space = written[i].second - written[i - 1].second
    step = step.gcd(space)
    if written[i].day == written[i - 1].day { spaces.push(space) }
  }

  if 2 * spaces.count(space => space == step) <= spaces.size { return [] }
  seconds = written.map(at => at.second).sorted()
  count = (seconds[seconds.size - 1] - seconds[0]) / step + 1
  List.filled_by(count, i => Second(seconds[0] + i * step))
}
