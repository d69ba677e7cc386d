// Finds where rows are missing.
import time
import ./beats { Beat, RoughBeat }
import ./ledger { Ledger, Row }
import ./openings { Opening, weekday_of }
import ./stamps { Second, Stamp, clock_text, seconds_per_day }

// The rows due from `first` to `last` are missing. `after` rows come before them, so that's the
// point of the trail where the mixer stood meanwhile.
pub data Gap { after: Size, first: Stamp, last: Stamp }

pub fn find(as_written: Ledger) -> List<Gap> {
  timetable = Timetable.of(as_written)
  ledger = timetable.align(as_written)
  (beat, opening) = (beat_for_gaps(ledger), ledger.opening)
  rough_beat: RoughBeat? = if opening.is_stated() { none } else { RoughBeat.of(ledger) }
  written = distinct(ledger.stamps())

  // A gap may last for centuries, so only the ends of each are listed.
  var ends = copy ledger.blanks
  for i in 1..written.size {
    (before, after) = (written[i - 1], written[i])
    is_usual_space = rough_beat is some(rough) and not rough.is_gap(after.day - before.day)
    if not is_usual_space { ends.append(skipped_beats(beat, opening, before, after)) }
    ends.append(timetable.skipped(opening, before, after))
  }

  ends.sort()
  var gaps = List<Gap>(), passed = 0
  for at in ends {
    after = ledger.rows.partition_point(row => row.at <= at)
    between = as_written.rows[passed..after]
    if gaps.is_empty() or between.any(row => timetable.parts_gaps(opening, row.at)) {
      gaps.push(Gap { after, first: at, last: at })
    } else {
      gaps[gaps.size - 1].last = at
    }

    passed = after
  }

  gaps
}

// A rough beat doesn't say when the lost rows were due, so its gaps are all of the days between.
fn beat_for_gaps(ledger: Ledger) -> Beat {
  if RoughBeat.of(ledger) is none { Beat.due_in(ledger) } else { Beat { tick: :day, step: 1 } }
}

fn distinct(take stamps: List<Stamp>) -> List<Stamp> {
  stamps.dedup()
  stamps
}

// Whether a day could lose some of its rows without leaving a gap.
pub fn only_finds_days(ledger: Ledger) -> Bool {
  ledger.rows.chunks_by(row => row.at.day).any(rows => rows.size > 1)
    and Timetable.of(ledger).times.is_empty()
}

pub fn count_out_of_hours(ledger: Ledger) -> Size {
  if ledger.rows.all(row => ledger.opening.is_open(row.at)) { return 0 }
  timetable = Timetable.of(ledger)
  ledger.rows.count(row => timetable.counts_at(ledger.opening, row.at) is none)
}

// The first and the last beat between two rows, if there are any.
fn skipped_beats(beat: Beat, opening: Opening, before: Stamp, after: Stamp) -> List<Stamp> {
  if beat.tick.between(before, after) <= beat.step { return [] }
  if opening.is_stated() { return skipped_open_days(opening, before, after) }
  [(before, beat.step), (after, -beat.step)].map(((from, ticks)) => {
    date = match beat.tick {
      :day => from.date().plus_days(ticks)
      :month => from.date().with_day(1).plus_months(ticks)
    }

    Stamp { day: (date else panic("it's between two dates")).day_number(), second: 0 }
  })
}

fn skipped_open_days(opening: Opening, before: Stamp, after: Stamp) -> List<Stamp> {
  // They begin and end on open days, and take in every open day between the two rows.
  claim every at in result {
    before.day < at.day < after.day and opening.is_open_on(at.day)
  }

  claim every day in before.day + 1..after.day {
    if opening.is_open_on(day) { result.size == 2 and result[0].day <= day <= result[1].day }
  }

  var first = before.day + 1, last = after.day - 1
  while first <= last and not opening.is_open_on(first) { first += 1 }
  if first > last { return [] }
  while not opening.is_open_on(last) { last -= 1 }
  [Stamp { day: first, second: 0 }, Stamp { day: last, second: 0 }]
}

// The times of day at which a row is due, if the shop is open. One that's early or late by up to
// `leeway` still counts. It `is_rounded` if the rows only keep it at their nearest minutes.
pub data Timetable { times: List<Second>, leeway: Int, is_rounded: Bool = false }

const no_timetable = Timetable { times: [], leeway: 0 }

// How many times come before a row that's this many seconds after midnight, leaving out its own.
pub fn Timetable.count_before(self, second: Int) -> Size {
  @times.partition_point(due => due < second - @leeway)
}

// The same, with its own.
pub fn Timetable.count_through(self, second: Int) -> Size {
  @times.partition_point(due => due <= second + @leeway)
}

// Which of the times a row at this second was due at, if any.
pub fn Timetable.find(self, second: Second) -> Size? {
  next = @count_before(second)
  if next < @times.size and @times[next] <= second + @leeway { next } else { none }
}

// Which of the times are due on this day.
pub fn Timetable.due_on(self, opening: Opening, day: Int) -> Due {
  hours = opening.hours_on(day) else return Due { start: 0, end: 0 }
  Due {
    start: @times.partition_point(due => due < hours.opens),
    end: @times.partition_point(due => due < hours.closes),
  }
}

// The time at which a row counts, which is none if it's out of hours. One in shut time may be just
// early or late for a time that's due, even across midnight.
pub fn Timetable.counts_at(self, opening: Opening, as_written: Stamp) -> Stamp? {
  if opening.is_open(as_written) { return as_written }
  at = if @is_rounded { as_written.nearest_minute() } else { as_written }
  for number in at.day - 1..=at.day + 1 {
    day = time.DayNumber.of(number) else continue
    (second, due) = (Stamp { day, second: 0 }.seconds_until(at), @due_on(opening, day))
    first = max(due.start, @count_before(second))
    if first < min(due.end, @count_through(second)) { return Stamp { day, second: @times[first] } }
  }

  none
}

// A row that's out of hours doesn't, unless its day is open and has no times that are due. Then any
// row will do for that day.
fn Timetable.parts_gaps(self, opening: Opening, at: Stamp) -> Bool {
  if @counts_at(opening, at) is not none { return true }
  due = @due_on(opening, at.day)
  opening.is_open_on(at.day) and due.start == due.end
}

// A log of single sales has no timetable, and nor has a file with one row a day.
pub fn Timetable.of(ledger: Ledger) -> Timetable {
  stamps = ledger.stamps()
  if Timetable.kept_by(stamps, ledger.opening) is some(exact) { return exact }
  if stamps.all(at => at.second % 60 == 0) { return no_timetable }
  rounded = Timetable.kept_by(stamps.map(at => at.nearest_minute()), ledger.opening)
    else return no_timetable
  Timetable { ..rounded, is_rounded: true }
}

// The same rows in the same order, at the times by which they keep this timetable. That's for
// finding gaps and habits, and never reaches the trail.
pub fn Timetable.align(self, ledger: Ledger) -> Ledger {
  if not @is_rounded { return ledger }
  Ledger {
    ..ledger,
    rows: ledger.rows.map(row => Row { ..row, at: row.at.nearest_minute() }),
    blanks: ledger.blanks.map(at => at.nearest_minute()),
  }
}

// Rows in shut time have no say.
fn Timetable.kept_by(all_stamps: [Stamp], opening: Opening) -> Timetable? {
  stamps = all_stamps.filter(at => opening.is_open(at))
  written = distinct(stamps)
  days = Set.of(written.map(at => at.day)).keys()
  if written.size == days.size { return none }
  times = if days.size >= 3 { usual_times(written, days, opening) } else { regular_times(written) }
  if times.size < 2 { return none }
  overnight = times[0] + seconds_per_day - times[times.size - 1]
  spaces = List.filled_by(times.size - 1, i => times[i + 1] - times[i]) + [overnight]
  spacing = spaces.min() else panic("there are two")
  if spacing <= 60 and are_counts_uneven(stamps) { return none }
  Timetable { times, leeway: spacing / 2 }
}

// A busy till has a sale in most minutes. But it has several in some, while a meter's minutes
// nearly all have the same number of rows.
fn are_counts_uneven(stamps: [Stamp]) -> Bool {
  var times_by_count = Map<Int, Int>()
  for alike in stamps.chunks_by(at => at) { times_by_count.increment(alike.size) }
  times = times_by_count.values()
  times.all(each => 10 * each < 9 * times.sum())
}

// The times that most of the days that are open then have, provided that they account for most
// rows.
fn usual_times(written: [Stamp], days: [time.DayNumber], opening: Opening) -> List<Second> {
  var counts = Map<Second, Int>(), by_weekday = [0; 7]
  for at in written { counts.increment(at.second) }
  for day in days { by_weekday[weekday_of(day)] += 1 }
  regular = Set.of(regular_times(written))
  (first, last) = (written[0], written[written.size - 1])
  counts.retain((second, count) => {
    var chances = 0
    for weekday, each in opening.week {
      if each is some(hours) and hours.has(second) { chances += by_weekday[weekday] }
    }

    // The first day may begin after this time, and the last may end before it.
    if second < first.second and opening.is_open(Stamp { ..first, second }) { chances -= 1 }
    if second > last.second and opening.is_open(Stamp { ..last, second }) { chances -= 1 }
    2 * count > chances or (2 * count == chances and regular.has(second))
  })

  if 4 * counts.values().sum() >= 3 * written.size { counts.keys().sorted() } else { [] }
}

// A day or two can't show what's usual, but most of their rows may be evenly spaced.
fn regular_times(written: [Stamp]) -> List<Second> {
  var spaces = List<Int>(), step = seconds_per_day
  for i in 1..written.size {
    space = written[i].second - written[i - 1].second
    step = step.gcd(space)
    if written[i].day == written[i - 1].day { spaces.push(space) }
  }

  if 2 * spaces.count(space => space == step) <= spaces.size { return [] }
  seconds = written.map(at => at.second).sorted()
  count = (seconds[seconds.size - 1] - seconds[0]) / step + 1
  List.filled_by(count, i => Second(seconds[0] + i * step))
}

// The first and last times that were skipped between two rows, on each of their days.
fn Timetable.skipped(self, opening: Opening, before: Stamp, after: Stamp) -> List<Stamp> {
  on_first_day = @skipped_on(opening, before.day, before, after)
  if before.day == after.day { return on_first_day }
  on_first_day + @skipped_on(opening, after.day, before, after)
}

// A row that's early or late may be on the other side of midnight from its time.
fn Timetable.skipped_on(
  self,
  opening: Opening,
  day: time.DayNumber,
  before: Stamp,
  after: Stamp,
) -> List<Stamp> {
  (midnight, due) = (Stamp { day, second: 0 }, @due_on(opening, day))
  from = max(due.start, @count_through(midnight.seconds_until(before)))
  to = min(due.end, @count_before(midnight.seconds_until(after)))
  if from >= to { return [] }
  [Stamp { day, second: @times[from] }, Stamp { day, second: @times[to - 1] }]
}

// The gaps in which the most rows were due come first.
pub fn longest_first(as_written: Ledger, gaps: [Gap]) -> List<Gap> {
  timetable = Timetable.of(as_written)
  ledger = timetable.align(as_written)
  schedule = Schedule {
    start: ledger.first(),
    beat: beat_for_gaps(ledger),
    timetable,
    opening: ledger.opening,
  }

  measured = gaps.map(gap => (schedule.rows_due_in(gap, ledger.rows), gap))
  measured.sorted_by(((due, _)) => -due).map(((_, gap)) => gap)
}

// When rows are due, from the first beat that has one.
data Schedule { start: Stamp, beat: Beat, timetable: Timetable, opening: Opening }

// A gap of whole days doesn't say how many times each has, so this counts between its neighbors.
fn Schedule.rows_due_in(self, gap: Gap, rows: [Row]) -> Int {
  before = rows.get(gap.after - 1)?.at
  after = rows.get(rows.partition_point(row => row.at <= gap.last))?.at
  from = if before is some(at) { @due_at(at).end } else { @due_at(gap.first).start }
  to = if after is some(at) { @due_at(at).start } else { @due_at(gap.last).end }
  max(@due_on_days(before else gap.first, after else gap.last) + to - from, 0)
}

// How many rows are due from the start of one's day to the start of the other's.
fn Schedule.due_on_days(self, from: Stamp, to: Stamp) -> Int {
  if not @opening.is_stated() {
    (first, last) = (@beat.tick.between(@start, from), @beat.tick.between(@start, to))
    return (last / @beat.step - first / @beat.step) * max(@timetable.times.size, 1)
  }

  var count = 0
  for day in from.day..to.day {
    due = @timetable.due_on(@opening, day)
    if @opening.is_open_on(day) { count += max(due.end - due.start, 1) }
  }

  count
}

// The numbers from `start` up to `end`.
pub data Due { start: Int, end: Int }

// Which of its day's due rows a row at this time stands for. It's none of them if it's off the
// timetable.
fn Schedule.due_at(self, at: Stamp) -> Due {
  if not @opening.is_open_on(at.day) { return Due { start: 0, end: 0 } }
  Due { start, end } = @timetable.due_on(@opening, at.day)
  if start == end { return Due { start: 0, end: 1 } }
  Due {
    start: @timetable.count_before(at.second).clamp(start, end) - start,
    end: @timetable.count_through(at.second).clamp(start, end) - start,
  }
}

// As in "11 May to 17 May", "29 Oct 14:00" or "Mar 2026".
pub fn Gap.text(self, as_written: Ledger) -> Text {
  ledger = Timetable.of(as_written).align(as_written)
  beat = beat_for_gaps(ledger)
  with_year = [@first, @last, ledger.last()].any(at => at.date().year != ledger.first().date().year)
  names = [@first, @last].map(at => match beat.tick {
    :day => at.day_text(with_year)
    :month => at.month_text()
  })

  if names[0] != names[1] { return "{names[0]} to {names[1]}" }
  is_part_of_day =
    @last.second != 0 or (ledger.has_times() and ledger.rows.any(row => row.at.day == @last.day))
  if beat.tick is :month or not is_part_of_day { return names[0] }
  (from, to) = (clock_text(@first.second), clock_text(@last.second))
  if from == to { "{names[0]} {from}" } else { "{names[0]} {from} to {to}" }
}
