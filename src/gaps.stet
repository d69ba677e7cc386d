// Finds where rows are missing, and labels the longest gaps.
import time
import ./beats { Beat, RoughBeat }
import ./openings { Opening }
import ./stamps { Stamp, clock_text }
import ./timed_ledger { TimedLedger }
import ./timetables { Due }

// When a file's rows are due: on each beat, and at each time of its timetable.
pub type Schedule { timed: read TimedLedger, beat: Beat, rough_beat: RoughBeat? }

// A shop that says when it's open has a row due on each open day, so it keeps no rough beat. A
// rough beat doesn't say when the lost rows were due, so its gaps are all of the days between.
pub fn Schedule.of(timed: TimedLedger) -> Schedule {
  ledger = timed.aligned()
  rough_beat: RoughBeat? = if ledger.opening.is_stated() { none } else { RoughBeat.of(ledger) }
  beat = if rough_beat is none { Beat.due_in(ledger) } else { Beat { tick: :day, step: 1 } }
  Schedule { timed, beat, rough_beat }
}

fn Schedule.opening(self) -> read Opening { @timed.written.opening }

fn Schedule.times_due_on(self, day: Int) -> Due { @timed.timetable.due_on(@opening(), day) }

// The rows due from `first` to `last` are missing. `after` rows come before them, so that's the
// point of the trail where the mixer stood meanwhile.
pub data Gap { after: Size, first: Stamp, last: Stamp }

pub fn find(schedule: Schedule) -> List<Gap> {
  ledger = schedule.timed.aligned()
  var stamps = ledger.stamps()
  stamps.dedup()

  // A gap may last for centuries, so only the ends of each are listed.
  var ends = copy ledger.blanks
  for i in 1..stamps.size {
    ends.append(schedule.skipped_beats(stamps[i - 1], stamps[i]))
    ends.append(schedule.skipped_times(stamps[i - 1], stamps[i]))
  }

  ends.sort()
  var gaps = List<Gap>(), passed = 0
  for at in ends {
    after = ledger.rows.partition_point(row => row.at <= at)
    if gaps.is_empty() or schedule.parts_gaps(passed, after) {
      gaps.push(Gap { after, first: at, last: at })
    } else {
      gaps[gaps.size - 1].last = at
    }

    passed = after
  }

  gaps
}

// The first and the last beat between two rows, if there are any.
fn Schedule.skipped_beats(self, before: Stamp, after: Stamp) -> List<Stamp> {
  if @rough_beat is some(rough) and not rough.is_gap(after.day - before.day) { return [] }
  if @beat.tick.between(before, after) <= @beat.step { return [] }
  if @opening().is_stated() { return skipped_open_days(@opening(), before, after) }
  [(before, @beat.step), (after, -@beat.step)].map(((from, ticks)) => {
    date = match @beat.tick {
      :day => from.date().plus_days(ticks)
      :month => from.date().with_day(1).plus_months(ticks)
    }

    Stamp { day: (date else panic("it's between two dates")).day_number(), second: 0 }
  })
}

fn skipped_open_days(opening: Opening, before: Stamp, after: Stamp) -> List<Stamp> {
  // They begin and end on open days, and take in every open day between the two rows.
  claim every at in result {
    before.day < at.day < after.day and opening.is_open_on(at.day)
  }

  claim every day in before.day + 1..after.day {
    if opening.is_open_on(day) { result.size == 2 and result[0].day <= day <= result[1].day }
  }

  var first = before.day + 1, last = after.day - 1
  while first <= last and not opening.is_open_on(first) { first += 1 }
  if first > last { return [] }
  while not opening.is_open_on(last) { last -= 1 }
  [Stamp { day: first, second: 0 }, Stamp { day: last, second: 0 }]
}

// The first and last times that were skipped between two rows, on each of their days.
fn Schedule.skipped_times(self, before: Stamp, after: Stamp) -> List<Stamp> {
  on_first_day = @skipped_on(before.day, before, after)
  if before.day == after.day { return on_first_day }
  on_first_day + @skipped_on(after.day, before, after)
}

// A row that's early or late may be on the other side of midnight from its time.
fn Schedule.skipped_on(self, day: time.DayNumber, before: Stamp, after: Stamp) -> List<Stamp> {
  timetable = @timed.timetable
  (midnight, due) = (Stamp { day, second: 0 }, @times_due_on(day))
  from = max(due.start, timetable.count_through(midnight.seconds_until(before)))
  to = min(due.end, timetable.count_before(midnight.seconds_until(after)))
  if from >= to { return [] }
  [Stamp { day, second: timetable.times[from] }, Stamp { day, second: timetable.times[to - 1] }]
}

// Whether any of the rows from `start` up to `end` parts one gap from the next. A row that's out of
// hours doesn't, unless its day is open and has no times that are due. Then any row will do for
// that day.
fn Schedule.parts_gaps(self, start: Size, end: Size) -> Bool {
  for row in start..end {
    if @timed.counts_at(row) is not none { return true }
    day = @timed.written.rows[row].at.day
    due = @times_due_on(day)
    if @opening().is_open_on(day) and due.start == due.end { return true }
  }

  false
}

// What's written beside the cross that has `after` rows before it.
pub data GapLabel { after: Size, text: Text }

// Every gap is marked, but only the longest few are spelled out.
const max_labels = 3

pub fn label_longest(schedule: Schedule, gaps: [Gap]) -> List<GapLabel> {
  longest_first(schedule, gaps)
    .first_items(max_labels)
    .map(gap => GapLabel { after: gap.after, text: gap.text(schedule) })
}

// The gaps in which the most rows were due come first.
fn longest_first(schedule: Schedule, gaps: [Gap]) -> List<Gap> {
  measured = gaps.map(gap => (schedule.rows_due_in(gap), gap))
  measured.sorted_by(((due, _)) => -due).map(((_, gap)) => gap)
}

// A gap of whole days doesn't say how many times each has, so this counts between its neighbors.
fn Schedule.rows_due_in(self, gap: Gap) -> Int {
  rows = @timed.aligned().rows
  before = rows.get(gap.after - 1)?.at
  after = rows.get(rows.partition_point(row => row.at <= gap.last))?.at
  from = if before is some(at) { @due_at(at).end } else { @due_at(gap.first).start }
  to = if after is some(at) { @due_at(at).start } else { @due_at(gap.last).end }
  max(@due_on_days(before else gap.first, after else gap.last) + to - from, 0)
}

// How many rows are due from the start of one's day to the start of the other's.
fn Schedule.due_on_days(self, from: Stamp, to: Stamp) -> Int {
  if not @opening().is_stated() {
    start = @timed.aligned().first()
    (first, last) = (@beat.tick.between(start, from), @beat.tick.between(start, to))
    return (last / @beat.step - first / @beat.step) * max(@timed.timetable.times.size, 1)
  }

  var count = 0
  for day in from.day..to.day {
    due = @times_due_on(day)
    if @opening().is_open_on(day) { count += max(due.end - due.start, 1) }
  }

  count
}

// Which of its day's due rows a row at this time stands for. It's none of them if it's off the
// timetable.
fn Schedule.due_at(self, at: Stamp) -> Due {
  if not @opening().is_open_on(at.day) { return Due { start: 0, end: 0 } }
  Due { start, end } = @times_due_on(at.day)
  if start == end { return Due { start: 0, end: 1 } }
  Due {
    start: @timed.timetable.count_before(at.second).clamp(start, end) - start,
    end: @timed.timetable.count_through(at.second).clamp(start, end) - start,
  }
}

// As in "11 May to 17 May", "29 Oct 14:00" or "Mar 2026".
fn Gap.text(self, schedule: Schedule) -> Text {
  (ledger, beat) = (schedule.timed.aligned(), schedule.beat)
  with_year = [@first, @last, ledger.last()].any(at => at.date().year != ledger.first().date().year)
  names = [@first, @last].map(at => match beat.tick {
    :day => at.day_text(with_year)
    :month => at.month_text()
  })

  if names[0] != names[1] { return "{names[0]} to {names[1]}" }
  is_part_of_day =
    @last.second != 0 or (ledger.has_times() and ledger.rows.any(row => row.at.day == @last.day))
  if beat.tick is :month or not is_part_of_day { return names[0] }
  (from, to) = (clock_text(@first.second), clock_text(@last.second))
  if from == to { "{names[0]} {from}" } else { "{names[0]} {from} to {to}" }
}
