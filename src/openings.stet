// When the shop is open.
import time
import ./open_time
import ./stamps { Second, Stamp, seconds_per_day, weekday_names }

// From 0 for Monday.
pub type Weekday = Int where 0 <= it < 7

// Day 0 was a Thursday.
pub fn weekday_of(day: Int) -> Weekday { (day.floor_mod(7) + 3) % 7 }

// They include the opening time, but not the closing time.
pub data Hours { opens: Second, closes: Int } where opens < closes <= seconds_per_day

pub const all_day = Hours { opens: 0, closes: seconds_per_day }

pub fn Hours.has(self, second: Int) -> Bool { @opens <= second < @closes }

pub fn Hours.length(self) -> Int { @closes - @opens }

// Both ends are included.
data Holiday { first: Int, last: Int }

// `week` has none for a weekday that's shut, and `span` runs from its earliest opening to its
// latest closing. `holidays` are in order, and don't overlap. `notice` is what the page says, which
// is none if the user didn't say when the shop is open.
pub type Opening {
  pub readonly week: [Hours?; 7],
  pub readonly span: Hours,
  holidays: List<Holiday>,
  pub readonly notice: Text?,
}

pub fn Opening.unstated() -> Opening {
  Opening { week: [some(all_day); 7], span: all_day, holidays: [], notice: none }
}

pub fn Opening.is_stated(self) -> Bool { @notice is not none }

// Makes each open day open throughout. The page still states the hours.
pub fn Opening.ignore_hours(edit self) {
  for edit hours in @week {
    if hours is not none { hours = all_day }
  }

  @span = all_day
}

// This is none if the shop is shut all that day.
pub fn Opening.hours_on(self, day: Int) -> Hours? {
  begun = @holidays.partition_point(holiday => holiday.first <= day)
  if begun > 0 and day <= @holidays[begun - 1].last { none } else { @week[weekday_of(day)] }
}

pub fn Opening.is_open_on(self, day: Int) -> Bool { @hours_on(day) is not none }

pub fn Opening.is_open(self, at: Stamp) -> Bool {
  @hours_on(at.day) is some(hours) and hours.has(at.second)
}

// The rest of these are for the circles, where holidays keep their places.
pub fn Opening.has_weekday_of(self, day: Int) -> Bool { @week[weekday_of(day)] is not none }

pub fn Opening.days_a_week(self) -> Size { @week.count(hours => hours is not none) }

// How many of the open weekdays come before this one, from Monday.
pub fn Opening.place_in_week(self, weekday: Weekday) -> Size {
  @week[..weekday].count(hours => hours is not none)
}

// How many days from `from` up to `to` are on open weekdays.
pub fn Opening.days_between(self, from: Int, to: Int) -> Int {
  claim result == open_time.open_days(self, from, to)

  weeks = (to + 3).floor_div(7) - (from + 3).floor_div(7)
  weeks * @days_a_week() + @place_in_week(weekday_of(to)) - @place_in_week(weekday_of(from))
}

// How many seconds round the day's circle this time is. One that's outside it is straight up.
pub fn Opening.place_in_day(self, second: Second) -> Second {
  if @span.has(second) { second - @span.opens } else { 0 }
}

// How many seconds of the day's circle have gone by since day 0. It stands still on a shut weekday.
pub fn Opening.seconds_turned(self, at: Stamp) -> Int {
  claim result == open_time.seconds(self, at)

  today = if @has_weekday_of(at.day) {
    at.second.clamp(@span.opens, @span.closes) - @span.opens
  } else {
    0
  }

  @days_between(0, at.day) * @span.length() + today
}

// Each case holds the part of the option that's wrong.
pub type Problem =
  | bad_days(part: Text)
  | bad_hours(part: Text)
  | named_twice(part: Text, weekday: Weekday)
  | bad_dates(part: Text)
  | backward(part: Text)

pub fn Problem.message(self) -> Text {
  match self {
    :bad_days(part) => "--open: \"{part}\" isn't like Sat, Tue-Fri or Tue-Fri 07:00-17:00"
    :bad_hours(part) => "--open: \"{part}\" has to close later than it opens, and by 24:00"
    :named_twice(part, weekday) => "--open: \"{part}\" names {weekday_names[weekday]} a second time"
    :bad_dates(part) => "--shut: \"{part}\" isn't like 2025-12-25 or 2025-08-04..2025-08-17"
    :backward(part) => "--shut: \"{part}\" ends before it begins"
  }
}

// Reads the values of --open and --shut.
pub fn Opening.parse(open: Str?, shut: Str? = none) -> Opening {
  if open is none and shut is none { return Opening.unstated() }
  week = read_week(open else "Mon-Sun")
  holidays = if shut is some(dates) { read_holidays(dates) } else { List<Holiday>() }
  exception = if holidays.is_empty() { "" } else { ", except holidays" }
  Opening { week, span: span_of(week), holidays, notice: "Open {week_text(week)}{exception}" }
}

fn span_of(week: [Hours?]) -> Hours {
  Hours {
    opens: week.filter_map(hours => hours?.opens).min() else panic("a day is open"),
    closes: week.filter_map(hours => hours?.closes).max() else panic("a day is open"),
  }
}

fn read_week(text: Str) -> [Hours?; 7] {
  var week: [Hours?; 7] = [none; 7]
  for part in text.split(',').map(each => each.trim()) {
    (days, hours) = match part.words().list() {
      [names] => (names, all_day)
      [names, clocks] => (names, read_hours(clocks, part))
      else => fail Problem.bad_days(part)
    }

    for weekday in (read_weekdays(days) else fail Problem.bad_days(part)) {
      if week[weekday] is not none { fail Problem.named_twice(part, weekday) }
      week[weekday] = hours
    }
  }

  week
}

// A range that ends where it began goes all the way round, and so has that day twice.
fn read_weekdays(text: Str) -> List<Weekday>? {
  (from, to) = text.cut('-')
  first = try read_weekday(from)
  last = try read_weekday(to else return [first])
  List.filled_by((last - first - 1).floor_mod(7) + 2, i => Weekday((first + i) % 7))
}

fn read_weekday(text: Str) -> Weekday? {
  try weekday_names.find_where(name => name[..3].equals_no_case_ascii(text))
}

fn read_hours(text: Str, part: Str) -> Hours {
  [some(opens), some(closes)] = text.split('-').map(read_clock) else fail Problem.bad_days(part)
  if not (opens < closes <= seconds_per_day) { fail Problem.bad_hours(part) }
  Hours { opens, closes }
}

fn read_clock(text: Str) -> Int? {
  (hours, some(minutes)) = text.cut(':') else return none
  if hours.size > 2 or minutes.size != 2 { return none }
  (hour, minute) = (Int(try hours.to_u64()), Int(try minutes.to_u64()))
  if minute < 60 { 3600 * hour + 60 * minute } else { none }
}

fn read_holidays(text: Str) -> List<Holiday> {
  var merged = List<Holiday>()
  for next in text.split(',').map(part => read_holiday(part.trim())).sorted_by(each => each.first) {
    if merged.last()?.last is some(end) and next.first <= end {
      merged[merged.size - 1].last = max(end, next.last)
    } else {
      merged.push(next)
    }
  }

  merged
}

fn read_holiday(part: Str) -> Holiday {
  (from, to) = part.cut_text("..")
  first = time.Date.parse(from) else fail Problem.bad_dates(part)
  last = time.Date.parse(to else from) else fail Problem.bad_dates(part)
  if last < first { fail Problem.backward(part) }
  Holiday { first: first.day_number(), last: last.day_number() }
}

// As in "Tue-Fri 07:00-17:00, Sat all day".
fn week_text(week: [Hours?]) -> Text {
  has_hours = week.any(hours => hours is not none and hours != all_day)
  var parts = List<Text>(), end = 0
  for alike in week.chunks_by(hours => hours) {
    end += alike.size
    hours = alike[0] else continue
    (first, last) = (weekday_names[end - alike.size][..3], weekday_names[end - 1][..3])
    var part: Text = if first == last { first } else { "{first}-{last}" }
    if hours != all_day {
      part.add(" {stamps.clock_text(hours.opens)}-{stamps.clock_text(hours.closes)}")
    } else if has_hours {
      part.add(" all day")
    }

    parts.push(part)
  }

  parts.join(", ")
}
