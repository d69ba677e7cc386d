// Dates and times as the shop's own clock showed them. Time zones play no part.
import time
import zone

pub const seconds_per_day = 86_400

pub const weekday_names: [Str; 7] = [
  "Monday", "Tuesday", "Wednesday", "Thursday", "Friday", "Saturday", "Sunday",
]

// `day` counts from January 1, 1970, and `second` from midnight.
pub data Stamp { day: time.DayNumber, second: Second }

pub type Second = Int where 0 <= it < seconds_per_day

pub Stamp is Ordered

// Reads a date with the year first, and perhaps a time after it. A month stands for its first day.
pub fn Stamp.parse(cell: Str) -> Stamp? {
  var text = cell.trim().replace("/", "-")

  // Spreadsheets write six in the morning as 6:00.
  if text.get(10) == ' ' and text.get(12) == ':' { text.insert(11, "0") }

  // ISO 8601 also has dates without dashes, which would be mistaken for amounts and the reverse.
  if text.get(4) != '-' { return none }
  if time.YearMonth.parse(text) is some(month) {
    return Stamp { day: month.first_day().day_number(), second: 0 }
  }

  // It has days of the year too, but here 2025-001 is an invoice's number.
  if text.bytes[5..].first_items(3).all(byte => byte.is_digit()) { return none }

  local = (try zone.parse_iso8601(text)).local_time()
  Stamp { day: local.date.day_number(), second: local.time.ms_since_midnight() / 1000 }
}

pub fn Stamp.date(self) -> time.Date { time.Date.from_day_number(@day) }

pub fn Stamp.seconds_until(self, later: Stamp) -> Int {
  (later.day - @day) * seconds_per_day + later.second - @second
}

// Half a minute rounds up, unless that would leave the calendar.
pub fn Stamp.nearest_minute(self) -> Stamp {
  second = (@second + 30) / 60 * 60
  if second < seconds_per_day { return Stamp { day: @day, second } }
  Stamp { day: time.DayNumber.of(@day + 1) else return self, second: 0 }
}

// Counts months from January of the year 0.
pub fn Stamp.month_number(self) -> Int {
  date = @date()
  date.year * 12 + date.month - 1
}

pub fn month_name(date: time.Date) -> Str { time.month_names[date.month - 1][..3] }

// As in 4 Apr, or 4 Apr 2026.
pub fn Stamp.day_text(self, with_year: Bool) -> Text {
  date = @date()
  if with_year {
    "{date.day} {month_name(date)} {date.year}"
  } else {
    "{date.day} {month_name(date)}"
  }
}

// As in Apr 2026.
pub fn Stamp.month_text(self) -> Text { "{month_name(@date())} {@date().year}" }

pub fn clock_text(second: Int) -> Text {
  "{(second / 3600).zero_pad(2)}:{(second / 60 % 60).zero_pad(2)}"
}

expect Stamp { day: 31, second: 0 }.day_text(with_year: true) == "1 Feb 1970"
expect Stamp.parse("1970-01-02") == Stamp { day: 1, second: 0 }
expect Stamp.parse(" 1970/01/02 6:30 ") == Stamp { day: 1, second: 23_400 }
expect Stamp.parse("1970-01-01T23:00:05.25-08:00") == Stamp { day: 0, second: 82_805 }
expect Stamp.parse("1970-02") == Stamp { day: 31, second: 0 }
expect Stamp.parse(each("2026-02-30", "03/04/2026", "20260304", "2026", "")) is none
expect Stamp.parse("1970-01-01 23:59:60") == Stamp { day: 1, second: 0 }
expect Stamp.parse("9999-12-31T24:00") == Stamp { day: 2_932_896, second: 86_399 }
expect Stamp { day: 0, second: each(30, 89) }.nearest_minute() == Stamp { day: 0, second: 60 }
expect Stamp { day: 0, second: 86_370 }.nearest_minute() == Stamp { day: 1, second: 0 }
expect Stamp { day: 2_932_896, second: 86_399 }.nearest_minute().day == 2_932_896

test "a year with a running number is no date, unless that's a month's two digits" {
  (separator, width, time) = (each("-", "/"), each(1..=5), each("", " 09:30", "T09:30Z"))
  for number in 0..1300 {
    digits = number.zero_pad(width)
    is_month = digits.size == 2 and 1 <= number <= 12 and time == ""
    month: Int? = if is_month { number } else { none }
    expect Stamp.parse("2025{separator}{digits}{time}")?.date().month == month
  }
}
