// Ledgers for the other tests.
import random
import time
import ./cycles { Cycle }
import ./ledger { Ledger, parse }
import ./openings { Opening }
import ./stamps { Stamp }

pub fn date(text: Str) -> time.Date { time.Date.parse(text) else panic("that's a date") }

pub fn days_after(first: time.Date, days: Int) -> time.Date {
  first.plus_days(days) else panic("tests stay within the calendar")
}

// A row for each of `days` days from `first`, except where `amount` gives none.
pub fn daily(first: Str, days: Size, amount: fn(time.Date) -> Int?) -> Ledger {
  var text = ""
  for i in 0..days {
    day = days_after(date(first), i)
    if amount(day) is some(sold) { text.add("{day},{sold}\n") }
  }

  ledger.parse(text)
}

// A row of 10 at each of these times, which are separated by spaces.
pub fn rows_at(stamps: Str) -> Ledger {
  ledger.parse(stamps.words().map(at => "{at},10").join("\n"))
}

// A row for each place of each turn, except where `amount` gives none. Both are counted from 0.
pub fn by_place(cycle: Cycle, turns: Size, amount: fn(Int, Int) -> Int?) -> Ledger {
  var text = ""
  for turn in 0..turns {
    for place in 0..cycle.place_count() {
      at = match cycle {
        :day => "{days_after(date("2025-01-06"), turn)} {place.zero_pad(2)}:00"
        :week => "{days_after(date("2025-01-06"), 7 * turn + place)}"
        :year => "{2000 + turn}-{(place + 1).zero_pad(2)}"
      }

      if amount(turn, place) is some(sold) { text.add("{at},{sold}\n") }
    }
  }

  ledger.parse(text)
}

// Sixty dates that are due every `days` days from a Monday. The second is a day late, and one in
// twenty of the rest may be early or late by a day.
pub fn roughly_every(days: Int, edit rng: random.Rng) -> List<time.Date> {
  List.filled_by(60, i => {
    lateness = if i == 1 { 1 } else if i % 20 == 10 { rng.between(-1, 1) } else { 0 }
    days_after(date("2025-01-06"), days * i + lateness)
  })
}

// Rows from a Monday, with these numbers of days between them.
pub fn spaced(spaces: [Int]) -> Ledger {
  dates = List.filled_by(spaces.size + 1, i => days_after(date("2025-01-06"), spaces[..i].sum()))
  rows_at(dates.map(day => "{day}").join(" "))
}

// The same rows, each moved by `seconds_late` of its number.
pub fn shifted(ledger: Ledger, seconds_late: fn(Int) -> Int) -> Ledger {
  var text = ""
  for i, row in ledger.rows {
    at = row.at.date().start_of_day() + 1s * (row.at.second + seconds_late(i))
    text.add("{time.format(at)},{row.amount}\n")
  }

  parse(text)
}

// The same rows, as they're read with these values of --open and --shut.
pub fn with_opening(ledger: Ledger, open: Str?, shut: Str? = none) -> Ledger {
  lines = ledger.rows.map(row => "{stamp_text(row.at)},{row.amount}e{ledger.unit.exponent}")
    + ledger.blanks.map(at => "{stamp_text(at)},")
  parse(lines.join("\n"), opening: Opening.parse(open, shut))
}

fn stamp_text(at: Stamp) -> Text { time.format(at.date().start_of_day() + 1s * at.second) }

// The weekdays whose bits are set, from Monday at the lowest.
pub type Weekdays = Int where 1 <= it < 128

pub fn is_among(weekdays: Weekdays, day: time.Date) -> Bool {
  (weekdays >> (day.weekday() - 1)) % 2 == 1
}

// They're named as --open takes them, each with these hours.
pub fn named(weekdays: Weekdays, hours: Str = "") -> Text {
  week = date("2025-01-06").through(date("2025-01-12")).filter(day => is_among(weekdays, day))
  week.map(day => "{stamps.weekday_names[day.weekday() - 1][..3]} {hours}").join(",")
}

// What a shop takes on each weekday, from Monday.
pub const busy_saturday: [Int] = [480, 510, 540, 570, 720, 1080, 600]

// How far trade is up or down: evenly by up to a tenth, or normally with this standard deviation.
pub type Scatter = within_a_tenth | normal(F64)

// The first kind gives thousandths, so that small amounts lose nothing by rounding.
pub fn varied(edit rng: random.Rng, amount: Int?, scatter: Scatter) -> Int? {
  usual = try amount
  match scatter {
    :within_a_tenth => usual * rng.between(900, 1100)
    :normal(deviation) => (F64(usual) * max(1.0 + deviation * rng.normal(), 0.0)).to_int()
  }
}
