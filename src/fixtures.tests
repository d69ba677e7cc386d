// Ledgers for the other tests.
import time
import ./ledger { Ledger }

pub fn date(text: Str) -> time.Date { time.Date.parse(text) else panic("that's a date") }

pub fn days_after(first: time.Date, days: Int) -> time.Date {
  first.plus_days(days) else panic("tests stay within the calendar")
}

// A row for each of `days` days from `first`, except where `amount` gives none.
pub fn daily(first: Str, days: Size, amount: fn(time.Date) -> Int?) -> Ledger {
  var text = ""
  for i in 0..days {
    day = days_after(date(first), i)
    if amount(day) is some(sold) { text.add("{day},{sold}\n") }
  }

  ledger.parse(text)
}

// A row of 10 at each of these times, which are separated by spaces.
pub fn rows_at(stamps: Str) -> Ledger {
  ledger.parse(stamps.words().map(at => "{at},10").join("\n"))
}
