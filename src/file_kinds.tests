import ./cycles { Cycle }
import ./fixtures { date, days_after }

// Twenty days, each with a row at the times that `clocks` gives it. `extra` is a line to add.
fn days_at(clocks: fn(Int) -> Text, extra: Str = "") -> Ledger {
  var text = ""
  for i in 0..20 {
    for clock in clocks(i).words() { text.add("{days_after(date("2025-01-06"), i)} {clock},10\n") }
  }

  ledger.parse(text + extra)
}

// Which of the questions about a whole file are answered yes.
fn kinds(ledger: Ledger) -> Text {
  timed = TimedLedger.of(ledger)
  hours = Set.of(ledger.rows.map(row => Cycle.day.place_of(row.at))).keys().sorted()
  answers = [
    ("totals", has_daily_totals(ledger)),
    ("reading", is_daily_reading(ledger)),
    ("days", only_finds_days(timed)),
    ("chance", are_hours_by_chance(timed)),
    ("sales", are_single_sales(timed, hours)),
  ]

  answers.filter(((_, is_so)) => is_so).map(((name, _)) => name).join(" ")
}

test "rows on a timetable are none of these kinds" {
  expect kinds(days_at(_ => "09:00 14:00")) == ""
}

test "daily totals are only a daily reading if they're written in three hours at most" {
  expect kinds(days_at(day => "{15 + day % 3}:00")) == "totals reading chance"
  expect kinds(days_at(day => "{15 + day % 4}:00")) == "totals chance"
}

test "a second time on one date ends a daily reading, and the key's promise, but not daily totals" {
  expect kinds(days_at(day => if day == 0 { "09:00 17:00" } else { "17:00" }))
    == "totals days chance"
}

test "second rows at the same time leave a daily reading, but over one in ten days are sales" {
  expect kinds(days_at(day => if day < 2 { "17:00 17:00" } else { "17:00" }))
    == "totals reading days chance"
  expect kinds(days_at(day => if day < 3 { "17:00 17:00" } else { "17:00" }))
    == "reading days chance sales"
}

test "with a blank, a log's hours are still by chance, but an empty one isn't known to be 0" {
  (extra, expected) = each(("", "days chance sales"), ("2025-01-07 12:00,", "days chance"))
  expect kinds(days_at(day => "09:{10 + day} 14:{30 + day}", extra)) == expected
}

test "counts are uneven unless nine in ten of the times have the same" {
  (doubled, is_uneven) = each((2, false), (3, true))
  ledger = days_at(day => if day < doubled { "09:00 09:00" } else { "09:00" })
  expect are_counts_uneven(ledger.stamps()) == is_uneven
}
