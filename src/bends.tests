import random
import ./cycles { Cycle }
import ./fixtures { daily }
import ./sample

// Each bend's date, and the weekday that it names.
fn listed(ledger: Ledger, cycle: Cycle = :week) -> List<Text> {
  find(TimedLedger.of(ledger), Walk.of(ledger, cycle)).map(bend => {
    change = match bend.change {
      :sets_off(place) => "sets off {place + 1}"
      :veers(place) => "veers {place + 1}"
      :leaves(place) => "leaves {place + 1}"
      :evens_out => "evens out"
      :tightest => "tightest"
    }

    "{ledger.rows[bend.row].at.date()} {change}"
  })
}

// Fifty-two weeks from a Monday. `busy` gives each month's busy weekday, or 0.
fn year_of(busy: [Int], seed: Int, noise: Int) -> Ledger {
  var rng = random.new(seed)
  daily("2024-01-01", 364, day => {
    (if day.weekday() == busy[day.month - 1] { 2000 } else { 1000 }) + rng.between(-noise, noise)
  })
}

// They change on 2 March, 22 June and 21 September, and the sample's turns start on Thursdays.
test "the sample's three habits are found" {
  expect listed(ledger.parse(sample.year()))
    == ["2026-03-05 sets off 6", "2026-06-25 veers 7", "2026-09-24 veers 2"]
}

test "a switch from Saturdays to Sundays is one bend, in its week" {
  ledger = year_of([6, 6, 6, 6, 6, 6, 7, 7, 7, 7, 7, 7], seed: each(0..40), noise: 100)
  expect listed(ledger) == ["2024-07-01 veers 7"]
}

test "a habit that comes and goes is two bends" {
  ledger = year_of([0, 0, 0, 4, 4, 4, 0, 0, 0, 0, 0, 0], seed: 0, noise: 0)
  expect listed(ledger) == ["2024-04-01 sets off 4", "2024-07-01 evens out"]
}

test "steady trade has no bends, however noisy" {
  ledger = year_of(List.filled(12, each(0, 6)), seed: each(0..40), noise: each(0, 100, 900))
  expect listed(ledger).is_empty()
}

test "a holiday, a gap and steady growth aren't bends" {
  ledger = daily("2024-01-01", 364, day => {
    if day.month == 5 and 8 <= day.day <= 24 { return none }
    if day.month == 9 and day.day == 3 { return 50_000 }
    (1000 + 3 * day.day_of_year()) * if day.weekday() == 6 { 2 } else { 1 }
  })

  expect listed(ledger).is_empty()
}

test "only the four sharpest are kept" {
  ledger = year_of([1, 1, 2, 2, 5, 5, 1, 1, 4, 4, 7, 7], seed: 0, noise: 0)
  expect listed(ledger).map(bend => bend.last_bytes(1)).join(" ") == "5 1 4 7"
}

test "a single year turns most sharply in its quiet month" {
  expect listed(daily("2026-01-01", 365, day => if day.month == 8 { 3 } else { 10 }), :year)
    == ["2026-08-16 tightest"]
  expect listed(daily("2026-01-01", 365, _ => 10), :year).is_empty()
}

test "six seasons show a change, though the last year isn't over" {
  seasons = fixtures.by_place(:year, 6, (year, month) => {
    if not (3 <= month <= 8) { return none }
    if month == if year < 3 { 5 } else { 7 } { 300 } else { 100 }
  })

  expect listed(seasons, :year) == ["2003-04-01 veers 8"]
}

// A move to the next weekday bends the drift by 51 degrees, and to the one after by 103.
test "setting off is sharper than a move of one day, and less sharp than a move of two" {
  (busy, kept): (List<Int>, Str) = each(
    ([0, 0, 1, 1, 2, 2, 4, 4, 6, 6, 1, 1], "1 4 6 1"),
    ([0, 0, 1, 1, 3, 3, 5, 5, 7, 7, 2, 2], "3 5 7 2"),
  )

  ledger = year_of(busy, seed: 0, noise: 0)
  expect listed(ledger).map(bend => bend.last_bytes(1)).join(" ") == kept
}

test "a quiet month has to be under 80% of the usual one" {
  (august, bends) = each((79, 1), (81, 0))
  ledger = daily("2026-01-01", 365, day => if day.month == 8 { august } else { 100 })
  expect listed(ledger, :year).size == bends
}

test "a month that lost its Saturdays' rows isn't a quiet one" {
  ledger = daily("2026-01-01", 365, day => {
    if day.weekday() != 6 { 10 } else if day.month == 6 { none } else { 40 }
  })

  expect listed(ledger, :year).is_empty()
}
