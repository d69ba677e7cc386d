// Which changes of habit are found in a year of weeks, and which four are kept.
import random
import ../fixtures { daily }
import ../ledger { Ledger }
import ../sample
import ./reading { captions_by_date, flags }

// Fifty-two weeks from a Monday. `busy` gives each month's busy weekday, or 0.
fn year_of(busy: [Int], seed: Int, noise: Int) -> Ledger {
  var rng = random.new(seed)
  daily("2024-01-01", 364, day => {
    (if day.weekday() == busy[day.month - 1] { 2000 } else { 1000 }) + rng.between(-noise, noise)
  })
}

// They change on 2 March, 22 June and 21 September, and the sample's turns start on Thursdays.
test "the sample's three habits are found" {
  expect captions_by_date(ledger.parse(sample.year()), :week) == [
    "2026-03-05 sets off for Saturday",
    "2026-06-25 veers to Sunday",
    "2026-09-24 veers to Tuesday",
  ]
}

test "a switch from Saturdays to Sundays is one bend, in its week" {
  ledger = year_of([6, 6, 6, 6, 6, 6, 7, 7, 7, 7, 7, 7], seed: each(0..40), noise: 100)
  expect captions_by_date(ledger, :week) == ["2024-07-01 veers to Sunday"]
}

test "a habit that comes and goes is two bends" {
  ledger = year_of([0, 0, 0, 4, 4, 4, 0, 0, 0, 0, 0, 0], seed: 0, noise: 0)
  expect captions_by_date(ledger, :week)
    == ["2024-04-01 sets off for Thursday", "2024-07-01 evens out"]
}

test "steady trade has no bends, however noisy" {
  ledger = year_of(List.filled(12, each(0, 6)), seed: each(0..40), noise: each(0, 100, 900))
  expect captions_by_date(ledger, :week).is_empty()
}

test "a holiday, a gap and steady growth aren't bends" {
  ledger = daily("2024-01-01", 364, day => {
    if day.month == 5 and 8 <= day.day <= 24 { return none }
    if day.month == 9 and day.day == 3 { return 50_000 }
    (1000 + 3 * day.day_of_year()) * if day.weekday() == 6 { 2 } else { 1 }
  })

  expect captions_by_date(ledger, :week).is_empty()
}

// The last word of each caption.
fn weekdays_named(ledger: Ledger) -> Text {
  flags(ledger, :week).filter_map(flag => flag.caption.words().last()).join(" ")
}

test "only the four sharpest are kept" {
  ledger = year_of([1, 1, 2, 2, 5, 5, 1, 1, 4, 4, 7, 7], seed: 0, noise: 0)
  expect weekdays_named(ledger) == "Friday Monday Thursday Sunday"
}

// A move to the next weekday bends the drift by 51 degrees, and to the one after by 103.
test "setting off is sharper than a move of one day, and less sharp than a move of two" {
  (busy, kept): (List<Int>, Str) = each(
    ([0, 0, 1, 1, 2, 2, 4, 4, 6, 6, 1, 1], "Monday Thursday Saturday Monday"),
    ([0, 0, 1, 1, 3, 3, 5, 5, 7, 7, 2, 2], "Wednesday Friday Sunday Tuesday"),
  )

  ledger = year_of(busy, seed: 0, noise: 0)
  expect weekdays_named(ledger) == kept
}
