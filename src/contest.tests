import random
import time
import ./fixtures { daily, date, days_after, rows_at, spaced }
import ./openings { Opening }
import ./sample

fn results(ledger: Ledger) -> Text {
  outcome = hold(TimedLedger.of(ledger))
  others = outcome.runners_up.map(runner_up => match runner_up {
    :walked(walked, words) => "{walked.cycle.name}: {words}"
    :untried(cycle, reason) => "{cycle.name}: {reason}"
  })

  "{outcome.winner.cycle.name} wins; {others.join("; ")}"
}

fn winner(ledger: Ledger) -> Cycle { hold(TimedLedger.of(ledger)).winner.cycle }

expect results(ledger.parse(sample.year()))
  == "week wins; year: drifts 48% as far; day: drifts 15% as far"

expect winner(daily("2026-01-01", 730, day => if day.month == 12 { 20 } else { 10 })) == :year
expect winner(daily("2026-01-01", 730, day => if day.weekday() == 6 { 12 } else { 10 })) == :week

expect results(rows_at("2026-01-01T08:00 2026-01-01T09:00 2026-01-02T08:00"))
  == "day wins; week: less than one whole turn; year: less than one whole turn"

test "part of a year doesn't win by being an open arc" {
  expect results(daily("2026-01-01", 180, _ => 10))
    == "week wins; year: less than one whole turn; day: no times of day"
}

test "a tie goes to the shorter cycle" {
  expect results(daily("2026-01-01", 365, _ => 10))
    == "week wins; year: comes back to its start; day: no times of day"
}

test "a cycle that the rows can't show isn't tried" {
  expect results(rows_at("2026-01 2026-02 2026-03"))
    == "year wins; day: no times of day; week: no daily rows"
  expect results(rows_at("2026-01-01T23:58 2026-01-08T23:59"))
    == "year wins; day: one time of day; week: just one weekday"
  expect results(rows_at("2026-01-01")) == "year wins; day: no times of day; week: just one weekday"
}

test "even trade with some noise is drawn as a rosette, and not as one big ring" {
  var rng = random.new(each(0..10))
  expect results(daily("2026-01-01", 365, _ => rng.between(90, 110)))
    == "week wins; year: drifts no more than chance; day: no times of day"
}

// Even shifts that are numbered from midnight on Monday 5 January.
fn even_shifts(hours: Int, from: Int, to: Int) -> Ledger {
  start = date("2026-01-05").start_of_day()
  rows_at(List.filled_by(to - from, i => time.format(start + 1h * hours * (from + i))).join(" "))
}

expect results(even_shifts(1, 12, 12 + 24 * 730))
  == "day wins; week: comes back to its start; year: comes back to its start"

test "even trade never drifts, wherever in a day or a week its file begins and ends" {
  (from, count) = (each(0..21), each(21..66))
  expect results(even_shifts(8, from, from + count))
    == "day wins; week: comes back to its start; year: less than one whole turn"
}

test "a turn that lacks its last shift isn't whole" {
  from = each(0..21)
  expect results(even_shifts(8, from, from + 20))
    == "day wins; week: less than one whole turn; year: less than one whole turn"
}

test "rows that are over a week apart can't show a week" {
  days = each(10, 45, 73)
  dates = List.filled_by(80, i => "{days_after(date("2026-01-05"), days * i)}")
  expect results(rows_at(dates.join(" "))) == "year wins; day: no times of day; week: no daily rows"
}

// Seven years of a shop that's open at 09:00 and 14:00. In each cycle, one place takes `boost`
// times as much as the rest. In the cycles that are `moving`, that's the next place from the fourth
// year.
fn shop(boost: fn(Cycle) -> Int, moving: [Cycle]) -> Ledger {
  var text = ""
  for day in date("2001-01-01").through(date("2007-12-31")) {
    for shift, clock in ["09:00", "14:00"] {
      var amount = 1
      for (cycle, place) in [
        (Cycle.day, shift),
        (Cycle.week, day.weekday() - 1),
        (Cycle.year, day.month - 1),
      ] {
        busy = if day.year >= 2004 and moving.has(cycle) { 1 } else { 0 }
        if place == busy { amount *= boost(cycle) }
      }

      text.add("{day} {clock},{amount}\n")
    }
  }

  ledger.parse(text)
}

test "a habit that changed in any cycle is on the floor, whichever cycle is the most lopsided" {
  set_time_limit(120s)
  most_lopsided = each(Cycle.all)
  moving = Cycle.all.filter(_ => each(false, true))
  ledger = shop(cycle => if cycle == most_lopsided { 40 } else { 3 }, moving)
  outcome = hold(TimedLedger.of(ledger))
  changes = outcome.bends.filter(bend => bend.change is not :tightest)
  expect changes.size == min(moving.size, 1)
  expect moving.is_empty() or moving.has(outcome.winner.cycle)

  // Nor is a cycle in which it changed ever said to have no change.
  for runner_up in outcome.runners_up {
    :walked(walked, words) = runner_up else panic("each cycle is tried")
    expect words != "no change of habit" or not moving.has(walked.cycle)
  }
}

test "drift decides between cycles that both have a change, or that both have none" {
  (moving, expected): (List<Cycle>, Str) = each(
    ([], "day wins; week: drifts"),
    ([:day, :week], "day wins; week: drifts"),
    ([:week, :year], "week wins; year: drifts"),
    ([:year], "year wins; day: no change of habit; week: no change of habit"),
  )

  ledger = shop(
    cycle => match cycle {
      :day => 40
      :week => 9
      :year => 3
    },
    moving,
  )
  expect results(ledger).first_bytes(expected.size) == expected
}

test "a tightest turn isn't a change of habit" {
  ledger = daily("2026-01-01", 365, day => {
    (if day.month == 8 { 3 } else { 10 }) * if day.weekday() == 6 { 5 } else { 1 }
  })

  expect Outcome.uncontested(TimedLedger.of(ledger), :year).bends.map(bend => bend.change)
    == [:tightest]
  expect winner(ledger) == :week
}

test "a few early or late rows don't make a long beat show a week" {
  var rng = random.new(each(0..10))
  dates = fixtures.roughly_every(each(7, 10, 14, 30, 91), edit rng)
  outcome = hold(TimedLedger.of(rows_at(dates.map(day => "{day}").join(" "))))
  expect outcome.winner.cycle == :year and outcome.bends.is_empty()
  expect outcome.runners_up.all(runner_up => runner_up is :untried(_, _))
}

test "a rough beat's week is tried unless its rows are over eight days apart, or share a weekday" {
  (spaces, expected): (List<Int>, Str) = each(
    ([8, 8, 9], "week wins; year: less than one whole turn; day: no times of day"),
    ([8, 9, 9], "year wins; day: no times of day; week: no daily rows"),
    ([8, 6, 7, 7, 7, 7, 7, 7], "week wins; year: less than one whole turn; day: no times of day"),
    ([8, 6, 7, 7, 7, 7, 7, 7, 7], "year wins; day: no times of day; week: mostly one weekday"),
  )

  expect results(spaced(spaces)) == expected
}

// Rows each hour, numbered from Monday 6 January, in a shop that takes 120 on each open day.
fn even_days(open: Str, from: Int, count: Int) -> Ledger {
  opening = Opening.parse(open)
  var lines = List<Text>()
  for day in date("2025-01-06").through(date("2025-03-01")) {
    hours = opening.hours_on(day.day_number()) else continue
    for hour in hours.opens / 3600..hours.closes / 3600 {
      lines.push("{day} {hour}:00,{120 * 3600 / hours.length()}")
    }
  }

  ledger.parse(lines[from..from + count].join("\n"), opening: opening)
}

test "even trade never drifts across shut time, wherever its file begins and ends" {
  expect results(even_days("Tue-Wed 09:00-13:00, Sat 09:00-13:00", each(0..12), each(12..40)))
    == "day wins; week: comes back to its start; year: less than one whole turn"
}

test "a week is whole when it has all of its due rows, though its days are of different lengths" {
  (open, from) = ("Mon 08:00-14:00, Tue 10:00-14:00, Sat 08:00-11:00", each(0..13))
  expect results(even_days(open, from, 13)).contains("week: comes back to its start")
  expect results(even_days(open, from, 12)).contains("week: less than one whole turn")
}

test "a shut day doesn't make the week lopsided, so a busy December wins" {
  rows = daily("2025-01-01", 730, day => {
    if day.weekday() == 1 { 0 } else if day.month == 12 { 150 } else { 100 }
  })

  expect winner(rows) == :week
  expect winner(fixtures.with_opening(rows, "Tue-Sun")) == :year
}
