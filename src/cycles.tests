import math { tau }
import ./fixtures { Weekdays, daily, date, days_after, is_among, named, rows_at, with_opening }

const home = Spot { x: 0, y: 0 }

// Any day in four years, of which one is a leap year.
type Start = Int where 0 <= it < 1461

fn first_date(start: Start) -> time.Date { days_after(date("2023-01-01"), start) }

fn expect_home_after_each_turn(ledger: Ledger, cycle: Cycle, turns: Int) {
  walked = Walk.of(ledger, cycle)
  expect walked.whole_turns().size == turns
  expect walked.trail.last() == home
  for turn in walked.turns { expect walked.trail[turn.end] == home }
}

test "even weeks come home, from any weekday" (start: Start, amount: i32) {
  expect_home_after_each_turn(daily("{first_date(start)}", 21, _ => Int(amount)), :week, 3)
}

test "even years come home, from any day and through a leap year" (start: Start) {
  expect_home_after_each_turn(daily("{first_date(start)}", 1461, _ => 417), :year, 4)
}

test "a year from a leap day comes home" {
  expect_home_after_each_turn(daily("2024-02-29", 366, _ => 417), :year, 1)
}

test "an even year of weeks comes home" (start: Start) {
  weeks = List.filled_by(52, i => "{days_after(first_date(start), 7 * i)}")
  expect_home_after_each_turn(rows_at(weeks.join(" ")), :year, 1)
}

test "even years of months or quarters come home" (start: Start) {
  step = each(1, 3, 6)
  months = List.filled_by(
    24 / step,
    i => "{first_date(start).plus_months(step * i) else panic("in range")}",
  )
  expect_home_after_each_turn(rows_at(months.join(" ")), :year, 2)
}

test "even days come home, whatever the rows' spacing" (first_minute: u8) {
  minutes = each(15, 60, 90, 480, 720)
  first = date("2026-03-01").start_of_day() + 1m * Int(first_minute)
  stamps = List.filled_by(2 * 1440 / minutes, i => time.format(first + 1m * minutes * i))
  expect_home_after_each_turn(rows_at(stamps.join(" ")), :day, 2)
}

test "a week is even if its days' totals are" {
  lines =
    List.filled_by(7, i => "2026-03-0{i + 1} 09:00,0.{i}\n2026-03-0{i + 1} 1{i}:30,0.{9 - i}\n")
  expect_home_after_each_turn(ledger.parse(lines.join("")), :week, 1)
}

// The share of a turn by which a row's shove misses `expected`, clockwise from straight up.
fn miss(walked: Walk, row: Int, expected: F64) -> F64 {
  step = walked.shoves[row].step()
  heading = F64(step.x).atan2(-F64(step.y)) / tau
  ((heading - expected + 0.5).floor_mod(1.0) - 0.5).abs()
}

type Nearby { day: Start, second: stamps.Second }

test "every row shoves toward its place on the clock and the calendar" (written: List<Nearby>) {
  if written.is_empty() { return }
  times = written.map(at => time.format(first_date(at.day).start_of_day() + 1s * at.second))
  ledger = rows_at(times.join(" "))
  (by_day, by_week, by_year) =
    (Walk.of(ledger, :day), Walk.of(ledger, :week), Walk.of(ledger, :year))

  // A year's places are evenly spaced, so a row can be up to a beat off its date.
  beat = Beat.of(ledger)
  beat_days = beat.step * if beat.tick is :month { 31 } else { 1 }
  for i, row in ledger.rows {
    expect miss(by_day, i, F64(row.at.second) / 86_400.0) < 1e-6
    expect miss(by_week, i, F64(row.at.day + 3) / 7.0) < 1e-6  // Day 0 was a Thursday.
    expect miss(by_year, i, F64(row.at.date().day_of_year() - 1) / 365.25)
      < F64(beat_days + 1) / 365.0
  }
}

test "the ends of the calendar can be walked" {
  expect Walk.of(rows_at("0000-01-01 9999-12-31"), each(Cycle.all)).trail.size == 3
}

expect Walk.of(daily("2026-01-01", 13, _ => 1), :week).whole_turns() == [Turn { start: 0, end: 7 }]

test "an even day comes home, though another day has a late row" {
  (shifts, minutes_late) = (each(2, 3, 5, 24), each(1, 2, 7, 30))
  first = date("2026-03-01").start_of_day() + 1m * each(0, 25, 400)
  stamps = List.filled_by(3 * shifts, i => {
    time.format(first + 24h * i / shifts + 1m * if i == shifts + 1 { minutes_late } else { 0 })
  })

  walked = Walk.of(rows_at(stamps.join(" ")), :day)
  expect walked.trail[shifts] == home and walked.trail[3 * shifts] == walked.trail[2 * shifts]
  expect walked.whole_turns().size == 3
}

test "even years from noon to noon come home, through a leap year" (start: Start) {
  noon = first_date(start).start_of_day() + 12h
  stamps = List.filled_by(2 * 1461, i => time.format(noon + 12h * i))
  walked = Walk.of(rows_at(stamps.join(" ")), :year)
  for turn in walked.turns[..4] { expect walked.trail[turn.end + 1] == home }
}

// The same amount on each open day, among this many days from `first`.
fn even_shop(open: Weekdays, first: time.Date, days: Size) -> Ledger {
  with_opening(
    daily("{first}", days, day => if is_among(open, day) { 417 } else { 0 }),
    named(open),
  )
}

test "even weeks come home, whichever days are open" (start: Start, open: Weekdays) {
  ledger = even_shop(open, first_date(start), 21)
  if ledger.opening.days_a_week() > 1 { expect_home_after_each_turn(ledger, :week, 3) }
}

test "open weekdays share the week, a shut one is halfway between, and a holiday keeps its place" {
  (open, degrees): (Str, List<Int>) = each(
    ("Tue-Sun", [330, 0, 60, 120, 180, 240, 300]),
    ("Sat-Mon, Thu", [0, 45, 45, 90, 135, 180, 270]),
    ("Wed, Fri", [270, 270, 0, 90, 180, 270, 270]),
  )

  walked = Walk.of(with_opening(daily("2025-01-06", 7, _ => 5), open, "2025-01-08"), :week)
  for i, angle in degrees { expect miss(walked, i, F64(angle) / 360.0) < 1e-6 }
  expect walked.whole_turns().size == 1
}

test "even years come home, whichever days are open" (start: Start, open: Weekdays) {
  first = even_shop(open, first_date(start), 7).first().date()
  new_year = date("{first.year}-01-01")
  is_first_of_year = new_year.through(first).count(day => is_among(open, day)) == 1
  ledger = even_shop(open, if is_first_of_year { new_year } else { first }, 1461)
  expect_home_after_each_turn(ledger, :year, 4)
}

test "a year is divided among its open days, from the first, and holidays keep their places" {
  rows = rows_at("2022-01-01 2022-01-03 2022-01-08 2022-01-09 2022-01-10 2022-07-04 2022-12-31")
  walked = Walk.of(with_opening(rows, "Mon-Fri", "2022-01-04..2022-01-10"), :year)
  for i, place in [-0.5, 0.0, 4.5, 4.5, 5.0, 130.0, 259.5] {
    expect miss(walked, i, place / 260.0) < 1e-6
  }
}

test "with opening days, weekly rows don't divide the year among themselves" {
  walked = Walk.of(with_opening(rows_at("2025-01-01 2025-01-08"), "Mon-Fri"), :year)
  expect miss(walked, 1, 5.0 / 261.0) < 1e-6
}

// Rows every 100 minutes from 07:00 until 17:00, numbered from Thursday 2 January, on weekdays.
fn office_shifts(from: Int, to: Int) -> Text {
  days = date("2025-01-02").through(date("2025-01-31")).filter(day => day.weekday() <= 5)
  List
    .filled_by(to - from, i => from + i)
    .map(i => time.format(days[i / 6].start_of_day() + 7h + 100m * (i % 6)))
    .join(" ")
}

fn in_office(stamps: Str) -> Ledger { with_opening(rows_at(stamps), "Mon-Fri 07:00-17:00") }

test "even days come home, from any time of day and across the weekend" {
  from = each(0..12)
  expect_home_after_each_turn(in_office(office_shifts(from, from + 24)), :day, 4)
}

test "even days come home, with a row out of hours between them" {
  stray = each("03T17:00", "03T21:37", "04T12:01", "06T06:59")
  trail = Walk.of(in_office("{office_shifts(0, 18)} 2025-01-{stray}"), :day).trail
  expect trail[12] == home and trail[19] == trail[13]
}

test "the day runs from the earliest opening to the latest closing" (written: List<Nearby>) {
  if written.is_empty() { return }
  times = written.map(at => time.format(first_date(at.day).start_of_day() + 1s * at.second))
  ledger = with_opening(
    rows_at("2023-01-01T12:00 {times.join(" ")}"),
    "Tue 06:30-12:00, Thu-Sat 09:00-20:00",
  )
  walked = Walk.of(ledger, :day)
  for i, row in ledger.rows {
    hours = F64(row.at.second) / 3600.0
    expect miss(walked, i, if 6.5 <= hours < 20.0 { (hours - 6.5) / 13.5 } else { 0.0 }) < 1e-6
  }
}

test "even calendar years come home, though the first begins with shut days" (open: Weekdays) {
  expect_home_after_each_turn(even_shop(open, date("{each(2021..2028)}-01-01"), 1461), :year, 4)
}
