import random
import ./fixtures {
  Weekdays, daily, date, days_after, is_among, named, rows_at, spaced, with_opening,
}
import ./ledger { Ledger }

fn found_in(ledger: Ledger) -> List<Gap> { find(Schedule.of(TimedLedger.of(ledger))) }

fn listed(ledger: Ledger) -> Text {
  timed = TimedLedger.of(ledger)
  schedule = Schedule.of(timed)
  find(schedule).map(gap => "{gap.after}: {gap.text(schedule)}").join(", ")
}

fn ranked(ledger: Ledger) -> List<Text> {
  timed = TimedLedger.of(ledger)
  schedule = Schedule.of(timed)
  longest_first(schedule, find(schedule)).map(gap => gap.text(schedule))
}

fn gaps_in(stamps: Str) -> Text { listed(rows_at(stamps)) }

expect gaps_in("2026-03-01 2026-03-02 2026-03-06 2026-03-08") == "2: 3 Mar to 5 Mar, 3: 7 Mar"
expect gaps_in("2026-03-01 2026-03-08 2026-03-22") == "2: 15 Mar"
expect gaps_in("2026-01-31 2026-02-28 2026-04-30") == "2: Mar 2026"
expect gaps_in("0000-01-01 0000-01-02 9999-12-31") == "2: 3 Jan 0 to 30 Dec 9999"

expect gaps_in("2026-03-01T08:00 2026-03-01T09:00 2026-03-01T10:00 2026-03-01T13:00")
  == "3: 1 Mar 11:00 to 12:00"

test "a blank is missing, even at either end, and a zero isn't" {
  text =
    "2026-03-01,\n2026-03-02,4\n2026-03-03,0\n2026-03-04,4\n2026-03-04,\n2026-03-05,4\n2026-03-06,"
  expect listed(ledger.parse(text)) == "0: 1 Mar, 3: 4 Mar, 4: 6 Mar"
}

test "closing for the night or for lunch leaves no gap, and nor does a late row" {
  days = List.filled_by(
    4,
    i => ["09:00", if i == 2 { "10:02" } else { "10:00" }, "14:00"]
      .map(at => "2026-03-0{i + 1}T{at}")
      .join(" "),
  )
  expect gaps_in(days.join(" ")) == ""
}

test "a log of single sales only misses whole days" {
  expect gaps_in("2026-03-01T09:12 2026-03-01T15:40 2026-03-02T11:03 2026-03-04T08:55")
    == "3: 3 Mar"
}

// README.md's limit: whether row i, of those due every `days` days, was lost in a space that passes
// for a usual one, because so many were lost that the rest keep a rough beat.
fn is_lost_in_rough_beat(is_kept: [Bool], days: Int, i: Int) -> Bool {
  kept = List.filled_by(is_kept.size, row => row).filter(row => is_kept[row])
  spaces = List.filled_by(kept.size - 1, k => days * (kept[k + 1] - kept[k]))
  is_rough = days < 6 and 4 * spaces.count(space => space >= 6) >= 3 * spaces.size
  usual = spaces.sorted()[spaces.size / 2]
  is_rough and 2 * spaces[kept.count(row => row < i) - 1] <= 3 * usual
}

test "exactly the days that were left out are in gaps" (kept: List<Bool>) {
  is_kept = [true, true] + kept + [true]
  first = date("2024-02-20")
  ledger = daily("{first}", is_kept.size, day => if is_kept[time.days_between(first, day)] {
    5
  } else {
    none
  })

  gaps = found_in(ledger)
  for i, has_row in is_kept {
    day = days_after(first, i).day_number()
    holding = gaps.filter(gap => gap.first.day <= day <= gap.last.day).map(gap => gap.after)
    is_unmarked = has_row or is_lost_in_rough_beat(is_kept, 1, i)
    expect holding == if is_unmarked { [] } else { [is_kept[..i].count(each => each)] }
  }
}

type Shift = Int where 1 <= it < 23

test "a shift that's left out of a timetable is a gap" (left_out: Shift) {
  var times = List.filled_by(24, i => "2026-03-0{i / 3 + 1}T{["06", "14", "22"][i % 3]}:00")
  at = Stamp.parse(times.remove(left_out)) else panic("that's a time")
  expect found_in(rows_at(times.join(" "))) == [Gap { after: left_out, first: at, last: at }]
}

test "the longest gap is the one in which the most rows were due" {
  is_missing =
    Set.of(["2T10", "3T22", "4T06", "5T10", "5T14", "5T18", "7T06", "7T10", "7T14", "7T18", "7T22"])
  due = List.filled_by(45, i => "{i / 5 + 1}T{(6 + 4 * (i % 5)).zero_pad(2)}")
  ledger = rows_at(due.filter(at => not is_missing.has(at)).map(at => "2026-03-0{at}:00").join(" "))
  expect ranked(ledger) == ["7 Mar", "5 Mar 10:00 to 18:00", "3 Mar to 4 Mar", "2 Mar 10:00"]
}

test "blanks at the ends of a file count toward a gap's length, and one beside a row doesn't" {
  days = ["1,", "2,", "3,4", "3,", "4,4", "6,4", "7,", "8,", "9,"]
  read = ledger.parse(days.map(day => "2026-03-0{day}").join("\n"))
  expect ranked(read) == ["7 Mar to 9 Mar", "1 Mar to 2 Mar", "5 Mar", "3 Mar"]
}

test "a row that's left out of a longer beat is a gap" (kept: List<Bool>) {
  (days, months) = each((2, 0), (7, 0), (14, 0), (0, 1), (0, 3), (0, 12))

  // The first two rows show the beat.
  is_kept = [true, true] + kept + [true]
  dates = List.filled_by(is_kept.size, i => {
    days_after(date("2024-01-01").plus_months(months * i) else panic("it's in range"), days * i)
  })

  written = List.filled_by(dates.size, i => if is_kept[i] { "{dates[i]}" } else { "" })
  gaps = found_in(rows_at(written.join(" ")))
  for i, has_row in is_kept {
    day = dates[i].day_number()
    holding = gaps.filter(gap => gap.first.day <= day <= gap.last.day).map(gap => gap.after)
    is_unmarked = has_row or is_lost_in_rough_beat(is_kept, days, i)
    expect holding == if is_unmarked { [] } else { [is_kept[..i].count(each => each)] }
  }
}

expect gaps_in("2026-01-05 2026-02-16 2026-03-30 2026-05-11") == ""
expect gaps_in("2026-01-02 2026-02-27 2026-03-27 2026-04-24") == "1: 30 Jan"

test "on a beat of any number of days, the gaps are where rows were left out" (kept: List<Bool>) {
  (first, days) = (date(each("2024-01-02", "2025-06-28")), each(2, 25, 28, 30, 35, 42, 73, 91, 182))

  // The first two rows show the beat.
  is_kept = [true, true] + kept.first_items(40) + [true]
  var written = List<Text>(), expected = List<Size>()
  for i, has_row in is_kept {
    if has_row {
      written.push("{days_after(first, days * i)}")
    } else if not is_lost_in_rough_beat(is_kept, days, i) {
      expected.push(written.size)
    }
  }

  expected.dedup()
  expect found_in(rows_at(written.join(" "))).map(gap => gap.after) == expected
}

// A till that gives the minute of each sale.
expect gaps_in(
  ["00", "00", "01", "02", "02", "02", "04", "05"].map(at => "2026-03-01T09:{at}").join(" ")
) == ""

// An hour on each of these days of March, with this many rows at each minute.
fn by_minute(days: Int, rows: fn(Int, Int) -> Int) -> Text {
  var stamps = ""
  for day in 1..=days {
    for minute in 0..60 {
      stamps.add("2026-03-{day.zero_pad(2)}T09:{minute.zero_pad(2)} ".repeat(rows(day, minute)))
    }
  }

  stamps
}

test "however busy a log of single sales is, a minute without one isn't missing" {
  var rng = random.new(each(0..5))
  (days, sales_an_hour) = (each(1, 2, 3, 20), each(10, 45, 90, 200))
  log = by_minute(days, (_, _) => {
    List.filled_by(60, _ => rng.below(3600)).count(draw => draw < sales_an_hour)
  })

  expect gaps_in(log) == ""
}

test "meters that are read each minute do miss one" {
  meters = each(1, 3)
  readings =
    by_minute(each(1, 4), (day, minute) => if (day, minute) == (1, 7) { 0 } else { meters })
  expect gaps_in(readings) == "{7 * meters}: 1 Mar 09:07"
}

// Row i is due `i * hours` hours after 1 March began.
fn every_few_hours(hours: Int, from: Int, to: Int, is_lost: fn(Int) -> Bool) -> Ledger {
  numbers = List.filled_by(to - from, i => from + i).filter(i => not is_lost(i))
  start = date("2026-03-01").start_of_day()
  rows_at(numbers.map(i => time.format(start + 1h * hours * i)).join(" "))
}

expect listed(every_few_hours(1, 12, 84, i => i == 32)) == "20: 2 Mar 08:00"
expect listed(every_few_hours(8, 0, 15, i => i == 1 or i == 4)) == "1: 1 Mar 08:00, 3: 2 Mar 08:00"

test "a lost row is a gap, whatever time of day the file begins" {
  (hours, days) = each((1, 2), (1, 3), (1, 4), (8, 3), (8, 4))
  per_day = 24 / hours
  (from, count) = (each(0..per_day), per_day * days)
  lost = each(1..count - 1)
  ledger = every_few_hours(hours, from, from + count, i => i == from + lost)
  expect found_in(ledger).map(gap => gap.after) == [lost]
}

test "a time is due if most days have it" (lacks_it: List<Bool>) {
  lacks = [false, false, false] + lacks_it.first_items(25)
  lost_days = lacks.count(each => each)
  if 2 * lost_days >= lacks.size { return }
  ledger = every_few_hours(8, 0, 3 * lacks.size, i => i % 3 == 1 and lacks[i / 3])
  expect found_in(ledger).size == lost_days
}

test "a late opening now and then doesn't make the other days miss it" {
  ledger = every_few_hours(6, 0, 4 * 14, i => i % 4 == 3 and i / 4 % 7 < 4)
  expect found_in(ledger).is_empty()
}

// Six days of even shifts from midnight, of which one is written this many minutes late.
fn with_late_row(shifts: Int, late: Int, minutes: Int) -> Ledger {
  start = date("2026-03-01").start_of_day()
  times = List.filled_by(
    6 * shifts,
    i => start + 24h * i / shifts + 1m * if i == late { minutes } else { 0 },
  )
  rows_at(times.map(at => time.format(at)).join(" "))
}

expect listed(with_late_row(24, late: 48, minutes: -1)) == ""

test "a row that's nearer its own time than another isn't missing, at any hour" {
  shifts = each(2, 3, 24)
  minutes = each(-1, 1) * each(1, 720 / shifts - 1)
  expect listed(with_late_row(shifts, late: shifts + each(0..shifts), minutes)) == ""
}

test "a row on one side of midnight doesn't stand in for a lost one on the other" {
  (lost, text) = each((47, "3: 2 Mar 23:00"), (49, "4: 3 Mar 01:00"))
  expect listed(every_few_hours(1, 0, 120, i => i == lost or (i % 24 != 1 and i % 24 != 23)))
    == text
}

expect listed(every_few_hours(1, 0, 120, i => i == 48)) == "48: 3 Mar 00:00"

test "one lost row is labeled with its hour, and a lost day with just its date" {
  hour = each(0..24)
  expect listed(every_few_hours(1, 0, 120, i => i == 48 + hour))
    == "{48 + hour}: 3 Mar {hour.zero_pad(2)}:00"
  expect listed(every_few_hours(1, 0, 120, i => i / 24 == 2)) == "48: 3 Mar"
}

test "on a long beat with some rows early or late, the gaps are where rows were left out" {
  var rng = random.new(each(0..20))
  due = fixtures.roughly_every(each(7, 10, 14, 30, 91), edit rng)
  var kept = List<time.Date>(), expected = List<Gap>()
  for i, day in due {
    if i > 2 and rng.chance(0.15) { continue }
    if kept.last() is some(before) and before != due[i - 1] {
      (first, last) = (before.day_number() + 1, day.day_number() - 1)
      expected.push(Gap {
        after: kept.size,
        first: Stamp { day: first, second: 0 },
        last: Stamp { day: last, second: 0 },
      })
    }

    kept.push(day)
  }

  expect found_in(rows_at(kept.map(day => "{day}").join(" "))) == expected
}

test "a rough beat needs three spaces in four of six days, and no exact beat that long" {
  (spaces, crosses): (List<Int>, List<Size>) = each(
    ([6, 5, 6, 6], []),
    ([6, 5, 5, 6], [1, 2, 3, 4]),
    ([6, 5, 6, 6, 6, 5, 6], [1, 2, 3, 4, 5, 6, 7]),
    ([10, 15, 15], []),
    ([12, 18, 18], [1, 2, 3]),
  )

  expect found_in(spaced(spaces)).map(gap => gap.after) == crosses
}

test "a space gets a cross if it's over one and a half times the larger of the middle two" {
  expect listed(spaced([7, 8, 10, 15])) == ""
  expect listed(spaced([7, 8, 10, 16])) == "4: 1 Feb to 15 Feb"

  // These all keep a beat of two days, but the label still names every day between.
  expect listed(spaced([8, 8, 10, 16])) == "4: 2 Feb to 16 Feb"
}

test "on a rough beat, a blank and a lost shift are still marked" {
  expect listed(ledger.parse("2026-03-02,4\n2026-03-10,4\n2026-03-16,\n2026-03-23,4"))
    == "2: 16 Mar"
  shifts = ["02T09", "02T14", "10T09", "10T14", "16T14", "23T09", "23T14"]
  expect gaps_in(shifts.map(at => "2026-03-{at}:00").join(" ")) == "4: 16 Mar 09:00"
}

test "rows that wander through the month keep no exact beat, though each has a month of its own" {
  expect listed(spaced([42, 43, 41, 84, 42])) == "4: 13 May to 3 Aug"
  expect gaps_in("2025-03-31 2025-07-01 2025-09-30 2025-12-31") == ""
  expect gaps_in("2026-01-01 2026-02-05 2026-03-10 2026-05-02") == "3: Apr 2026"
}

test "daily rows so sparse that they keep a rough beat are marked by its rule" {
  is_kept = List.filled_by(41, i => i is 0 | 1 | 8 | 16 | 23 | 40)
  expect is_lost_in_rough_beat(is_kept, 1, 20) and not is_lost_in_rough_beat(is_kept, 1, 30)
  expect listed(spaced([1, 7, 8, 7, 17])) == "5: 30 Jan to 14 Feb"
}

test "rows that are off by under half a minute have the gaps that they'd have on the dot" {
  var rng = random.new(each(0..10))
  (hours, days) = (each(1, 8, 12), each(5, 12))
  per_day = 24 / hours
  (from, lost) = (rng.below(per_day), rng.between(2 * per_day, 3 * per_day))
  count = each(0, 1, per_day)
  exact = every_few_hours(hours, from, days * per_day, i => lost <= i < lost + count)
  expect listed(fixtures.shifted(exact, _ => rng.between(-30, 29))) == listed(exact)
}

test "half a minute rounds up, so that row doesn't stand in for the minute before" {
  exact = rows_at(by_minute(4, (day, minute) => if (day, minute) == (1, 7) { 0 } else { 1 }))
  off = fixtures.shifted(exact, i => if i == 7 { -30 } else { i % 13 })
  expect listed(off) == "7: 1 Mar 09:07"
}

test "a log of single sales keeps no timetable at its nearest minutes either" {
  var rng = random.new(each(0..5))
  (days, sales_an_hour) = (each(1, 3, 20), each(10, 90, 200))
  log = rows_at(by_minute(days, (_, _) => {
    List.filled_by(60, _ => rng.below(3600)).count(draw => draw < sales_an_hour)
  }))

  expect listed(fixtures.shifted(log, _ => rng.below(60))) == ""
}

// A daily reading that moves an hour earlier.
expect gaps_in("2026-03-01T10:00 2026-03-02T10:00 2026-03-03T09:00 2026-03-04T09:00") == ""

test "a file with a row on each day, and just one, has no gap at whatever times they come" {
  (early, late) = each(("09:00:00", "10:00:00"), ("09:00:2#", "09:00:4#"))
  stamps =
    List.filled_by(each(2..=7), i => { "2026-03-1{i}T{each(early, late).replace("#", "{i}")}" })

  expect gaps_in(stamps.join(" ")) == ""
}

type Entry = amount | zero | blank | no_row

test "a day is in a gap just if it's open and has no amount, whatever beat the dates keep" (
  open: Weekdays,
  days: List<(Entry, Bool)>,
) {
  (first, apart) = (date("2025-01-06"), each(1, 7, 9))
  var text = "2025-01-05,5\n"
  var holidays: List<time.Date> = [date("2024-12-25")]
  var written = Set<time.Date>()
  for i, (entry, is_holiday) in days.first_items(30) + [(Entry.amount, false)] {
    day = days_after(first, apart * i)
    if is_holiday { holidays.push(day) }
    if entry is :amount | :zero { written.add(day) }
    match entry {
      :amount => text.add("{day},5\n")
      :zero => text.add("{day},0\n")
      :blank => text.add("{day},\n")
      :no_row => {}
    }
  }

  shut = holidays.map(day => "{day}").join(",")
  read = ledger.parse(text, opening: Opening.parse(named(open), shut))
  gaps = found_in(read)
  for day in first.through(read.last().date()) {
    is_open = is_among(open, day) and not holidays.has(day)
    is_end = gaps.any(gap => gap.first.date() == day or gap.last.date() == day)
    is_within = gaps.any(gap => gap.first.date() <= day <= gap.last.date())
    expect if is_open { is_within == not written.has(day) } else { not is_end }
  }
}

const late_thursdays = "Mon-Wed 08:00-17:00, Thu 08:00-20:00, Fri 08:00-17:00, Sat 08:00-13:00"

// Hourly rows from Monday 6 January to Saturday the 25th. `lost` and `extra` have days and times.
fn hourly_shop(lost: fn(Int, Int) -> Bool, extra: Str = "", shut: Str? = none) -> Ledger {
  var stamps = extra.words().map(at => "2025-01-{at}")
  for day in 6..=25 {
    for hour in 8..[17, 17, 17, 20, 17, 13, 0][(day - 6) % 7] {
      if not lost(day, hour) {
        stamps.push("2025-01-{day.zero_pad(2)}T{hour.zero_pad(2)}:00")
      }
    }
  }

  with_opening(rows_at(stamps.join(" ")), late_thursdays, shut)
}

test "a time is due if most of the days that are open then have it, and never in shut time" {
  expect listed(hourly_shop((_, _) => false)) == ""
  expect listed(hourly_shop((day, hour) => (day, hour) == (16, 18))) == "90: 16 Jan 18:00"
  expect listed(hourly_shop((day, hour) => day > 9 and hour == 18)) == ""
  expect listed(hourly_shop((day, _) => day == 16, shut: "2025-01-16")) == ""
}

test "lost rows with only shut time between them are one gap" {
  lost = hourly_shop((day, hour) => 1112 <= 100 * day + hour <= 1408, shut: "2025-01-13")
  expect listed(lost) == "52: 11 Jan to 14 Jan"
}

test "an open day is due, though it's shut at each of the timetable's times" {
  stamps = List
    .filled_by(9, i => i + 6)
    .filter(day => day != 11 and day != 12)
    .map(day => "2025-01-{day.zero_pad(2)}T09:00 2025-01-{day.zero_pad(2)}T14:00")
  expect listed(with_opening(rows_at(stamps.join(" ")), "Mon-Fri, Sat 10:00-12:00")) == "10: 11 Jan"
}

test "shut time doesn't make a gap longer" {
  ledger = hourly_shop(
    (day, hour) => day is 11 | 16 or (day == 21 and hour < 14) or (day == 7 and hour > 12),
    shut: "2025-01-08",
  )

  expect ranked(ledger) == ["16 Jan", "21 Jan 08:00 to 13:00", "11 Jan", "7 Jan 13:00 to 16:00"]
}

test "a row in shut time is out of hours, unless it's early or late for a time that's due" {
  (extra, count): (Str, Int) = each(
    ("08T07:30 08T16:59 09T19:59", 0),
    ("08T07:29", 1),
    ("08T17:00 11T13:00", 2),
    ("12T12:00 15T07:59 15T12:00", 3),
  )

  ledger = hourly_shop((day, _) => day == 15, extra, shut: "2025-01-15")
  expect TimedLedger.of(ledger).count_out_of_hours() == count and listed(ledger) == ""
}

test "a row that's early or late stands in for its time, even across midnight" {
  var stamps = List<Text>()
  for day in 13..=17 {
    for hour in 0..4 { stamps.push("2025-01-{day}T0{hour}:00") }
  }

  stamps[4] = "2025-01-13T23:58"
  stamps[11] = "2025-01-15T03:20"
  ledger = with_opening(rows_at(stamps.join(" ")), "Mon-Fri 00:00-03:15")
  expect TimedLedger.of(ledger).count_out_of_hours() == 0 and listed(ledger) == ""
}

test "rows that are a few seconds off are judged at their nearest minutes" {
  var rng = random.new(each(0..10))
  exact = hourly_shop((day, hour) => (day, hour) == (16, 18), "08T21:30")
  off = with_opening(fixtures.shifted(exact, _ => rng.between(-30, 29)), late_thursdays)
  expect TimedLedger.of(off).count_out_of_hours() == 1 and listed(off) == "91: 16 Jan 18:00"
}

test "a row out of hours neither fills a gap nor parts it" {
  lost = hourly_shop((day, hour) => 1112 <= 100 * day + hour <= 1308, "11T13:00 12T12:00 13T03:00")
  expect listed(lost) == "52: 11 Jan to 13 Jan"
  expect listed(hourly_shop((day, _) => day == 8, "08T21:30")) == "18: 8 Jan 08:00 to 16:00"
}

test "a day's total that's written after closing is still that day's row" {
  totals = rows_at("2025-01-06T17:30 2025-01-08T17:30 2025-01-10T17:30 2025-01-13T17:30")
  ledger = with_opening(totals, "Mon-Fri 09:00-17:00")
  expect TimedLedger.of(ledger).count_out_of_hours() == 4 and listed(ledger) == "1: 7 Jan, 2: 9 Jan"
}
