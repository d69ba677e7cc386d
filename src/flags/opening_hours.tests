// Shut time and rows out of hours say nothing about a habit.
import random
import time
import ../cycles { Cycle }
import ../fixtures { by_place, date, days_after }
import ../ledger { Ledger }
import ../openings { Opening }
import ./reading { captions_by_date }

const short_weekends = "Mon-Thu 08:00-17:00, Fri 08:00-12:30, Sat 08:00-12:30, Sun 10:00-14:00"

// Forty days from Monday 6 January, in which each open hour takes the same, apart from a rush. The
// shop writes single sales, or else each hour's total.
fn with_rush(open: Str, are_sales: Bool, first_hour: Int, rush: fn(Int) -> Int) -> Ledger {
  opening = Opening.parse(open, "2025-01-15")
  var rng = random.new(first_hour), text = ""
  for i in 0..40 {
    day = days_after(date("2025-01-06"), i)
    hours = opening.hours_on(day.day_number()) else continue
    for second in hours.opens..hours.closes by 600 {
      hour = second / 3600
      if i == 0 and hour < first_hour { continue }
      at = if are_sales { second + rng.below(600) } else { 3600 * hour }
      text.add(
        "{time.format(day.start_of_day() + 1s * at)},{if hour == rush(i) { 15 } else { 5 }}\n"
      )
    }
  }

  ledger.parse(text, opening: opening)
}

test "short days are no change, even in a log of single sales" {
  open = each(
    short_weekends,
    "Mon-Fri 08:00-17:00, Sat 08:00-13:00",
    "Mon 08:00-17:00, Wed-Fri 11:00-20:00",
  )
  ledger = with_rush(open, each(false, true), first_hour: each(8, 11, 16), _ => 11)
  expect captions_by_date(ledger, each(Cycle.day, Cycle.week)).is_empty()
}

test "a rush that moves is found, though some days are short and others shut" {
  open = each(short_weekends, "Mon 08:00-17:00, Wed 08:00-17:00, Fri 08:00-13:00")
  ledger = with_rush(open, each(false, true), first_hour: each(8, 10), day => if day < 21 {
    10
  } else {
    11
  })

  expect captions_by_date(ledger, :day) == ["2025-01-27 veers to 11:00"]
}

test "rows out of hours change no flag" (strays: List<(u8, u16, i16)>) {
  (cycle, moves) = (each(Cycle.day, Cycle.week), each(false, true))
  opening = Opening.parse("Tue-Sun 08:00-12:00", "2025-02-12")
  var regular = "", extra = ""
  for i in 0..84 {
    day = days_after(date("2025-01-06"), i)
    busy = if moves and i >= 42 { (7, 11) } else { (6, 8) }
    if not opening.is_open_on(day.day_number()) { continue }
    for hour in 8..12 {
      regular.add(
        "{day} {hour}:00,{(if day.weekday() == busy.0 { 2 } else { 1 }) * if hour == busy.1 { 30 } else { 10 }}\n"
      )
    }
  }

  for (i, minute, amount) in strays {
    at = days_after(date("2025-01-01"), i % 100).start_of_day() + 1m * (Int(minute) % 1440)
    is_near_hours = opening.is_open_on(time.date(at).day_number()) and 450 <= minute % 1440 < 720
    if not is_near_hours { extra.add("{time.format(at)},{amount}\n") }
  }

  flagged = captions_by_date(ledger.parse(regular, opening: opening), cycle)
  expect flagged.size == if moves { 1 } else { 0 }
  expect captions_by_date(ledger.parse(regular + extra, opening: opening), cycle) == flagged
}

test "Mondays out of hours are no new habit, and a first row that starts to come early isn't either" {
  mondays =
    by_place(:week, 24, (week, day) => if day > 0 { 100 } else if week < 12 { 1 } else { 500 })
  expect captions_by_date(mondays, :week).size == 1
  expect captions_by_date(fixtures.with_opening(mondays, "Tue-Sun"), :week).is_empty()

  hourly = by_place(:day, 24, (_, hour) => if 8 <= hour < 12 { 10 * hour } else { none })
  early = fixtures.shifted(hourly, i => if i % 4 == 0 and i >= 64 { -120 } else { 0 })
  expect captions_by_date(fixtures.with_opening(early, "Mon-Sun 08:00-12:00"), :day).is_empty()
}

test "a long holiday is neither a change nor a year's tightest turn" {
  rows = fixtures.daily("2019-01-01", each(365, 3000), day => {
    if day.month == 8 and day.day <= 20 and day.year <= 2022 { 0 } else { 100 }
  })

  shut = List.filled_by(4, i => "{2019 + i}-08-01..{2019 + i}-08-20").join(",")
  expect captions_by_date(rows, :year).size == 1
  expect captions_by_date(fixtures.with_opening(rows, none, shut), :year).is_empty()
}
