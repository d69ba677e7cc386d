// A walk of a few years with no change of habit marks each one's quiet month.
import random
import ../fixtures { daily }
import ./reading { captions_by_date, flags }
import ./shops { by_time }

test "a single year turns most sharply in its quiet month" {
  quiet_august = daily("2026-01-01", 365, day => if day.month == 8 { 3 } else { 10 })
  expect captions_by_date(quiet_august, :year) == ["2026-08-16 tightest turn"]
  expect captions_by_date(daily("2026-01-01", 365, _ => 10), :year).is_empty()
}

test "a quiet month has to be under 80% of the usual one" {
  (august, bends) = each((79, 1), (81, 0))
  ledger = daily("2026-01-01", 365, day => if day.month == 8 { august } else { 100 })
  expect captions_by_date(ledger, :year).size == bends
}

test "a month that lost its Saturdays' rows isn't a quiet one" {
  ledger = daily("2026-01-01", 365, day => {
    if day.weekday() != 6 { 10 } else if day.month == 6 { none } else { 40 }
  })

  expect captions_by_date(ledger, :year).is_empty()
}

test "whichever rows a month loses, a year's tightest turn is where trade was quiet" {
  var rng = random.new(each(0..30))
  (by_shift, by_weekday) =
    (List.filled_by(3, _ => rng.between(1, 9)), List.filled_by(7, _ => rng.between(1, 9)))
  (lossy_month, lost_shift, lost_weekday) = (rng.between(2, 11), rng.below(3), rng.between(1, 7))
  lost: Text? = if rng.chance(0.5) { "" } else { none }
  quiet_month = each(none, some(rng.between(1, 12)))
  ledger = by_time(365, ["08:00", "12:00", "16:00"], (day, shift) => {
    if day.month == lossy_month and (shift == lost_shift or day.weekday() == lost_weekday) {
      return lost
    }

    "{by_shift[shift] * by_weekday[day.weekday() - 1] * if day.month == quiet_month { 7 } else { 10 }}"
  })

  months = flags(ledger, :year).map(flag => flag.date.month)
  expect months.size <= 1 and months.first() == quiet_month
}

test "six seasons show a change, though the last year isn't over" {
  seasons = fixtures.by_place(:year, 6, (year, month) => {
    if not (3 <= month <= 8) { return none }
    if month == if year < 3 { 5 } else { 7 } { 300 } else { 100 }
  })

  expect captions_by_date(seasons, :year) == ["2003-04-01 veers to August"]
}
