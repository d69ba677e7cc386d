// Makes up shops whose rush depends on the weekday, and reads their bunting by the day.
import random
import ../fixtures { by_place, varied }
import ./reading { captions_by_date, flags }

// The shop is open from 07:00 to 20:00. A rush takes 300, and any other hour 50.
fn hourly(hour: Int, rush: Int) -> Int? {
  if not (7 <= hour < 20) { none } else if hour == rush { 300 } else { 50 }
}

// The hour of each weekday's rush, from Monday.
fn any_routine(edit rng: random.Rng) -> List<Int> {
  restlessness = rng.choice([0.2, 0.5, 1.0]) else 0.0
  var rushes: List<Int> = [rng.between(8, 14)]
  for weekday in 1..7 {
    rushes.push(if rng.chance(restlessness) { rng.between(8, 14) } else { rushes[weekday - 1] })
  }

  rushes
}

test "what happens every week is no change, wherever the file begins and whichever days are busy" {
  var rng = random.new(each(0..60))
  (rushes, spread) = (any_routine(edit rng), each(0.0, 0.1))
  (start, days) = (rng.below(7 * 24), rng.choice([17, 30, 70, 140]) else 0)
  (shut, crowds) = (rng.below(14), List.filled_by(14, _ => rng.between(1, 4)))
  ledger = by_place(:day, days, (day, hour) => {
    if 24 * day + hour < start or day % 7 == shut { return none }
    crowd = crowds[day % 7 + if day < 45 { 0 } else { 7 }]
    varied(edit rng, crowd * try hourly(hour, rushes[day % 7]), :normal(spread))
  })

  expect flags(ledger, :day).is_empty()
}

test "a later weekend is no change, though rows vary by a quarter" {
  var rng = random.new(each(0..30))
  first_late_day = each(4, 5)
  ledger = by_place(:day, 357, (day, hour) => {
    varied(edit rng, hourly(hour, if day % 7 < first_late_day { 8 } else { 10 }), :normal(0.25))
  })

  expect flags(ledger, :day).is_empty()
}

test "rushes that all move two hours later get one flag, on that day, for an hour that gained" {
  var rng = random.new(each(0..60))
  (rushes, spread, switch) = (any_routine(edit rng), each(0.0, 0.1), rng.between(28, 70))
  ledger = by_place(:day, 98, (day, hour) => {
    varied(
      edit rng,
      hourly(hour, rushes[day % 7] + if day < switch { 0 } else { 2 }),
      :normal(spread),
    )
  })

  found = flags(ledger, :day)
  expect found.map(flag => flag.day()) == [switch]
  (hour, sign) = match found[0].change {
    :veers(place) => (place, 1)
    :leaves(place) => (place, -1)
    else => panic("trade is lopsided before and after")
  }

  expect sign * (rushes.count(rush => rush + 2 == hour) - rushes.count(rush => rush == hour)) > 0
}

test "a habit of a week or more has a flag at each end, whatever the routine" {
  var rng = random.new(each(0..7))
  (start, days) = (rng.between(35, 48), each(7, 10, 14, 28))

  // In the last of these, no two weekdays are alike.
  (rushes, extra): (List<Int>, Int) =
    each(([8, 8, 8, 8, 8, 8, 8], 0), ([8, 8, 8, 8, 10, 10, 10], 0), ([8, 8, 8, 8, 8, 8, 8], 30))
  ledger = by_place(:day, 112, (day, hour) => {
    usual = try hourly(hour, rushes[day % 7] + if start <= day < start + days { 4 } else { 0 })
    varied(edit rng, usual + if hour == 13 + day % 7 { extra } else { 0 }, :normal(0.02))
  })

  expect flags(ledger, :day).map(flag => flag.day()) == [start, start + days]
}

test "a weekend's own change gets a flag if it moves 5% of the week's trade" {
  (rush, expected): (Int, List<Text>) = each((180, []), (200, ["2025-02-22 veers to 12:00"]))
  ledger = by_place(:day, 98, (day, hour) => {
    if day % 7 < 5 { return hourly(hour, 8) }
    if hour == if day < 42 { 10 } else { 12 } { rush } else { hourly(hour, 0) }
  })

  expect captions_by_date(ledger, :day) == expected
}
