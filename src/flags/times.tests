// How the times that rows are written at bear on the bunting.
import random
import ../fixtures { by_place, date, days_after }
import ../ledger { Ledger }
import ../openings { Opening }
import ../stamps
import ./reading { captions_by_date, captions_by_turn }
import ./shops { any_habit, changed }

test "a log of single sales gets the flags of its hourly totals, whenever in the hour they came" {
  var rng = random.new(each(0..20)), text = ""
  new_rush = each(8, 12)
  for i in 0..40 {
    day = days_after(date("2026-01-05"), i)
    rush = if i < 20 { 8 } else { new_rush }
    for hour in 8..14 {
      for _ in 0..if hour == rush { 15 } else { 5 } {
        text.add("{day} {hour}:{rng.below(60).zero_pad(2)}:{rng.below(60).zero_pad(2)},5\n")
      }
    }
  }

  moved: List<(Int, Text)> = [(20, "veers to 12:00")]
  expect captions_by_turn(ledger.parse(text), :day) == if new_rush == 8 { [] } else { moved }
}

test "rows that are off by under half a minute have the flags that they'd have on the dot" {
  var rng = random.new(each(0..40))
  before = any_habit(edit rng, :day)
  after = each(before, changed(edit rng, before))
  exact = by_place(:day, 16, (day, hour) => if day < 8 { before[hour] } else { after[hour] })

  // The clock may also gain a few seconds halfway, which carries rows over the hour.
  gain = each(0, 20)
  off = fixtures.shifted(exact, i => {
    rng.between(-15, 9) + if 2 * i >= exact.rows.size { gain } else { 0 }
  })

  // The dates may differ, since a turn's first row may be written just before midnight.
  expect captions_by_turn(off, :day) == captions_by_turn(exact, :day)
}

// Twenty weeks of totals, with `clock` after each date. The busy day and the closing times both
// change halfway, and each day in `split` has its total in two rows.
fn totals(open: Str?, split: [Int], clock: fn(Int) -> Text) -> Ledger {
  var text = ""
  for i in 0..140 {
    total = if i % 7 == if i < 70 { 5 } else { 6 } { 1500 } else { 500 }
    for amount in if split.has(i) { [100, total - 100][..] } else { [total][..] } {
      text.add("{days_after(date("2025-01-06"), i)}{clock(i)},{amount}\n")
    }
  }

  ledger.parse(text, opening: Opening.parse(open))
}

test "daily totals get the bunting that they would with no times, whenever they're written" {
  var rng = random.new(each(0..20))
  open: Str? = each(none, "Mon-Sun 07:00-17:00", "Tue-Fri 07:00-20:00, Sat-Sun 08:00-12:00")
  closings = List.filled_by(14, _ => 3600 * [0, 12, 13, 17, 17, 20, 23][rng.below(7)])
  (lateness, split) = (each(1, 600), List.filled_by(each(0, 14), i => 10 * i + 2))
  timed = totals(open, split, i => {
    " {stamps.clock_text(closings[i / 70 * 7 + i % 7] + rng.below(lateness))}"
  })

  plain = totals(open, split, _ => "")
  expect captions_by_date(timed, :day).is_empty()
  expect captions_by_date(timed, :year) == captions_by_date(plain, :year)
  expect captions_by_date(timed, :week) == captions_by_date(plain, :week)
  expect captions_by_date(timed, :week).size == 1
}

test "rows aren't daily totals if over a tenth of their dates have several" {
  split = List.filled_by(15, i => 9 * i)
  expect captions_by_date(totals("Mon-Sun 07:00-17:00", split, _ => " 17:00"), :week).is_empty()
}
