// Makes up shops whose habits are known, and reads what their bunting says.
import random
import time
import ./fixtures { busy_saturday, by_place, date, days_after, varied }
import ./flags/reading { captions_by_date, captions_by_turn, flags }
import ./openings { Opening }

// What each place takes in a turn, or none where the shop is shut and writes no row.
type Amounts = List<Int?>

// The amounts are small, so that ties are common.
fn any_habit(edit rng: random.Rng, cycle: Cycle) -> Amounts {
  (most, open) =
    (rng.choice([0, 3, 12]) else 0, cycle.place_count() - rng.below(2) * cycle.place_count() / 4)
  var amounts: Amounts = List.filled_by(cycle.place_count(), place => {
    if place < open { some(10 * rng.between(4, 4 + most)) } else { none }
  })

  if rng.chance(0.3) { amounts[rng.below(open)] = 10 * rng.between(0, 200) }
  amounts
}

// Two places swap, a few take a new amount, or the whole habit is new.
fn changed(edit rng: random.Rng, before: Amounts) -> Amounts {
  open = before.count(amount => amount is not none)
  var after = copy before
  match rng.below(4) {
    0 => after.swap(rng.below(open), rng.below(open))
    1 => for place in 0..open { after[place] = 40 }
    2 => for place in 0..open { after[place] = 10 * rng.between(1, 9) }
    else => for _ in 0..rng.between(1, 3) { after[rng.below(open)] = 20 * rng.between(0, 15) }
  }

  after
}

fn total(amounts: Amounts) -> Int { amounts.sum(amount => amount else 0) }

// Under 2.5% of the trade would have to move, for each open place to take the same.
fn is_level(amounts: Amounts) -> Bool {
  open = amounts.filter_map(amount => amount)
  20 * open.sum(amount => (open.size * amount - total(amounts)).abs()) < open.size * total(amounts)
}

fn name_of(cycle: Cycle, place: Int) -> Text {
  match cycle {
    :day => "{place.zero_pad(2)}:00"
    :week => ["Monday", "Tuesday", "Wednesday", "Thursday", "Friday", "Saturday", "Sunday"][place]
    :year => time.month_names[place]
  }
}

// A model of the owner's rules, in exact arithmetic. It's none if the habit hasn't changed.
fn right_caption(cycle: Cycle, before: Amounts, after: Amounts) -> Text? {
  rises = List.filled_by(before.size, place => {
    (after[place] else 0) * total(before) - (before[place] else 0) * total(after)
  })

  if 20 * rises.sum(rise => max(rise, 0)) < total(before) * total(after) { return none }
  if is_level(after) { return "evens out" }
  (risen, fallen) = (try rises.find_max_by(rise => rise), try rises.find_min_by(rise => rise))
  if -rises[fallen] > 2 * rises[risen] { return "leaves {name_of(cycle, fallen)}" }
  "{if is_level(before) { "sets off for" } else { "veers to" }} {name_of(cycle, risen)}"
}

test "a habit that changes gets one flag, in that turn, which says where the trade went" {
  var rng = random.new(each(0..300))
  cycle = each(Cycle.all)
  before = any_habit(edit rng, cycle)
  after = changed(edit rng, before)

  // By the day, a habit needs a week. A shorter walk in years would get its tightest turns.
  shortest = if cycle is :day { 7 } else { 3 }
  switch = rng.between(shortest, shortest + 6)
  turns = max(switch + rng.between(shortest, shortest + 6), if cycle is :year { 7 } else { 6 })
  ledger = by_place(cycle, turns, (turn, place) => if turn < switch {
    before[place]
  } else {
    after[place]
  })

  expect captions_by_turn(ledger, cycle) == match right_caption(cycle, before, after) {
    some(caption) => [(switch, caption)]
    none => List<(Int, Text)>()
  }
}

test "in trade that varies, a move of 7% is dated within a turn, and a move of 2% is no change" {
  var rng = random.new(each(0..60))
  (cycle, percent) = (each(Cycle.all), each(0, 2, 7))
  before = any_habit(edit rng, cycle)

  // The busiest place is left out, since its share may have no room to rise.
  busiest = before.find_max_by(amount => amount else 0) else panic("there are places")
  open = before.count(amount => amount is not none)
  gainer = (busiest + rng.between(1, open - 1)) % open
  rest = total(before) - (before[gainer] else 0)
  var after = copy before
  after[gainer] = 100 * total(before) * rest / (100 * rest - percent * total(before)) - rest
  found = flags(
    by_place(
      cycle,
      24,
      (turn, place) => varied(
        edit rng,
        if turn < 12 { before[place] } else { after[place] },
        :within_a_tenth,
      ),
    ),
    cycle,
  )

  expect found.size == if percent == 7 { 1 } else { 0 }
  for flag in found {
    expect 11 <= flag.turn <= 13
    name = name_of(cycle, gainer)
    expect flag.caption == "veers to {name}" or flag.caption == "sets off for {name}"
  }
}

// Something that lasts from one turn up to another.
data Spell { start: Int, end: Int }

fn any_spell(edit rng: random.Rng, turns: Int) -> Spell {
  start = rng.between(1, turns - 1)
  Spell { start, end: rng.between(start + 1, turns) }
}

fn Spell.has(self, turn: Int) -> Bool { @start <= turn < @end }

test "one habit raises no flag, whichever places are missing and however trade grows or stops" {
  var rng = random.new(each(0..200))
  cycle = each(Cycle.all)
  habit = any_habit(edit rng, cycle)
  losses = List.filled_by(rng.below(6), _ => (rng.below(habit.size), any_spell(edit rng, 24)))
  (boom, shut) = (any_spell(edit rng, 24), any_spell(edit rng, 48))
  stray_loss = rng.choice([0.0, 0.1, 0.5]) else 0.0
  ledger = by_place(cycle, 24, (turn, place) => {
    if losses.any(((lost, spell)) => lost == place and spell.has(turn)) { return none }
    if turn > 0 and rng.chance(stray_loss) { return none }
    (try habit[place]) * if shut.has(turn) { 0 } else if boom.has(turn) { 3 } else { 1 }
  })

  expect flags(ledger, cycle).is_empty()
}

// Rows for `days` days from a Monday in January, at each of these times.
fn by_time(days: Int, times: [Str], amount: fn(time.Date, Int) -> Text?) -> Ledger {
  var text = ""
  for i in 0..days {
    day = days_after(date("2001-01-01"), i)
    for shift, clock in times {
      if amount(day, shift) is some(cell) { text.add("{day} {clock},{cell}\n") }
    }
  }

  ledger.parse(text)
}

test "one habit raises no flag when a place loses some of its rows" {
  var rng = random.new(each(0..15))
  (cycle, days) = each((Cycle.day, 36), (Cycle.week, 168), (Cycle.year, 3287))
  times: [Str] = if cycle is :year {
    ["08:00", "12:00"]
  } else {
    ["08:00", "08:30", "12:00", "12:30"]
  }

  by_shift = times.map(_ => rng.between(1, 9))
  by_weekday = List.filled_by(7, _ => rng.between(1, 9))

  // For a third of the file, one place loses a shift or a weekday, and trade is doubled.
  first = days_after(date("2001-01-01"), days / 3 * rng.below(3))
  place = if cycle is :day { 8 } else { rng.below(cycle.place_count()) }
  (lost_shift, lost_weekday) = (rng.below(times.size), rng.between(1, 7))
  lost: Text? = if rng.chance(0.5) { "" } else { none }
  ledger = by_time(days, times, (day, shift) => {
    amount = by_shift[shift] * by_weekday[day.weekday() - 1]
    if not (first <= day < days_after(first, days / 3)) { return "{amount}" }
    is_lost = match cycle {
      :day => shift == lost_shift
      :week => day.weekday() - 1 == place and shift == lost_shift
      :year => day.month - 1 <= place and (shift == lost_shift or day.weekday() == lost_weekday)
    }

    if is_lost { lost } else { "{2 * amount}" }
  })

  expect flags(ledger, cycle).is_empty()
}

// A week for each item, in which that many percent of the takings move from Saturday to Sunday.
fn weeks_of(moved: [Int], seed: Int?) -> Ledger {
  var rng = random.new(seed else 0)
  by_place(:week, moved.size, (week, day) => {
    amount = busy_saturday[day]
      + 45 * moved[week] * match day {
        5 => -1
        6 => 1
        else => 0
      }

    if seed is none { amount } else { varied(edit rng, amount, :normal(0.1)) }
  })
}

const twelve_weeks: List<Int> = List.filled(12, 0)

test "a move that never lasts three turns running is no change" {
  moved: List<Int> = each([11], [11, 11], [11, 0, 11], [11, 11, 0, 11, 11])
  (before, after): (List<Int>, List<Int>) =
    each(([0], twelve_weeks), (twelve_weeks, twelve_weeks), (twelve_weeks, [0]))
  expect flags(weeks_of(before + moved + after, none), :week).is_empty()

  // Where days vary by a tenth, an ordinary week sometimes looks as if it had moved.
  fooled = List.filled_by(100, seed => flags(weeks_of(before + moved + after, seed), :week))
  expect fooled.count(found => not found.is_empty()) <= 5
}

test "a move of three turns is a change, though it's not the same in each" {
  expect captions_by_turn(weeks_of(twelve_weeks + [8, 12, 10] + twelve_weeks, none), :week)
    == [(12, "veers to Sunday"), (15, "veers to Saturday")]
}

test "a slow move is one change, dated halfway through" {
  (weeks, percent) = (each(1, 2, 3, 4, 6, 12, 20, 40), each(8, 12, 20))
  moving = List.filled_by(weeks, week => percent * (week + 1) / (weeks + 1))
  found = flags(weeks_of(twelve_weeks + moving + List.filled(12, percent), none), :week)
  expect found.map(flag => flag.caption) == ["veers to Sunday"]
  expect (found[0].turn - 12 - weeks / 2).abs() <= 1 + weeks / 4
}

test "steps of 5% are a change each, and smaller ones are a change once they add up" {
  (first, second, turns): (Int, Int, List<Int>) =
    each((2, 2, []), (2, 4, [15]), (4, 2, [12]), (5, 5, [12, 15]))
  moved = twelve_weeks + List.filled(3, first) + List.filled(12, first + second)
  expect flags(weeks_of(moved, none), :week).map(flag => flag.turn) == turns
}

test "a holiday in the middle of a short habit doesn't hide it" {
  ledger = by_place(:week, 17, (week, day) => {
    if week == 14 and day == 2 { return 5000 }
    busy_saturday[if week >= 12 and day >= 5 { 11 - day } else { day }]
  })

  expect captions_by_turn(ledger, :week) == [(12, "veers to Sunday")]
}

test "a long habit isn't lost because its neighbor is almost the same" {
  ledger = by_place(:week, 12_012, (week, day) => {
    if week >= 12_000 and day >= 5 { return 100 * busy_saturday[11 - day] }
    100 * busy_saturday[day] + if week >= 6000 and day == 0 { 140 } else { 0 }
  })

  expect captions_by_turn(ledger, :week) == [(12_000, "veers to Sunday")]
}

test "a flag isn't dated by turns that have no rows for the places that changed" {
  var rng = random.new(each(0..40))
  lost_weeks = each(1, 5)
  ledger = by_place(:week, 24, (week, day) => {
    if day >= 5 and 12 - lost_weeks <= week < 12 { return none }
    varied(
      edit rng,
      busy_saturday[if week >= 12 and day >= 5 { 11 - day } else { day }],
      :within_a_tenth,
    )
  })

  expect captions_by_turn(ledger, :week) == [(12, "veers to Sunday")]
}

test "whichever rows a month loses, a year's tightest turn is where trade was quiet" {
  var rng = random.new(each(0..30))
  (by_shift, by_weekday) =
    (List.filled_by(3, _ => rng.between(1, 9)), List.filled_by(7, _ => rng.between(1, 9)))
  (lossy_month, lost_shift, lost_weekday) = (rng.between(2, 11), rng.below(3), rng.between(1, 7))
  lost: Text? = if rng.chance(0.5) { "" } else { none }
  quiet_month = each(none, some(rng.between(1, 12)))
  ledger = by_time(365, ["08:00", "12:00", "16:00"], (day, shift) => {
    if day.month == lossy_month and (shift == lost_shift or day.weekday() == lost_weekday) {
      return lost
    }

    "{by_shift[shift] * by_weekday[day.weekday() - 1] * if day.month == quiet_month { 7 } else { 10 }}"
  })

  months = flags(ledger, :year).map(flag => flag.date.month)
  expect months.size <= 1 and months.first() == quiet_month
}

test "a log of single sales gets the flags of its hourly totals, whenever in the hour they came" {
  var rng = random.new(each(0..20)), text = ""
  new_rush = each(8, 12)
  for i in 0..40 {
    day = days_after(date("2026-01-05"), i)
    rush = if i < 20 { 8 } else { new_rush }
    for hour in 8..14 {
      for _ in 0..if hour == rush { 15 } else { 5 } {
        text.add("{day} {hour}:{rng.below(60).zero_pad(2)}:{rng.below(60).zero_pad(2)},5\n")
      }
    }
  }

  moved: List<(Int, Text)> = [(20, "veers to 12:00")]
  expect captions_by_turn(ledger.parse(text), :day) == if new_rush == 8 { [] } else { moved }
}

test "rows that are off by under half a minute have the flags that they'd have on the dot" {
  var rng = random.new(each(0..40))
  before = any_habit(edit rng, :day)
  after = each(before, changed(edit rng, before))
  exact = by_place(:day, 16, (day, hour) => if day < 8 { before[hour] } else { after[hour] })

  // The clock may also gain a few seconds halfway, which carries rows over the hour.
  gain = each(0, 20)
  off = fixtures.shifted(exact, i => {
    rng.between(-15, 9) + if 2 * i >= exact.rows.size { gain } else { 0 }
  })

  // The dates may differ, since a turn's first row may be written just before midnight.
  expect captions_by_turn(off, :day) == captions_by_turn(exact, :day)
}

const short_weekends = "Mon-Thu 08:00-17:00, Fri 08:00-12:30, Sat 08:00-12:30, Sun 10:00-14:00"

// Forty days from Monday 6 January, in which each open hour takes the same, apart from a rush. The
// shop writes single sales, or else each hour's total.
fn with_rush(open: Str, are_sales: Bool, first_hour: Int, rush: fn(Int) -> Int) -> Ledger {
  opening = Opening.parse(open, "2025-01-15")
  var rng = random.new(first_hour), text = ""
  for i in 0..40 {
    day = days_after(date("2025-01-06"), i)
    hours = opening.hours_on(day.day_number()) else continue
    for second in hours.opens..hours.closes by 600 {
      hour = second / 3600
      if i == 0 and hour < first_hour { continue }
      at = if are_sales { second + rng.below(600) } else { 3600 * hour }
      text.add(
        "{time.format(day.start_of_day() + 1s * at)},{if hour == rush(i) { 15 } else { 5 }}\n"
      )
    }
  }

  ledger.parse(text, opening: opening)
}

test "short days are no change, even in a log of single sales" {
  open = each(
    short_weekends,
    "Mon-Fri 08:00-17:00, Sat 08:00-13:00",
    "Mon 08:00-17:00, Wed-Fri 11:00-20:00",
  )
  ledger = with_rush(open, each(false, true), first_hour: each(8, 11, 16), _ => 11)
  expect captions_by_date(ledger, each(Cycle.day, Cycle.week)).is_empty()
}

test "a rush that moves is found, though some days are short and others shut" {
  open = each(short_weekends, "Mon 08:00-17:00, Wed 08:00-17:00, Fri 08:00-13:00")
  ledger = with_rush(open, each(false, true), first_hour: each(8, 10), day => if day < 21 {
    10
  } else {
    11
  })

  expect captions_by_date(ledger, :day) == ["2025-01-27 veers to 11:00"]
}

test "rows out of hours change no flag" (strays: List<(u8, u16, i16)>) {
  (cycle, moves) = (each(Cycle.day, Cycle.week), each(false, true))
  opening = Opening.parse("Tue-Sun 08:00-12:00", "2025-02-12")
  var regular = "", extra = ""
  for i in 0..84 {
    day = days_after(date("2025-01-06"), i)
    busy = if moves and i >= 42 { (7, 11) } else { (6, 8) }
    if not opening.is_open_on(day.day_number()) { continue }
    for hour in 8..12 {
      regular.add(
        "{day} {hour}:00,{(if day.weekday() == busy.0 { 2 } else { 1 }) * if hour == busy.1 { 30 } else { 10 }}\n"
      )
    }
  }

  for (i, minute, amount) in strays {
    at = days_after(date("2025-01-01"), i % 100).start_of_day() + 1m * (Int(minute) % 1440)
    is_near_hours = opening.is_open_on(time.date(at).day_number()) and 450 <= minute % 1440 < 720
    if not is_near_hours { extra.add("{time.format(at)},{amount}\n") }
  }

  flagged = captions_by_date(ledger.parse(regular, opening: opening), cycle)
  expect flagged.size == if moves { 1 } else { 0 }
  expect captions_by_date(ledger.parse(regular + extra, opening: opening), cycle) == flagged
}

test "Mondays out of hours are no new habit, and a first row that starts to come early isn't either" {
  mondays =
    by_place(:week, 24, (week, day) => if day > 0 { 100 } else if week < 12 { 1 } else { 500 })
  expect captions_by_date(mondays, :week).size == 1
  expect captions_by_date(fixtures.with_opening(mondays, "Tue-Sun"), :week).is_empty()

  hourly = by_place(:day, 24, (_, hour) => if 8 <= hour < 12 { 10 * hour } else { none })
  early = fixtures.shifted(hourly, i => if i % 4 == 0 and i >= 64 { -120 } else { 0 })
  expect captions_by_date(fixtures.with_opening(early, "Mon-Sun 08:00-12:00"), :day).is_empty()
}

test "a long holiday is neither a change nor a year's tightest turn" {
  rows = fixtures.daily("2019-01-01", each(365, 3000), day => {
    if day.month == 8 and day.day <= 20 and day.year <= 2022 { 0 } else { 100 }
  })

  shut = List.filled_by(4, i => "{2019 + i}-08-01..{2019 + i}-08-20").join(",")
  expect captions_by_date(rows, :year).size == 1
  expect captions_by_date(fixtures.with_opening(rows, none, shut), :year).is_empty()
}

// Twenty weeks of totals, with `clock` after each date. The busy day and the closing times both
// change halfway, and each day in `split` has its total in two rows.
fn totals(open: Str?, split: [Int], clock: fn(Int) -> Text) -> Ledger {
  var text = ""
  for i in 0..140 {
    total = if i % 7 == if i < 70 { 5 } else { 6 } { 1500 } else { 500 }
    for amount in if split.has(i) { [100, total - 100][..] } else { [total][..] } {
      text.add("{days_after(date("2025-01-06"), i)}{clock(i)},{amount}\n")
    }
  }

  ledger.parse(text, opening: Opening.parse(open))
}

test "daily totals get the bunting that they would with no times, whenever they're written" {
  var rng = random.new(each(0..20))
  open: Str? = each(none, "Mon-Sun 07:00-17:00", "Tue-Fri 07:00-20:00, Sat-Sun 08:00-12:00")
  closings = List.filled_by(14, _ => 3600 * [0, 12, 13, 17, 17, 20, 23][rng.below(7)])
  (lateness, split) = (each(1, 600), List.filled_by(each(0, 14), i => 10 * i + 2))
  timed = totals(open, split, i => {
    " {stamps.clock_text(closings[i / 70 * 7 + i % 7] + rng.below(lateness))}"
  })

  plain = totals(open, split, _ => "")
  expect captions_by_date(timed, :day).is_empty()
  expect captions_by_date(timed, :year) == captions_by_date(plain, :year)
  expect captions_by_date(timed, :week) == captions_by_date(plain, :week)
  expect captions_by_date(timed, :week).size == 1
}

test "rows aren't daily totals if over a tenth of their dates have several" {
  split = List.filled_by(15, i => 9 * i)
  expect captions_by_date(totals("Mon-Sun 07:00-17:00", split, _ => " 17:00"), :week).is_empty()
}
