// Makes up years whose rows are drawn at random, and counts how many get the wrong bunting.
import random
import time
import ../cycles { Cycle }
import ../fixtures { daily, date, days_after }
import ../ledger { Ledger }
import ./reading { captions_by_date, flags }

// The years run for 51 weeks from Monday 6 January, so this is 7 July.
const july = 182

fn count_among_100(is_so: fn(Int) -> Bool) -> Int { List.filled_by(100, is_so).count(each => each) }

// When in the day a shop's sales come.
type Custom = early_peak | steady | round_the_clock | mornings | afternoons

fn Custom.any_hour(self, edit rng: random.Rng) -> F64 {
  match self {
    :early_peak => 7.0 + 10.0 * min(rng.float(), rng.float())
    :steady => 7.0 + 10.0 * rng.float()
    :round_the_clock => 24.0 * rng.float()
    :mornings => 7.0 + 5.0 * rng.float()
    :afternoons => 12.0 + 5.0 * rng.float()
  }
}

// In an uneven log, both the number of a day's sales and their amounts vary.
type Till = plain | uneven | to_the_hour | with_a_blank

fn sales(seed: Int, a_day: Int, till: Till, custom: fn(Int) -> Custom) -> Ledger {
  var rng = random.new(seed), lines = List<Text>()
  for day in 0..357 {
    for _ in 0..if till is :uneven { rng.between(0, 2 * a_day) } else { a_day } {
      second = (3600.0 * custom(day).any_hour(edit rng)).floor().to_int() else panic("it's small")
      written = if till is :to_the_hour { second - second % 3600 } else { second }
      at = days_after(date("2025-01-06"), day).start_of_day() + 1s * written
      amount = if till is :uneven { 20.0 * (0.8 * rng.normal()).exp() } else { 20.0 }
      is_blank = till is :with_a_blank and lines.size == 50
      lines.push("{time.format(at)},{if is_blank { "" } else { amount.to_fixed(2) }}")
    }
  }

  ledger.parse(lines.join("\n"))
}

test "at a few sales a day, at most 5 in 100 unchanged years get a flag" {
  set_time_limit(120s)
  (a_day, custom) = each(
    (3, Custom.early_peak),
    (3, Custom.steady),
    (3, Custom.round_the_clock),
    (5, Custom.early_peak),
    (10, Custom.early_peak),
  )

  till = each(Till.all)
  fooled = count_among_100(seed => {
    ledger = sales(seed, a_day, till, _ => custom)
    [Cycle.day, Cycle.week].any(cycle => not flags(ledger, cycle).is_empty())
  })

  expect fooled <= 5
}

test "three sales a day that move from mornings to afternoons get their flag" {
  ledger = sales(each(0..20), 3, each(Till.plain, Till.uneven, Till.to_the_hour), day => {
    if day < july { :mornings } else { :afternoons }
  })

  [flag] = flags(ledger, :day) else panic("it needs one flag")
  expect (flag.day() - july).abs() <= 3 and flag.change is :veers(12..=16)
}

// Each day's amount is drawn afresh from the 200 above `lowest`, and has `extra` added.
fn profits(seed: Int, lowest: Int, extra: fn(time.Date) -> Int) -> Ledger {
  var rng = random.new(seed)
  daily("2025-01-06", 357, day => rng.between(lowest, lowest + 200) + extra(day))
}

test "with profits and losses, at most 5 in 100 unchanged years get a flag" {
  (lowest, saturdays) = (each(-200, -130, -100, -70, -40, -10, 0), each(0, 300))
  fooled = count_among_100(seed => {
    ledger = profits(seed, lowest, day => if day.weekday() == 6 { saturdays } else { 0 })
    not flags(ledger, :week).is_empty()
  })

  expect fooled <= 5
}

test "with profits and losses by the hour, at most 5 in 100 unchanged shops get a flag" {
  fooled = count_among_100(seed => {
    var rng = random.new(seed)
    ledger = fixtures.by_place(:day, 120, (_, hour) => {
      if 7 <= hour < 17 { rng.between(-100, 100) } else { none }
    })

    [Cycle.day, Cycle.week].any(cycle => not flags(ledger, cycle).is_empty())
  })

  expect fooled <= 5
}

test "among profits and losses, a good day that moves nearly always gets just its own flag" {
  lowest = each(-100, -70, 0)
  right = count_among_100(seed => {
    ledger = profits(seed, lowest, day => {
      if day.weekday() == if day < date("2025-07-07") { 6 } else { 7 } { 300 } else { 0 }
    })

    flags(ledger, :week) is [flag] and flag.change == :veers(6) and (flag.day() - july).abs() <= 7
  })

  expect right >= 95
}

test "at most 5 in 100 years get a tightest turn for a month that was quiet by chance" {
  lowest = each(-100, 0)
  expect count_among_100(seed => not flags(profits(seed, lowest, _ => 0), :year).is_empty()) <= 5
  expect count_among_100(seed => {
    not flags(sales(seed, 3, :uneven, _ => :steady), :year).is_empty()
  }) <= 5
}

test "a month that's really quiet is still the tightest turn, though days vary by a quarter" {
  var rng = random.new(each(0..40))
  ledger = daily("2025-01-06", 357, day => {
    usual = if day.weekday() == 6 { 30 } else { 10 }
    usual * rng.between(75, 125) * if day.month == 8 { 7 } else { 10 }
  })

  expect captions_by_date(ledger, :year) == ["2025-08-16 tightest turn"]
}
