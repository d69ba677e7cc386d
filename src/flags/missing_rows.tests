// Rows that are missing neither fake a change of habit nor move its date.
import random
import ../cycles { Cycle }
import ../fixtures { busy_saturday, by_place, date, days_after, varied }
import ./reading { captions_by_turn, flags }
import ./shops { any_habit, by_time }

// Something that lasts from one turn up to another.
data Spell { start: Int, end: Int }

fn any_spell(edit rng: random.Rng, turns: Int) -> Spell {
  start = rng.between(1, turns - 1)
  Spell { start, end: rng.between(start + 1, turns) }
}

fn Spell.has(self, turn: Int) -> Bool { @start <= turn < @end }

test "one habit raises no flag, whichever places are missing and however trade grows or stops" {
  var rng = random.new(each(0..200))
  cycle = each(Cycle.all)
  habit = any_habit(edit rng, cycle)
  losses = List.filled_by(rng.below(6), _ => (rng.below(habit.size), any_spell(edit rng, 24)))
  (boom, shut) = (any_spell(edit rng, 24), any_spell(edit rng, 48))
  stray_loss = rng.choice([0.0, 0.1, 0.5]) else 0.0
  ledger = by_place(cycle, 24, (turn, place) => {
    if losses.any(((lost, spell)) => lost == place and spell.has(turn)) { return none }
    if turn > 0 and rng.chance(stray_loss) { return none }
    (try habit[place]) * if shut.has(turn) { 0 } else if boom.has(turn) { 3 } else { 1 }
  })

  expect flags(ledger, cycle).is_empty()
}

test "one habit raises no flag when a place loses some of its rows" {
  var rng = random.new(each(0..15))
  (cycle, days) = each((Cycle.day, 36), (Cycle.week, 168), (Cycle.year, 3287))
  times: [Str] = if cycle is :year {
    ["08:00", "12:00"]
  } else {
    ["08:00", "08:30", "12:00", "12:30"]
  }

  by_shift = times.map(_ => rng.between(1, 9))
  by_weekday = List.filled_by(7, _ => rng.between(1, 9))

  // For a third of the file, one place loses a shift or a weekday, and trade is doubled.
  first = days_after(date("2001-01-01"), days / 3 * rng.below(3))
  place = if cycle is :day { 8 } else { rng.below(cycle.place_count()) }
  (lost_shift, lost_weekday) = (rng.below(times.size), rng.between(1, 7))
  lost: Text? = if rng.chance(0.5) { "" } else { none }
  ledger = by_time(days, times, (day, shift) => {
    amount = by_shift[shift] * by_weekday[day.weekday() - 1]
    if not (first <= day < days_after(first, days / 3)) { return "{amount}" }
    is_lost = match cycle {
      :day => shift == lost_shift
      :week => day.weekday() - 1 == place and shift == lost_shift
      :year => day.month - 1 <= place and (shift == lost_shift or day.weekday() == lost_weekday)
    }

    if is_lost { lost } else { "{2 * amount}" }
  })

  expect flags(ledger, cycle).is_empty()
}

test "a flag isn't dated by turns that have no rows for the places that changed" {
  var rng = random.new(each(0..40))
  lost_weeks = each(1, 5)
  ledger = by_place(:week, 24, (week, day) => {
    if day >= 5 and 12 - lost_weeks <= week < 12 { return none }
    varied(
      edit rng,
      busy_saturday[if week >= 12 and day >= 5 { 11 - day } else { day }],
      :within_a_tenth,
    )
  })

  expect captions_by_turn(ledger, :week) == [(12, "veers to Sunday")]
}
