// A made-up year at a bakery that bakes three times a day.
import random
import time

// From the day `from` of the year, one weekday sells `boost` more than the others. Monday is 1.
data Habit { from: Int, busy_weekday: Int, boost: F64 }

const habits: [Habit] = [
  Habit { from: 1, busy_weekday: 6, boost: 0.0 },     // Trade starts even.
  Habit { from: 61, busy_weekday: 6, boost: 1.0 },    // In March the Saturday market opens.
  Habit { from: 173, busy_weekday: 7, boost: 1.1 },   // For summer it moves to Sundays.
  Habit { from: 264, busy_weekday: 2, boost: 1.25 },  // In autumn a school orders on Tuesdays.
]

// Each bake's time, and its share of the day's takings. Light evenings bring out late customers.
fn bakes(month: Int) -> List<(Text, F64)> {
  late = if 5 <= month <= 9 { 0.02 } else { -0.01 }
  [("06:00", 0.34), ("14:00", 0.33 - late), ("22:00", 0.33 + late)]
}

// What a holiday adds to an ordinary day's takings.
table holiday_boost(month: Int, day: Int) -> F64 {
  4  | 4  => 0.7  // Easter Saturday
  8  | 16 => 1.1  // the town fair
  12 | 22 => 0.9
  _  | _  => 0.0
}

// The till was broken for a week in May, and once somebody forgot to count it.
fn is_unrecorded(date: time.Date) -> Bool {
  (date.month == 5 and 11 <= date.day <= 17) or (date.month == 10 and date.day == 29)
}

pub fn year() -> Text {
  var rng = random.new(2026), text = "date,takings\n"
  first = time.Date.of(2026, 1, 1) else panic("that's a date")
  last = time.Date.of(2026, 12, 31) else panic("that's a date")
  for date in first.through(last) {
    if is_unrecorded(date) { continue }
    habit = habits.last_where(each => each.from <= date.day_of_year())
      else panic("the first habit starts on day 1")
    habit_boost = if date.weekday() == habit.busy_weekday { habit.boost } else { 0.0 }
    takings = 600.0 * (1.0 + habit_boost + holiday_boost(date.month, date.day))
    for (clock, share) in bakes(date.month) {
      text.add("{date} {clock},{(takings * share * (1.0 + 0.07 * rng.normal())).to_fixed(2)}\n")
    }
  }

  text
}

expect year().lines().size == 1 + 3 * (365 - 8)
