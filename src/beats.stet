// How often a file has rows: every so many days, or every so many months.
import ./ledger { Ledger, Row }
import ./stamps { Stamp }

pub type Tick = day | month

// Rows come every `step` ticks. A file with several rows a day has a beat of one day.
pub data Beat { tick: Tick, step: Int } where step >= 1

// Rows on each month's last working day can be this close together.
const shortest_month = 25

// Rows on each month's last Friday fall anywhere from the 22nd to the 31st.
const widest_spread = 9

// The longest beat that every row keeps to.
pub fn Beat.of(ledger: Ledger) -> Beat {
  claim if has_days_running(ledger.rows) { result == Beat { tick: :day, step: 1 } }

  dates = dates_of(ledger)
  var days = 0, months = 0, is_monthly = dates.size > 1
  for i in 1..dates.size {
    invariant every k in 1..i {
      if dates[k] == dates[k - 1] + 1 { days == 1 and not is_monthly }
    }

    day_gap = dates[i] - dates[i - 1]
    month_gap = month_of(dates[i]) - month_of(dates[i - 1])
    days = days.gcd(day_gap)
    months = months.gcd(month_gap)
    if month_gap == 0 or day_gap < shortest_month { is_monthly = false }
  }

  // Rows every four or six weeks are each in a new month too, but they wander through it.
  if days >= shortest_month and spread_in_month(dates) > widest_spread { is_monthly = false }
  if is_monthly and days <= 31 * months {
    Beat { tick: :month, step: months }
  } else {
    Beat { tick: :day, step: max(days, 1) }
  }
}

// The beat at which rows are due. If the shop says when it's open, that's each open day.
pub fn Beat.due_in(ledger: Ledger) -> Beat {
  claim if ledger.opening.is_stated() or has_days_running(ledger.rows) {
    result == Beat { tick: :day, step: 1 }
  }

  if ledger.opening.is_stated() { Beat { tick: :day, step: 1 } } else { Beat.of(ledger) }
}

// Each day that has a row or a blank, in order.
fn dates_of(ledger: Ledger) -> List<Int> {
  claim result.strictly_sorted((a, b) => a < b), every row in ledger.rows { result.has(row.at.day) }

  var dates = ledger.rows.map(row => Int(row.at.day)) + ledger.blanks.map(at => Int(at.day))
  dates.sort()
  dates.dedup()
  dates
}

fn spread_in_month(dates: [Int]) -> Int {
  days = dates.map(day => Stamp { day, second: 0 }.date().day).sorted()
  days[days.size - 1] - days[0]
}

fn month_of(day: Int) -> Int { Stamp { day, second: 0 }.month_number() }

// Some row is on the day after the one before it.
pub spec fn has_days_running(rows: [Row]) -> Bool {
  any i in 1..rows.size { rows[i].at.day == rows[i - 1].at.day + 1 }
}

pub fn Tick.between(self, from: Stamp, to: Stamp) -> Int {
  match self {
    :day => to.day - from.day
    :month => to.month_number() - from.month_number()
  }
}

// Rows that mostly come about a week apart or more, but on no exact beat. A space is the number of
// days from one date to the next.
pub data RoughBeat { usual_space: Int, is_mostly_one_weekday: Bool }

const long_space = 6

pub fn RoughBeat.of(ledger: Ledger) -> RoughBeat? {
  dates = dates_of(ledger)
  spaces = List.filled_by(dates.size - 1, i => dates[i + 1] - dates[i])
  if spaces.is_empty() or 4 * spaces.count(space => space >= long_space) < 3 * spaces.size {
    return none
  }

  // Rows that wander through the month may each have a month of their own, but that isn't exact.
  Beat { tick, step } = Beat.of(ledger)
  is_exact = match tick {
    :day => step >= long_space
    :month => spread_in_month(dates) <= widest_spread
  }

  if is_exact { return none }
  by_weekday = List.filled_by(7, weekday => dates.count(day => day.floor_mod(7) == weekday))
  RoughBeat {
    usual_space: spaces.sorted()[spaces.size / 2],
    is_mostly_one_weekday: by_weekday.any(count => 10 * count >= 9 * dates.size),
  }
}

// Whether a space is too long to put down to a row that was early or late.
pub fn RoughBeat.is_gap(self, space: Int) -> Bool { 2 * space > 3 * @usual_space }

// Whether the rows keep an exact beat of months, so that their days don't matter.
pub fn are_monthly(ledger: Ledger) -> Bool {
  Beat.of(ledger).tick is :month and RoughBeat.of(ledger) is none
}

fn beat(dates: Str) -> Beat {
  Beat.of(ledger.parse(dates.words().map(date => "{date},1").join("\n")))
}

expect beat("2026-01-01") == Beat { tick: :day, step: 1 }
expect beat("2026-01-31 2026-02-01 2026-02-05") == Beat { tick: :day, step: 1 }
expect beat("2026-01-01 2026-01-08 2026-01-22") == Beat { tick: :day, step: 7 }
expect beat("2026-01-30 2026-02-27 2026-04-30") == Beat { tick: :month, step: 1 }
expect beat("2026-01 2026-04 2026-10") == Beat { tick: :month, step: 3 }
expect beat("2026-02-27 2026-03-27 2026-04-24") == Beat { tick: :month, step: 1 }
expect beat("2026-01-05 2026-02-16 2026-03-30") == Beat { tick: :day, step: 42 }
expect beat("2024-01-02 2024-07-02 2040-12-11") == Beat { tick: :day, step: 182 }
