// What each place took in each turn or trading day, which is what habits are made of.
import ./cycles { Cycle, Walk }
import ./file_kinds { are_hours_by_chance, are_single_sales }
import ./habits { Habit }
import ./tally { Period, Tally }
import ./timed_ledger { TimedLedger }
import ./trading_days { TradingDays }
import ./variation { Variation, lump_of }

// What each place took in the period that began on `day`, or none where the rows don't say. Its
// last row is in `Walk.turns[walk_turn]`. `lump` is the part of its trade that a row makes up.
pub data Taken { walk_turn: Size, day: Int, amounts: List<F64?>, lump: F64 }

// A period's amounts are in the order of `places`. A place that never has a row isn't listed.
pub data Takings { cycle: Cycle, places: List<Size>, variation: Variation, periods: List<Taken> }

pub fn Takings.of(timed: TimedLedger, walked: Walk) -> Takings {
  places = Set.of(timed.aligned().rows.map(row => walked.cycle.place_of(row.at))).keys().sorted()
  if walked.cycle is :day {
    by_trading_day(timed, walked, places)
  } else {
    by_turn(timed, walked, places)
  }
}

// This is none if the period shows no habit.
pub fn Takings.habit_in(self, taken: Taken) -> Habit? {
  places = taken.amounts.count(amount => amount is not none)
  Habit.of(taken.amounts, @variation, @variation.first_guess(taken.lump, places))
}

fn by_turn(timed: TimedLedger, walked: Walk, places: [Size]) -> Takings {
  rows = timed.aligned().rows
  turns = walked.turns.map(turn => {
    Period { day: rows[turn.start].at.day, start: turn.start, end: turn.end }
  })

  by_period(timed, walked, places, turns, without_rows: none, land_by_chance: false)
}

fn by_trading_day(timed: TimedLedger, walked: Walk, hours: [Size]) -> Takings {
  days = TradingDays.of(timed.written.opening, hours)
  var takings = by_period(
    timed,
    walked,
    hours,
    days.cut(timed.aligned().rows),
    without_rows: if are_single_sales(timed, hours) { 0.0 } else { none },
    land_by_chance: are_hours_by_chance(timed),
  )

  for edit taken in takings.periods { days.forget_shut_hours(taken.day, edit taken.amounts) }
  takings
}

// `without_rows` is what a place took in a period in which it has no row.
fn by_period(
  timed: TimedLedger,
  walked: Walk,
  places: [Size],
  periods: [Period],
  without_rows: F64?,
  land_by_chance: Bool,
) -> Takings {
  ledger = timed.aligned()
  tally = Tally.of(ledger, timed.timetable, walked.cycle, periods, places)
  full = List.filled_by(places.size, column => tally.full_weight(column))

  // A file of outgoings has shares too.
  sign = F64(ledger.sign())
  taken = List.filled_by(periods.size, number => {
    Period { day, start, end } = periods[number]
    Taken {
      walk_turn: walked.turns.partition_point(turn => turn.end < end),
      day,
      amounts: List.filled_by(places.size, column => {
        cell = tally.cell(number, column)
        if not cell.has_rows { return without_rows }
        sign * try cell.scaled_to(full[column])
      }),
      lump: lump_of(ledger.rows[start..end]),
    }
  })

  Takings {
    cycle: walked.cycle,
    places: copy places,
    variation: Variation.of(tally, land_by_chance),
    periods: taken,
  }
}
