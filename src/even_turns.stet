// Proves that even rows bring the mixer home, in each cycle.
part of cycles

// The total of the rows that `place_of` puts at this place.
spec fn taken_at(rows: [Row], place: Int, place_of: fn(Stamp) -> Int) -> Int {
  rows.sum(row => if place_of(row.at) == place { row.amount } else { 0 })
}

spec fn is_even(rows: [Row], places: Int, total: Int, place_of: fn(Stamp) -> Int) -> Bool {
  every place in 0..places { taken_at(rows, place, place_of) == total }
}

// From 0 for Monday. Day 0 was a Thursday.
pub spec fn weekday(at: Stamp) -> Int { (at.day + 3).floor_mod(7) }

// Any stretch of rows in which the seven weekdays take the same total ends exactly where it began.
pub proof fn even_week_returns(ledger: Ledger, from: Size, to: Size, total: Int) {
  require from < to <= ledger.rows.size
  require is_even(ledger.rows[from..to], 7, total, weekday)
  claim if Walk.of(ledger, :week) returns walked { walked.trail[to] == walked.trail[from] }

  if Walk.of(ledger, :week) returns walked {
    even_rows_return(walked, ledger.rows, from, to, total, weekday)
  }
}

spec fn is_on_weekdays(shoves: [Shove], rows: [Row]) -> Bool {
  shoves.size == rows.size and is_on_one_dial(shoves, rows, 0, rows.size, 7, weekday)
}

// The rows from `from` up to `to` share a dial, and each shoves toward the place that `place_of`
// gives it.
spec fn is_on_one_dial(
  shoves: [Shove],
  rows: [Row],
  from: Int,
  to: Int,
  places: Int,
  place_of: fn(Stamp) -> Int,
) -> Bool {
  0 <= from and to <= shoves.size and to <= rows.size and every i in from..to {
    identical(shoves[i].dial, shoves[from].dial)
      and shoves[i].dial.places() == places
      and shoves[i].place == place_of(rows[i].at)
  }
}

proof fn even_rows_return(
  walked: Walk,
  rows: [Row],
  from: Size,
  to: Size,
  total: Int,
  place_of: fn(Stamp) -> Int,
) {
  require from < to <= rows.size,
    has_amounts(walked.shoves, rows),
    follows(walked.trail, walked.shoves)

  spec places = walked.shoves[from].dial.places()

  require is_on_one_dial(walked.shoves, rows, from, to, places, place_of)
  require is_even(rows[from..to], places, total, place_of)

  claim walked.trail[to] == walked.trail[from]

  prove every place in 0..places { total_at(walked.shoves, from, to, place) == total } by {
    totals_agree(walked.shoves, rows, from, to, place, place_of)
  }

  walk.even_turn_returns(walked.trail, walked.shoves, from, to, total)
}

proof fn totals_agree(
  shoves: [Shove],
  rows: [Row],
  from: Size,
  to: Size,
  place: Int,
  place_of: fn(Stamp) -> Int,
) {
  require from <= to <= rows.size, has_amounts(shoves, rows)
  require every i in from..to { shoves[i].place == place_of(rows[i].at) }
  claim total_at(shoves, from, to, place) == taken_at(rows[from..to], place, place_of)

  if from < to { totals_agree(shoves, rows, from, to - 1, place, place_of) }
}
