// Proves that even rows bring the mixer home, in each cycle.
part of cycles

// The total of the rows that `place_of` puts at this place.
spec fn taken_at(rows: [Row], place: Int, place_of: fn(Stamp) -> Int) -> Int {
  rows.sum(row => if place_of(row.at) == place { row.amount } else { 0 })
}

spec fn is_even(rows: [Row], places: Int, total: Int, place_of: fn(Stamp) -> Int) -> Bool {
  every place in 0..places { taken_at(rows, place, place_of) == total }
}

// Any stretch of rows in which the open weekdays take the same total, and the shut ones have no
// rows, ends exactly where it began.
pub proof fn even_week_returns(ledger: Ledger, from: Size, to: Size, total: Int) {
  spec opening = ledger.opening

  require from < to <= ledger.rows.size
  require every i in from..to { is_on_open_weekday(opening, ledger.rows[i].at) }
  require is_even(
    ledger.rows[from..to],
    open_among(opening, 7),
    total,
    at => open_among(opening, weekday(at)),
  )

  claim if Walk.of(ledger, :week) returns walked { walked.trail[to] == walked.trail[from] }

  if Walk.of(ledger, :week) returns walked {
    even_rows_return(walked, ledger.rows, from, to, total, at => open_among(opening, weekday(at)))
  }
}

// The rows on open weekdays share a dial, which has a place for each of those.
spec fn is_on_weekdays(shoves: [Shove], rows: [Row], opening: Opening) -> Bool {
  shoves.size == rows.size and every i in 0..rows.size {
    if is_on_open_weekday(opening, rows[i].at) {
      shoves[i].place == open_among(opening, weekday(rows[i].at))
        and shoves[i].dial.places() == open_among(opening, 7)
        and every j in 0..rows.size {
          if is_on_open_weekday(opening, rows[j].at) { identical(shoves[j].dial, shoves[i].dial) }
        }
    }
  }
}

// A turn of a day whose times are evenly spaced round its circle, and all take the same total, ends
// exactly where it began. It doesn't matter what times the rest of the file has.
pub proof fn even_day_returns(
  ledger: Ledger,
  from: Size,
  to: Size,
  first: Stamp,
  spacing: Int,
  total: Int,
) {
  spec opening = ledger.opening

  require is_one_day(ledger.rows, opening, from, to),
    is_evenly_spaced(ledger.rows, opening, from, to)
  require first == ledger.rows[from].at, spacing == overnight(ledger.rows, opening, from, to)

  require is_even(
    ledger.rows[from..to],
    day_length(opening) / spacing,
    total,
    at => shift(opening, first, spacing, at),
  )

  claim if Walk.of(ledger, :day) returns walked { walked.trail[to] == walked.trail[from] }

  if Walk.of(ledger, :day) returns walked {
    even_rows_return(walked, ledger.rows, from, to, total, at => shift(opening, first, spacing, at))
  }
}

// Which turn of a day row `i` is in, from 0 at the first row, and whether it's on the circle.
spec fn day_of(rows: [Row], opening: Opening, i: Int) -> (Int, Bool) {
  require 0 <= i < rows.size

  at = rows[i].at
  (
    turns_between(opening, rows[0].at, at),
    is_on_open_weekday(opening, at) and is_in_span(opening, at),
  )
}

spec fn turns_between(opening: Opening, from: Stamp, to: Stamp) -> Int {
  opaque
  (seconds(opening, to) - seconds(opening, from)).floor_div(day_length(opening))
}

// Whether one turn of a day ends before row `i`, or the rows leave the circle or come back to it.
spec fn parts_days(rows: [Row], opening: Opening, i: Int) -> Bool {
  i <= 0 or i >= rows.size or day_of(rows, opening, i - 1) != day_of(rows, opening, i)
}

spec fn is_one_day(rows: [Row], opening: Opening, from: Int, to: Int) -> Bool {
  0 <= from < to <= rows.size
    and parts_days(rows, opening, from)
    and parts_days(rows, opening, to)
    and every i in from + 1..to { not parts_days(rows, opening, i) }
}

// The seconds from the last of these rows round to the first one's time on the next day.
spec fn overnight(rows: [Row], opening: Opening, from: Int, to: Int) -> Int {
  require 0 <= from < to <= rows.size

  seconds(opening, rows[from].at) + day_length(opening) - seconds(opening, rows[to - 1].at)
}

// There are two times or more, and each is as far from the next. Several rows may share a time.
spec fn is_evenly_spaced(rows: [Row], opening: Opening, from: Int, to: Int) -> Bool {
  require 0 <= from < to <= rows.size

  0 < overnight(rows, opening, from, to) < day_length(opening) and every i in from + 1..to {
    space = seconds(opening, rows[i].at) - seconds(opening, rows[i - 1].at)
    space == 0 or space == overnight(rows, opening, from, to)
  }
}

// Which of a day's evenly spaced times this is, from 0 for that of `first`.
spec fn shift(opening: Opening, first: Stamp, spacing: Int, at: Stamp) -> Int {
  if spacing <= 0 { return 0 }
  (round_the_clock(opening, at) - round_the_clock(opening, first)).floor_mod(day_length(opening))
    / spacing
}

spec fn is_day_on_a_dial(
  shoves: [Shove],
  rows: [Row],
  opening: Opening,
  from: Int,
  to: Int,
) -> Bool {
  if not (is_one_day(rows, opening, from, to) and is_evenly_spaced(rows, opening, from, to)) {
    return true
  }

  (first, spacing) = (rows[from].at, overnight(rows, opening, from, to))
  is_on_one_dial(
    shoves,
    rows,
    from,
    to,
    day_length(opening) / spacing,
    at => shift(opening, first, spacing, at),
  )
}

// Each evenly spaced day in the first `count` rows has a dial with just its own places.
spec fn has_even_days_on_dials(shoves: [Shove], rows: [Row], opening: Opening, count: Int) -> Bool {
  every to in 1..count + 1 {
    every from in 0..to { is_day_on_a_dial(shoves, rows, opening, from, to) }
  }
}

proof fn one_more_day(
  earlier: [Shove],
  shoves: [Shove],
  rows: [Row],
  opening: Opening,
  start: Size,
  end: Size,
  face: ClockFace,
) {
  require is_one_day(rows, opening, start, end),
    earlier.size == start,
    shoves.size == end,
    face.step > 0
  require has_even_days_on_dials(earlier, rows, opening, start)
  require every i in 0..start { identical(shoves[i], earlier[i]) }
  require if is_evenly_spaced(rows, opening, start, end) {
    face.is_for(opening, rows[start].at, overnight(rows, opening, start, end))
  }

  require every i in start..end {
    identical(shoves[i].dial, face.dial)
      and shoves[i].place
        == (round_the_clock(opening, rows[i].at) - face.zero).floor_mod(day_length(opening))
          / face.step
  }

  claim has_even_days_on_dials(shoves, rows, opening, end)
}

// The rows from `from` up to `to` share a dial, and each shoves toward the place that `place_of`
// gives it.
spec fn is_on_one_dial(
  shoves: [Shove],
  rows: [Row],
  from: Int,
  to: Int,
  places: Int,
  place_of: fn(Stamp) -> Int,
) -> Bool {
  0 <= from and to <= shoves.size and to <= rows.size and every i in from..to {
    identical(shoves[i].dial, shoves[from].dial)
      and shoves[i].dial.places() == places
      and shoves[i].place == place_of(rows[i].at)
  }
}

proof fn even_rows_return(
  walked: Walk,
  rows: [Row],
  from: Size,
  to: Size,
  total: Int,
  place_of: fn(Stamp) -> Int,
) {
  require from < to <= rows.size,
    has_amounts(walked.shoves, rows),
    follows(walked.trail, walked.shoves)

  spec places = walked.shoves[from].dial.places()

  require is_on_one_dial(walked.shoves, rows, from, to, places, place_of)
  require is_even(rows[from..to], places, total, place_of)

  claim walked.trail[to] == walked.trail[from]

  prove every place in 0..places { total_at(walked.shoves, from, to, place) == total } by {
    totals_agree(walked.shoves, rows, from, to, place, place_of)
  }

  walk.even_turn_returns(walked.trail, walked.shoves, from, to, total)
}

proof fn totals_agree(
  shoves: [Shove],
  rows: [Row],
  from: Size,
  to: Size,
  place: Int,
  place_of: fn(Stamp) -> Int,
) {
  require from <= to <= rows.size, has_amounts(shoves, rows)
  require every i in from..to { shoves[i].place == place_of(rows[i].at) }
  claim total_at(shoves, from, to, place) == taken_at(rows[from..to], place, place_of)

  if from < to { totals_agree(shoves, rows, from, to - 1, place, place_of) }
}
