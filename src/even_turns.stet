// Proves that even rows bring the mixer home, in each cycle.
part of cycles

// The total of the rows that `place_of` puts at this place.
spec fn taken_at(rows: [Row], place: Int, place_of: fn(Stamp) -> Int) -> Int {
  rows.sum(row => if place_of(row.at) == place { row.amount } else { 0 })
}

spec fn is_even(rows: [Row], places: Int, total: Int, place_of: fn(Stamp) -> Int) -> Bool {
  every place in 0..places { taken_at(rows, place, place_of) == total }
}

// From 0 for Monday. Day 0 was a Thursday.
pub spec fn weekday(at: Stamp) -> Int { (at.day + 3).floor_mod(7) }

spec fn is_on_open_weekday(opening: Opening, at: Stamp) -> Bool {
  opening.week[weekday(at)] is not none
}

// How many of the first `count` weekdays from Monday are open.
spec fn open_among(opening: Opening, count: Int) -> Int {
  require 0 <= count <= 7

  opening.week[..count].count(hours => hours is not none)
}

// Numbers the days on open weekdays, from the Monday before day 0.
spec fn open_day_number(opening: Opening, day: Int) -> Int {
  (day + 3).floor_div(7) * open_among(opening, 7) + open_among(opening, (day + 3).floor_mod(7))
}

spec fn open_days(opening: Opening, from: Int, to: Int) -> Int {
  open_day_number(opening, to) - open_day_number(opening, from)
}

// So a day on an open weekday has one place, and a day on a shut one has none.
pub proof fn open_days_count_once(opening: Opening, at: Stamp) {
  claim open_days(opening, at.day, at.day + 1)
    == if is_on_open_weekday(opening, at) { 1 } else { 0 }
}

// Any stretch of rows in which the open weekdays take the same total, and the shut ones have no
// rows, ends exactly where it began.
pub proof fn even_week_returns(ledger: Ledger, from: Size, to: Size, total: Int) {
  spec opening = ledger.opening

  require from < to <= ledger.rows.size
  require every i in from..to { is_on_open_weekday(opening, ledger.rows[i].at) }
  require is_even(
    ledger.rows[from..to],
    open_among(opening, 7),
    total,
    at => open_among(opening, weekday(at)),
  )

  claim if Walk.of(ledger, :week) returns walked { walked.trail[to] == walked.trail[from] }

  if Walk.of(ledger, :week) returns walked {
    even_rows_return(walked, ledger.rows, from, to, total, at => open_among(opening, weekday(at)))
  }
}

// The rows on open weekdays share a dial, which has a place for each of those.
spec fn is_on_weekdays(shoves: [Shove], rows: [Row], opening: Opening) -> Bool {
  shoves.size == rows.size and every i in 0..rows.size {
    if is_on_open_weekday(opening, rows[i].at) {
      shoves[i].place == open_among(opening, weekday(rows[i].at))
        and shoves[i].dial.places() == open_among(opening, 7)
        and every j in 0..rows.size {
          if is_on_open_weekday(opening, rows[j].at) { identical(shoves[j].dial, shoves[i].dial) }
        }
    }
  }
}

// A turn of a day whose times are evenly spaced round the clock, and all take the same total, ends
// exactly where it began. It doesn't matter what times the rest of the file has.
pub proof fn even_day_returns(
  ledger: Ledger,
  from: Size,
  to: Size,
  first: Stamp,
  spacing: Int,
  total: Int,
) {
  require is_one_day(ledger.rows, from, to), is_evenly_spaced(ledger.rows, from, to)
  require first == ledger.rows[from].at, spacing == overnight(ledger.rows, from, to)

  require is_even(
    ledger.rows[from..to],
    seconds_per_day / spacing,
    total,
    at => shift(first, spacing, at),
  )

  claim if Walk.of(ledger, :day) returns walked { walked.trail[to] == walked.trail[from] }

  if Walk.of(ledger, :day) returns walked {
    even_rows_return(walked, ledger.rows, from, to, total, at => shift(first, spacing, at))
  }
}

spec fn seconds(at: Stamp) -> Int { at.day * seconds_per_day + at.second }

// Whether one turn of a day ends before row `i`, and another begins. They count from the first row.
spec fn parts_days(rows: [Row], i: Int) -> Bool {
  i <= 0
    or i >= rows.size
    or (seconds(rows[i - 1].at) - seconds(rows[0].at)).floor_div(seconds_per_day)
      != (seconds(rows[i].at) - seconds(rows[0].at)).floor_div(seconds_per_day)
}

spec fn is_one_day(rows: [Row], from: Int, to: Int) -> Bool {
  0 <= from < to <= rows.size
    and parts_days(rows, from)
    and parts_days(rows, to)
    and every i in from + 1..to { not parts_days(rows, i) }
}

// The seconds from the last of these rows round to the first one's time on the next day.
spec fn overnight(rows: [Row], from: Int, to: Int) -> Int {
  require 0 <= from < to <= rows.size

  seconds(rows[from].at) + seconds_per_day - seconds(rows[to - 1].at)
}

// There are two times or more, and each is as far from the next. Several rows may share a time.
spec fn is_evenly_spaced(rows: [Row], from: Int, to: Int) -> Bool {
  require 0 <= from < to <= rows.size

  0 < overnight(rows, from, to) < seconds_per_day and every i in from + 1..to {
    rows[i].at == rows[i - 1].at
      or seconds(rows[i].at) - seconds(rows[i - 1].at) == overnight(rows, from, to)
  }
}

// Which of a day's evenly spaced times this is, from 0 for that of `first`.
spec fn shift(first: Stamp, spacing: Int, at: Stamp) -> Int {
  if spacing <= 0 { return 0 }
  (at.second - first.second).floor_mod(seconds_per_day) / spacing
}

spec fn is_day_on_a_dial(shoves: [Shove], rows: [Row], from: Int, to: Int) -> Bool {
  if not (is_one_day(rows, from, to) and is_evenly_spaced(rows, from, to)) { return true }
  (first, spacing) = (rows[from].at, overnight(rows, from, to))
  is_on_one_dial(shoves, rows, from, to, seconds_per_day / spacing, at => shift(first, spacing, at))
}

// Each evenly spaced day in the first `count` rows has a dial with just its own places.
spec fn has_even_days_on_dials(shoves: [Shove], rows: [Row], count: Int) -> Bool {
  every to in 1..count + 1 {
    every from in 0..to { is_day_on_a_dial(shoves, rows, from, to) }
  }
}

proof fn one_more_day(
  earlier: [Shove],
  shoves: [Shove],
  rows: [Row],
  start: Size,
  end: Size,
  face: ClockFace,
) {
  require is_one_day(rows, start, end), earlier.size == start, shoves.size == end, face.step > 0
  require has_even_days_on_dials(earlier, rows, start)
  require every i in 0..start { identical(shoves[i], earlier[i]) }
  require if is_evenly_spaced(rows, start, end) {
    face.is_for(rows[start].at, overnight(rows, start, end))
  }

  require every i in start..end {
    identical(shoves[i].dial, face.dial)
      and shoves[i].place == (rows[i].at.second - face.zero).floor_mod(seconds_per_day) / face.step
  }

  claim has_even_days_on_dials(shoves, rows, end)
}

// The rows from `from` up to `to` share a dial, and each shoves toward the place that `place_of`
// gives it.
spec fn is_on_one_dial(
  shoves: [Shove],
  rows: [Row],
  from: Int,
  to: Int,
  places: Int,
  place_of: fn(Stamp) -> Int,
) -> Bool {
  0 <= from and to <= shoves.size and to <= rows.size and every i in from..to {
    identical(shoves[i].dial, shoves[from].dial)
      and shoves[i].dial.places() == places
      and shoves[i].place == place_of(rows[i].at)
  }
}

proof fn even_rows_return(
  walked: Walk,
  rows: [Row],
  from: Size,
  to: Size,
  total: Int,
  place_of: fn(Stamp) -> Int,
) {
  require from < to <= rows.size,
    has_amounts(walked.shoves, rows),
    follows(walked.trail, walked.shoves)

  spec places = walked.shoves[from].dial.places()

  require is_on_one_dial(walked.shoves, rows, from, to, places, place_of)
  require is_even(rows[from..to], places, total, place_of)

  claim walked.trail[to] == walked.trail[from]

  prove every place in 0..places { total_at(walked.shoves, from, to, place) == total } by {
    totals_agree(walked.shoves, rows, from, to, place, place_of)
  }

  walk.even_turn_returns(walked.trail, walked.shoves, from, to, total)
}

proof fn totals_agree(
  shoves: [Shove],
  rows: [Row],
  from: Size,
  to: Size,
  place: Int,
  place_of: fn(Stamp) -> Int,
) {
  require from <= to <= rows.size, has_amounts(shoves, rows)
  require every i in from..to { shoves[i].place == place_of(rows[i].at) }
  claim total_at(shoves, from, to, place) == taken_at(rows[from..to], place, place_of)

  if from < to { totals_agree(shoves, rows, from, to - 1, place, place_of) }
}
