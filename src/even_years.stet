// Proves that an even year brings the mixer home, leap years included.
part of cycles

// A year whose beats all take the same total ends exactly where it began. The beats are the open
// days, or the file's own days, weeks or months, and `year` counts from 0 at the first of them.
pub proof fn even_year_returns(
  ledger: Ledger,
  years: Years,
  year: Size,
  from: Size,
  to: Size,
  total: Int,
) {
  require from < to <= ledger.rows.size
  require every i in from..to { years.has(year, ledger.rows[i].at) }
  require is_even(
    ledger.rows[from..to],
    years.beats_in(year),
    total,
    at => years.place_in(year, at),
  )
  claim if Walk.of(ledger, :year) returns walked
      and Beat.due_in(ledger) returns beat
      and years == years_of(start_of_years(ledger), beat, ledger.opening) {
    walked.trail[to] == walked.trail[from]
  }

  if Walk.of(ledger, :year) returns walked
      and Beat.due_in(ledger) returns beat
      and years == years_of(start_of_years(ledger), beat, ledger.opening) {
    even_rows_return(walked, ledger.rows, from, to, total, at => years.place_in(year, at))
  }
}

// The same for daily rows, by the calendar alone. If each open day from one anniversary of the
// years' start up to the next takes the same total, and the shut weekdays have no rows, the mixer
// ends those days exactly where it began them.
pub proof fn even_year_of_days_returns(
  ledger: Ledger,
  year: Size,
  start: time.DayNumber,
  end: time.DayNumber,
  from: Size,
  to: Size,
  total: Int,
) {
  spec opening = ledger.opening

  require from < to <= ledger.rows.size, opening.is_stated() or beats.has_days_running(ledger.rows)
  require is_anniversary(start_of_years(ledger), year, start),
    is_anniversary(start_of_years(ledger), year + 1, end)
  require every i in from..to {
    start <= ledger.rows[i].at.day < end and is_on_open_weekday(opening, ledger.rows[i].at)
  }

  require is_even(
    ledger.rows[from..to],
    open_days(opening, start, end),
    total,
    at => open_days(opening, start, at.day),
  )

  claim if Walk.of(ledger, :year) returns walked and Beat.due_in(ledger) returns _ {
    walked.trail[to] == walked.trail[from]
  }

  if Walk.of(ledger, :year) returns walked and Beat.due_in(ledger) returns _ {
    spec years = Years {
      first: start_of_years(ledger),
      beat: Beat { tick: :day, step: 1 },
      opening,
    }

    years_begin_on_anniversaries(years, year, start)
    years_begin_on_anniversaries(years, year + 1, end)
    prove every i in from..to {
      years.has(year, ledger.rows[i].at)
        and is_on_years_dial(walked.shoves, ledger.rows, years, year, i)
        and years.place_in(year, ledger.rows[i].at)
          == open_days(opening, start, ledger.rows[i].at.day)
    } by {
      open_time.open_day_has_a_place(opening, years.first.day, start, end, ledger.rows[i].at)
    }

    even_rows_return(walked, ledger.rows, from, to, total, at => open_days(opening, start, at.day))
  }
}

spec fn is_new_year(day: Int) -> Bool {
  date = time.date_of_epoch_day(day)
  date.month == 1 and date.day == 1
}

spec fn is_anniversary(first: Stamp, year: Int, day: Int) -> Bool {
  (start, date) = (time.date_of_epoch_day(first.day), time.date_of_epoch_day(day))
  date.year == start.year + year and date.month == start.month and date.day == start.day
}

proof fn years_begin_on_anniversaries(years: Years, year: Int, day: time.DayNumber) {
  require years.beat == Beat { tick: :day, step: 1 },
    year >= 0,
    is_anniversary(years.first, year, day)
  claim years.first_beat(year) == open_days(years.opening, years.first.day, day)

  days_until_anniversary(years.first, year, day)
}

proof fn days_until_anniversary(first: Stamp, year: Int, day: time.DayNumber) {
  require year >= 0, is_anniversary(first, year, day)
  claim ticks_until(first, :day, year) == day - first.day and day >= first.day

  time.date_round_trip_from_day(first.day)
  time.date_round_trip_from_day(day)
}

// The years that run from `first`, and their beats, which are numbered from 0 there.
pub data Years { first: Stamp, beat: Beat, opening: Opening }

spec fn years_of(first: Stamp, beat: Beat, opening: Opening) -> Years {
  is_twice_a_year = beat.step <= if beat.tick is :day { 182 } else { 6 }
  Years { first, beat: if is_twice_a_year { beat } else { Beat { ..beat, step: 1 } }, opening }
}

spec fn month_count(at: Stamp) -> Int {
  date = time.date_of_epoch_day(at.day)
  12 * date.year + date.month
}

spec fn Years.beat_of(self, at: Stamp) -> Int {
  match @beat.tick {
    :day => open_days(@opening, @first.day, at.day) / @beat.step
    :month => (month_count(at) - month_count(@first)) / @beat.step
  }
}

spec fn leap_years_before(year: Int) -> Int {
  (year + 3) / 4 - (year + 99) / 100 + (year + 399) / 400
}

// The days or months from `first` to the start of this year.
spec fn ticks_until(first: Stamp, tick: Tick, year: Int) -> Int {
  if tick is :month { return 12 * year }
  date = time.date_of_epoch_day(first.day)
  february = if date.month > 2 { date.year + 1 } else { date.year }
  365 * year + leap_years_before(february + year) - leap_years_before(february)
}

// A year begins at the beat that's nearest to its first day or month.
spec fn Years.first_beat(self, year: Int) -> Int {
  ticks = ticks_until(@first, @beat.tick, year)
  open = if @beat.tick is :month {
    ticks
  } else {
    open_days(@opening, @first.day, @first.day + ticks)
  }

  (2 * open + @beat.step) / (2 * @beat.step)
}

spec fn Years.beats_in(self, year: Int) -> Int { @first_beat(year + 1) - @first_beat(year) }

spec fn Years.place_in(self, year: Int, at: Stamp) -> Int { @beat_of(at) - @first_beat(year) }

spec fn Years.has(self, year: Int, at: Stamp) -> Bool {
  is_on_open_weekday(@opening, at) and 0 <= @place_in(year, at) < @beats_in(year)
}

// The rows of each year share a dial, which has a place for each of that year's beats.
spec fn has_years_on_dials(shoves: [Shove], rows: [Row], years: Years) -> Bool {
  shoves.size <= rows.size and every year: Size {
    every i in 0..shoves.size { is_on_years_dial(shoves, rows, years, year, i) }
  }
}

spec fn is_on_years_dial(shoves: [Shove], rows: [Row], years: Years, year: Int, i: Int) -> Bool {
  require 0 <= i < shoves.size <= rows.size

  if not years.has(year, rows[i].at) { return true }
  shoves[i].place == years.place_in(year, rows[i].at)
    and shoves[i].dial.places() == years.beats_in(year)
    and every j in 0..shoves.size {
      if years.has(year, rows[j].at) { identical(shoves[j].dial, shoves[i].dial) }
    }
}

proof fn years_are_in_order(years: Years, year: Int, later: Int) {
  require 0 <= year <= later
  claim years.first_beat(year) <= years.first_beat(later)

  spec first = years.first
  spec tick = years.beat.tick
  open_time.later_days_count_more(
    years.opening,
    first.day,
    first.day + ticks_until(first, tick, year),
    first.day + ticks_until(first, tick, later),
  )
}

proof fn one_more_year(
  earlier: [Shove],
  shoves: [Shove],
  rows: [Row],
  years: Years,
  turn: Int,
  dial: Dial,
) {
  require turn >= 0, earlier.size <= shoves.size <= rows.size, dial.places() == years.beats_in(turn)
  require has_years_on_dials(earlier, rows, years)
  require every i in 0..earlier.size {
    identical(shoves[i], earlier[i]) and years.beat_of(rows[i].at) < years.first_beat(turn)
  }

  require every i in earlier.size..shoves.size {
    if is_on_open_weekday(years.opening, rows[i].at) {
      identical(shoves[i].dial, dial) and shoves[i].place == years.place_in(turn, rows[i].at)
    }
  }

  claim has_years_on_dials(shoves, rows, years)

  prove every year: Size {
    every i in 0..shoves.size { is_on_years_dial(shoves, rows, years, year, i) }
  } by {
    if year < turn { years_are_in_order(years, year + 1, turn) }
    if year > turn { years_are_in_order(years, turn + 1, year) }
  }
}
