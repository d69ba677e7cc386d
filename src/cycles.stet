// Gives each row its place in a day, a week or a year, and walks the mixer.
import time
import ./beats { Beat, Tick }
import ./ledger { Ledger, Row }
import ./open_time {
  day_length, is_in_span, is_on_open_weekday, open_among, open_days, round_the_clock, seconds,
  weekday,
}
import ./openings { Opening, weekday_of }
import ./stamps { Second, Stamp }
import ./walk { Dial, PlaceCount, Shove, Spot, follows, total_at }

part even_turns, even_years

pub type Cycle = day | week | year

// The hour, the weekday or the month, counted from 0 at midnight, Monday or January.
pub fn Cycle.place_of(self, at: Stamp) -> Size {
  claim match self {
    :day => 3600 * result <= at.second < 3600 * (result + 1)
    :week => result == weekday(at)
    :year => result + 1 == time.date_of_epoch_day(at.day).month
  }

  match self {
    :day => at.second / 3600
    :week => at.date().weekday() - 1
    :year => at.date().month - 1
  }
}

pub table Cycle.place_count(self) -> Size {
  :day  => 24
  :week => 7
  :year => 12
}

pub fn Cycle.place_name(self, place: Size) -> Text {
  require place < @place_count()
  claim result == english_name(self, place)

  match self {
    :day => "{place.zero_pad(2)}:00"
    :week => stamps.weekday_names[place]
    :year => time.month_names[place]
  }
}

// The names again, so that a slip in the lists that are lettered can't go unnoticed.
pub spec fn english_name(cycle: Cycle, place: Int) -> [u8] {
  match (cycle, place) {
    (:day, 0..=9) => "0" + signed_decimal(place) + ":00"
    (:day, _) => signed_decimal(place) + ":00"
    (:week, 0) => "Monday"
    (:week, 1) => "Tuesday"
    (:week, 2) => "Wednesday"
    (:week, 3) => "Thursday"
    (:week, 4) => "Friday"
    (:week, 5) => "Saturday"
    (:week, _) => "Sunday"
    (:year, 0) => "January"
    (:year, 1) => "February"
    (:year, 2) => "March"
    (:year, 3) => "April"
    (:year, 4) => "May"
    (:year, 5) => "June"
    (:year, 6) => "July"
    (:year, 7) => "August"
    (:year, 8) => "September"
    (:year, 9) => "October"
    (:year, 10) => "November"
    (:year, _) => "December"
  }
}

// The rows from `start` up to `end` fall in one turn of the beater. Turns are counted from the
// first row, so that a file needn't begin on a Monday or in January to hold whole ones.
pub data Turn { start: Size, end: Size }

// Row i is `shoves[i]`, which takes the mixer from `trail[i]` to `trail[i + 1]`. The walk
// `is_complete` if its last turn isn't cut short by the end of the file.
pub data Walk {
  cycle: Cycle,
  shoves: List<Shove>,
  trail: List<Spot>,
  turns: List<Turn>,
  is_complete: Bool,
}

data Placed { turn: Int, shove: Shove }

pub fn Walk.of(ledger: Ledger, cycle: Cycle) -> Walk {
  claim result.cycle == cycle

  // Each row is one shove, with that row's amount, and nothing else moves the mixer.
  claim has_amounts(result.shoves, ledger.rows)
  claim follows(result.trail, result.shoves)

  claim if cycle is :day {
    has_even_days_on_dials(result.shoves, ledger.rows, ledger.opening, ledger.rows.size)
  }

  claim if cycle is :week { is_on_weekdays(result.shoves, ledger.rows, ledger.opening) }
  claim if cycle is :year {
    has_years_on_dials(
      result.shoves,
      ledger.rows,
      years_of(start_of_years(ledger), Beat.due_in(ledger), ledger.opening),
    )
  }

  placed = match cycle {
    :day => place_in_days(ledger.rows, ledger.opening)
    :week => place_in_weeks(ledger.rows, ledger.opening)
    :year =>
      place_in_years(ledger.rows, start_of_years(ledger), Beat.due_in(ledger), ledger.opening)
  }

  var turns = List<Turn>(), start = 0
  for rows in placed.chunks_by(row => row.turn) {
    turns.push(Turn { start, end: start + rows.size })
    start += rows.size
  }

  shoves = placed.map(row => row.shove)
  Walk {
    cycle,
    trail: walk.trail(shoves),
    is_complete: comes_round(ledger, cycle, shoves),
    shoves,
    turns,
  }
}

// Whether the last row's place is just before the first's. Rows with no place don't count.
fn comes_round(ledger: Ledger, cycle: Cycle, shoves: [Shove]) -> Bool {
  first =
    ledger.rows.find_where(row => cycle.has_place_for(ledger.opening, row.at)) else return false
  last = ledger.rows.find_last_where(row => cycle.has_place_for(ledger.opening, row.at)) else first
  (shoves[last].place + 1) % shoves[last].dial.places() == shoves[first].place
}

fn Cycle.has_place_for(self, opening: Opening, at: Stamp) -> Bool {
  claim result
    == (is_on_open_weekday(opening, at) and (self is not :day or is_in_span(opening, at)))

  opening.has_weekday_of(at.day) and (self is not :day or opening.span.has(at.second))
}

pub spec fn has_amounts(shoves: [Shove], rows: [Row]) -> Bool {
  shoves.size == rows.size and every i in 0..rows.size { shoves[i].amount == rows[i].amount }
}

spec fn shoves_of(placed: [Placed]) -> [Shove] { placed.map(row => row.shove) }

// The turns that are over.
pub fn Walk.whole_turns(self) -> [Turn] {
  if @is_complete { @turns } else { @turns[..@turns.size - 1] }
}

// The earliest opening, or else midnight, is straight up. A turn whose rows are evenly spaced has a
// dial with just their places, so that three even shifts go round a triangle, which closes exactly.
// The other turns share a dial that's as coarse as the whole file allows.
fn place_in_days(rows: [Row], opening: Opening) -> List<Placed> {
  claim has_amounts(shoves_of(result), rows)
  claim has_even_days_on_dials(shoves_of(result), rows, opening, rows.size)

  (first, length) = (rows[0].at, opening.span.length())
  zero = opening.place_in_day(first.second)
  var step = length
  for row in rows { step = step.gcd(opening.place_in_day(row.at.second) - zero) }
  shared = ClockFace(opening, first, min(step, length / 2))
  var placed = List<Placed>()
  while placed.size < rows.size {
    invariant placed.size <= rows.size and has_amounts(shoves_of(placed), rows[..placed.size])
    invariant parts_days(rows, opening, placed.size)

    // The claim holds of the days that are done.
    invariant has_even_days_on_dials(shoves_of(placed), rows, opening, placed.size)

    (start, end) = (placed.size, end_of_day(rows, opening, placed.size))
    turn = whole_days(opening, first, rows[start].at)
    face = shared.for_turn(rows, opening, start, end)
    spec earlier = shoves_of(placed)
    placed.append(rows[start..end].map(row => Placed { turn, shove: face.shove(opening, row) }))
    proof one_more_day(earlier, shoves_of(placed), rows, opening, start, end, face)
  }

  placed
}

// A dial with a place every `step` seconds, of which the first is `zero` seconds round the circle.
data ClockFace { dial: Dial, zero: Second, step: Int }

spec fn ClockFace.is_for(self, opening: Opening, first: Stamp, step: Int) -> Bool {
  step > 0
    and @step == step
    and @zero == round_the_clock(opening, first)
    and @dial.places() == day_length(opening) / step
}

fn ClockFace.new(opening: Opening, first: Stamp, step: Int) -> ClockFace {
  require step > 0
  claim result.is_for(opening, first, step)

  (zero, length) = (opening.place_in_day(first.second), opening.span.length())
  ClockFace { dial: Dial(PlaceCount(length / step), F64(zero) / F64(length)), zero, step }
}

// The dial for the turn from row `start` up to `end`, which is this one unless it needs its own.
fn ClockFace.for_turn(self, rows: [Row], opening: Opening, start: Size, end: Size) -> ClockFace {
  require start < end <= rows.size
  proved require @step > 0, @dial.places() == day_length(opening) / @step
  claim result.step > 0
  claim if is_evenly_spaced(rows, opening, start, end) {
    result.is_for(opening, rows[start].at, overnight(rows, opening, start, end))
  }

  spacing = even_spacing(rows, opening, start, end) else return self
  first = rows[start].at
  is_same = spacing == @step and opening.place_in_day(first.second) == @zero
  if is_same { self } else { ClockFace(opening, first, spacing) }
}

fn ClockFace.shove(self, opening: Opening, row: Row) -> Shove {
  place = (opening.place_in_day(row.at.second) - @zero).floor_mod(opening.span.length()) / @step
  Shove { dial: @dial, place, amount: row.amount }
}

fn whole_days(opening: Opening, from: Stamp, to: Stamp) -> Int {
  claim result == turns_between(opening, from, to)

  (opening.seconds_turned(to) - opening.seconds_turned(from)).floor_div(opening.span.length())
}

// The end of the rows that are in the same turn of a day as row `start`. Rows with no place on the
// circle are kept apart, so that one after closing doesn't cost an even day its own dial.
fn end_of_day(rows: [Row], opening: Opening, start: Size) -> Size {
  require start < rows.size
  claim start < result <= rows.size and parts_days(rows, opening, result)
  claim every i in start + 1..result { not parts_days(rows, opening, i) }

  turn = whole_days(opening, rows[0].at, rows[start].at)
  has_place = Cycle.day.has_place_for(opening, rows[start].at)
  for end in start + 1..rows.size {
    if whole_days(opening, rows[0].at, rows[end].at) != turn { return end }
    if Cycle.day.has_place_for(opening, rows[end].at) != has_place { return end }
  }

  rows.size
}

// The seconds from each of these rows' times to the next, if that's the same all round the circle.
fn even_spacing(rows: [Row], opening: Opening, start: Size, end: Size) -> Int? {
  require start < end <= rows.size
  claim (result is not none) == is_evenly_spaced(rows, opening, start, end)
  claim if result is some(spacing) { spacing == overnight(rows, opening, start, end) }

  length = opening.span.length()
  spacing =
    opening.seconds_turned(rows[start].at) + length - opening.seconds_turned(rows[end - 1].at)
  if not (0 < spacing < length) { return none }
  for i in start + 1..end {
    space = opening.seconds_turned(rows[i].at) - opening.seconds_turned(rows[i - 1].at)
    if space != 0 and space != spacing { return none }
  }

  spacing
}

// The first open weekday is straight up, and all of a day's rows shove the same way.
fn place_in_weeks(rows: [Row], opening: Opening) -> List<Placed> {
  require opening.days_a_week() >= 2
  claim has_amounts(shoves_of(result), rows), is_on_weekdays(shoves_of(result), rows, opening)

  dial = Dial(PlaceCount(opening.days_a_week()), 0.0)
  rows.map(row => Placed {
    turn: (row.at.day - rows[0].at.day) / 7,
    shove: shove_on_day(opening, row, dial, 0.0, opening.place_in_week(weekday_of(row.at.day))),
  })
}

// `place` counts the open days before the row's, from the one that's `offset` of a turn round. A
// shut weekday points halfway between the open days on either side.
fn shove_on_day(opening: Opening, row: Row, dial: Dial, offset: F64, place: Size) -> Shove {
  if opening.has_weekday_of(row.at.day) { return Shove { dial, place, amount: row.amount } }
  Shove.toward(offset + (F64(place) - 0.5) / F64(dial.places()), row.amount)
}

// Years run from the first row. But a calendar year's file may begin a few shut days after New
// Year.
pub fn start_of_years(ledger: Ledger) -> Stamp {
  claim result == ledger.rows[0].at or is_new_year(result.day)
  claim open_days(ledger.opening, result.day, ledger.rows[0].at.day) == 0

  first = ledger.first()
  day = new_year_before(first)
  if ledger.opening.days_between(day, first.day) == 0 { Stamp { ..first, day } } else { first }
}

fn new_year_before(at: Stamp) -> time.DayNumber { at.day - at.date().day_of_year() + 1 }

// New Year is straight up. Each turn has a dial with a place for each of its beats, whether that's
// 12 months, 52 or 53 weeks, or 365 or 366 days, or just the days that are open.
fn place_in_years(rows: [Row], first: Stamp, beat: Beat, opening: Opening) -> List<Placed> {
  spec years = years_of(first, beat, opening)
  claim has_amounts(shoves_of(result), rows), has_years_on_dials(shoves_of(result), rows, years)

  // A dial needs two places, so rows that are rarer than that go by their day or their month.
  half_year = match beat.tick {
    :day => 182
    :month => 6
  }

  step = if beat.step <= half_year { beat.step } else { 1 }
  offset = year_offset(beat, first, opening)
  var placed = List<Placed>(), turn = 0, start_tick = 0
  while placed.size < rows.size {
    // Each row that's done has its shove.
    invariant placed.size <= rows.size and has_amounts(shoves_of(placed), rows[..placed.size])
    invariant turn >= 0 and start_tick == ticks_until(first, beat.tick, turn) and start_tick >= 0

    // The rows that are done are in earlier years, so this year's dial is none of theirs.
    invariant every i in 0..placed.size { years.beat_of(rows[i].at) < years.first_beat(turn) }

    // The claim holds of the years that are done.
    invariant has_years_on_dials(shoves_of(placed), rows, years)

    end_tick = start_tick + ticks_in_year(beat, first, turn)
    start = nearest_beat(open_ticks(beat, first, opening, start_tick), step)
    end = nearest_beat(open_ticks(beat, first, opening, end_tick), step)
    dial = Dial(PlaceCount(end - start), offset)
    spec earlier = shoves_of(placed)
    for at, row in rows[placed.size..] {
      invariant placed.size == earlier.size + at
      invariant every i in 0..earlier.size { identical(placed[i].shove, earlier[i]) }
      invariant every i in earlier.size..placed.size {
        placed[i].shove.amount == rows[i].amount
          and years.beat_of(rows[i].at) < end
          and if is_on_open_weekday(opening, rows[i].at) {
            identical(placed[i].shove.dial, dial)
              and placed[i].shove.place == years.beat_of(rows[i].at) - start
          }
      }

      number = open_ticks(beat, first, opening, beat.tick.between(first, row.at)) / step
      if number >= end { break }
      placed.push(Placed { turn, shove: shove_on_day(opening, row, dial, offset, number - start) })
    }

    proof one_more_year(earlier, shoves_of(placed), rows, years, turn, dial)
    turn += 1
    start_tick = end_tick
  }

  placed
}

// How many of this many days or months from `first` have a place in a year.
fn open_ticks(beat: Beat, first: Stamp, opening: Opening, ticks: Int) -> Int {
  claim result
    == if beat.tick is :month { ticks } else { open_days(opening, first.day, first.day + ticks) }

  if beat.tick is :month { ticks } else { opening.days_between(first.day, first.day + ticks) }
}

fn nearest_beat(ticks: Int, step: Int) -> Int { (2 * ticks + step) / (2 * step) }

// The length of the year that begins `turn` years after `first`.
fn ticks_in_year(beat: Beat, first: Stamp, turn: Int) -> Int {
  require turn >= 0

  claim result == ticks_until(first, beat.tick, turn + 1) - ticks_until(first, beat.tick, turn)
  claim result > 0

  if beat.tick is :month { return 12 }
  date = first.date()
  year_of_next_february = date.year + turn + if date.month > 2 { 1 } else { 0 }
  if time.days_in_month(year_of_next_february, 2) == 29 { 366 } else { 365 }
}

// How far round the year this is. A month's row stands in the middle of its month.
fn year_offset(beat: Beat, at: Stamp, opening: Opening) -> F64 {
  match beat.tick {
    :day => F64(opening.days_between(new_year_before(at), at.day))
      / (365.25 * F64(opening.days_a_week()) / 7.0)
    :month => (F64(at.date().month) - 0.5) / 12.0
  }
}
