// Adds up what each place took in each turn, allowing for the rows that are missing.
//
// A place may have many rows, and lose only some. A lost Saturday morning is worth more than a lost
// Monday night, so the rows that are left are scaled up by what the lost ones usually take. That's
// only for comparing habits, and never reaches the trail.
import math
import ./cycles { Cycle, Turn, Walk }
import ./ledger { Ledger, Row }
import ./openings { Hours, Opening }
import ./stamps { Stamp }
import ./timed_ledger { TimedLedger }
import ./timetables { Timetable }

// What each place took in the turn that began on `day`, or none where the rows don't say. Its last
// row is in the walk's turn `turn`. It has a `lump` if the file's trade is lumpy (see Habit).
pub data Taken { turn: Size, day: Int, amounts: List<F64?>, lump: F64? }

// A turn's amounts are in the order of `places`. A place that never has a row isn't listed.
pub data Takings { cycle: Cycle, places: List<Size>, turns: List<Taken> }

pub fn Takings.of(timed: TimedLedger, walked: Walk) -> Takings {
  slots = Slots { cycle: walked.cycle, timetable: timed.timetable }
  ledger = timed.aligned()
  places = Set.of(ledger.rows.map(row => walked.cycle.place_of(row.at))).keys().sorted()

  // The walk's day may begin at noon, but then a busy Sunday would look like a busy morning.
  first_hour = if walked.cycle is :day { first_trading_hour(places) } else { 0 }
  spans = if walked.cycle is :day { trading_days(ledger.rows, first_hour) } else { walked.turns }

  entries = list_entries(ledger, spans, slots, places)
  cells = add_up(entries, spans.size * places.size, slots.count())
  full = List.filled_by(places.size, column => full_weight(cells, column, places.size))
  without_rows: F64? = if slots.are_single_sales(ledger, places) { 0.0 } else { none }
  is_lumpy = slots.are_hours_by_chance() or do_signs_flip(cells, places.size)

  // A file of outgoings has shares too.
  sign = F64(ledger.sign())
  turns = List.filled_by(spans.size, number => {
    Turn { start, end } = spans[number]
    Taken {
      turn: walked.turns.partition_point(turn => turn.end < end),
      day: trading_day(ledger.rows[start].at, first_hour),
      amounts: List.filled_by(places.size, column => {
        cell = cells[number * places.size + column]
        if not cell.has_rows { return without_rows }
        sign * try cell.scaled_to(full[column])
      }),
      lump: if is_lumpy { lump_of(ledger.rows[start..end]) } else { none },
    }
  })

  var takings = Takings { cycle: walked.cycle, places, turns }
  if walked.cycle is :day and ledger.opening.is_stated() {
    takings.forget_shut_hours(ledger.opening, first_hour)
  }

  takings
}

// A shut hour says nothing about a habit, and nor does one that's open for an unusual part.
fn Takings.forget_shut_hours(edit self, opening: Opening, first_hour: Size) {
  usual = @places.map(hour => usual_seconds_open(opening, hour))
  for edit turn in @turns {
    for column, hour in @places {
      day = if hour < first_hour { turn.day + 1 } else { turn.day }
      if seconds_open(opening.hours_on(day), hour) != usual[column] { turn.amounts[column] = none }
    }
  }
}

fn seconds_open(opening_hours: Hours?, hour: Size) -> Int {
  hours = opening_hours else return 0
  max(min(hours.closes, 3600 * (hour + 1)) - max(hours.opens, 3600 * hour), 0)
}

// The commonest among the weekdays that are open in this hour, or in a tie the longest.
fn usual_seconds_open(opening: Opening, hour: Size) -> Int? {
  parts = opening.week.map(hours => seconds_open(hours, hour)).filter(part => part > 0)
  parts.max_by(part => (parts.count(other => other == part), part))
}

// The hour after the longest lull. The lull that takes in midnight counts double, so that only a
// shop that trades through the night has days that aren't the calendar's.
fn first_trading_hour(hours: [Size]) -> Size {
  overnight = hours[0] + 24 - hours[hours.size - 1]
  lulls =
    List.filled_by(hours.size, i => if i == 0 { 2 * overnight } else { hours[i] - hours[i - 1] })
  hours[lulls.find_max_by(lull => lull) else panic("there's a row")]
}

fn trading_day(at: Stamp, first_hour: Size) -> Int {
  if at.second < 3600 * first_hour { at.day - 1 } else { at.day }
}

fn trading_days(rows: [Row], first_hour: Size) -> List<Turn> {
  var days = List<Turn>(), start = 0
  for alike in rows.chunks_by(row => trading_day(row.at, first_hour)) {
    days.push(Turn { start, end: start + alike.size })
    start += alike.size
  }

  days
}

// The part of these rows' trade that one makes up, on average. A large one counts for more.
fn lump_of(rows: [Row]) -> F64 {
  total = math.sum_of(rows, row => F64(row.amount).abs())
  if total == 0.0 { 0.0 } else { math.sum_of(rows, row => (F64(row.amount) / total).powi(2)) }
}

// How busy a month was, beside what the rows that it has usually take. By chance, `rate` has a
// standard deviation of `error`.
pub data Pace { rate: F64, error: F64 }

pub fn paces(timed: TimedLedger, months: [Turn]) -> List<Pace> {
  slots = Slots { cycle: :year, timetable: timed.timetable }
  places = List.filled_by(Cycle.year.place_count(), place => Size(place))
  entries = list_entries(timed.written, months, slots, places)
  cells = add_up(entries, months.size * places.size, slots.count())
  entries.chunks_by(entry => entry.cell).map(month => {
    Cell { size, weight, .. } = cells[month[0].cell]
    if size == 0.0 { return Pace { rate: 0.0, error: 0.0 } }
    Pace { rate: size / weight, error: spread_of_total(month) / weight }
  })
}

// The standard deviation of these entries' total size, going by how each slot differs from week to
// week. It's 0 if no slot comes twice.
fn spread_of_total(entries: [Entry]) -> F64 {
  var latest = Map<Size, F64>(), variances = List<F64>()
  for entry in entries {
    size = entry.amount.abs()
    if latest.get(entry.slot) is some(earlier) { variances.push((size - earlier).powi(2) / 2.0) }
    latest[entry.slot] = size
  }

  if variances.is_empty() { return 0.0 }
  (math.sum(variances) * F64(entries.size) / F64(variances.size)).sqrt()
}

// A row's slot is its group, which is its weekday or in the day cycle its hour, and its time in the
// timetable. Each group's last slot is for all the rows that weren't due.
type Slots { cycle: Cycle, timetable: Timetable }

fn Slots.per_group(self) -> Size { @timetable.times.size + 1 }

fn Slots.count(self) -> Size { Cycle.day.place_count() * @per_group() }

fn Slots.group_of(self, at: Stamp) -> Size {
  if @cycle is :day { Cycle.day.place_of(at) } else { Cycle.week.place_of(at) }
}

fn Slots.last_in_group(self, at: Stamp) -> Size { (@group_of(at) + 1) * @per_group() - 1 }

fn Slots.slot_of(self, at: Stamp) -> Size {
  due = @timetable.find(at.second) else return @last_in_group(at)
  @group_of(at) * @per_group() + due
}

fn Slots.are_hours_by_chance(self) -> Bool { @cycle is :day and @timetable.times.is_empty() }

// In a log of single sales, no row is due, so an hour without one took nothing. Its times are finer
// than hours, or else they often repeat.
fn Slots.are_single_sales(self, ledger: Ledger, hours: [Size]) -> Bool {
  if not @are_hours_by_chance() or not ledger.blanks.is_empty() { return false }
  if Set.of(ledger.rows.map(row => row.at.second)).size > hours.size { return true }
  repeats = ledger.rows.size - ledger.rows.chunks_by(row => row.at).size
  10 * repeats > ledger.rows.chunks_by(row => row.at.day).size
}

// What one slot took on one day. A cell is one place in one turn.
data Entry { cell: Size, slot: Size, amount: F64 }

fn list_entries(ledger: Ledger, turns: [Turn], slots: Slots, places: [Size]) -> List<Entry> {
  var blanks = Map<(Int, Int), Int>(), entries = List<Entry>()
  for at in ledger.blanks { blanks.increment((at.day, slots.slot_of(at))) }
  for number, turn in turns {
    rows = ledger.rows[turn.start..turn.end]
    for group in rows.chunks_by(row => (row.at.day, slots.group_of(row.at))) {
      at = group[0].at
      cell =
        number * places.size + (places.find(slots.cycle.place_of(at)) else panic("it has a row"))
      var slotted = group.map(row => (slots.slot_of(row.at), F64(row.amount)))
      slotted.sort_by_int(((slot, _)) => slot)
      for alike in slotted.chunks_by(((slot, _)) => slot) {
        // A blank among a slot's rows is taken to be like the rest.
        slot = alike[0].0
        written = alike.size + (blanks.get((at.day, slot)) else 0)
        mean = math.sum_of(alike, ((_, amount)) => amount) / F64(alike.size)
        entries.push(Entry { cell, slot, amount: mean * F64(written) })
      }

      // Rows that weren't due can't be missing, except as blanks.
      last = slots.last_in_group(at)
      if entries.last()?.slot != last and not blanks.has((at.day, last)) {
        entries.push(Entry { cell, slot: last, amount: 0.0 })
      }
    }
  }

  entries
}

// `size` ignores the amounts' signs, and `weight` is what the same slots usually take.
data Cell { has_rows: Bool = false, amount: F64 = 0.0, size: F64 = 0.0, weight: F64 = 0.0 }

const max_fitting_rounds = 12

fn add_up(entries: [Entry], cell_count: Size, slot_count: Size) -> List<Cell> {
  var cells = List.filled(cell_count, Cell {}), slot_sizes = List.filled(slot_count, 0.0)
  for entry in entries {
    edit cell = cells[entry.cell]
    cell.has_rows = true
    cell.amount += entry.amount
    cell.size += entry.amount.abs()
    cell.weight += 1.0
    slot_sizes[entry.slot] += entry.amount.abs()
  }

  // A slot's plain mean would be too low if it was missing while trade was high. So how busy each
  // cell was, and what each slot usually takes, are worked out from each other by turns.
  var usual = List.filled(slot_count, 1.0)
  for _ in 0..max_fitting_rounds {
    var levels = List.filled(slot_count, 0.0)
    for entry in entries {
      cell = cells[entry.cell]
      if cell.size > 0.0 { levels[entry.slot] += cell.size / cell.weight }
    }

    var has_settled = true
    for slot, level in levels {
      if level == 0.0 { continue }
      fitted = slot_sizes[slot] / level
      if (fitted - usual[slot]).abs() > 1e-9 * fitted { has_settled = false }
      usual[slot] = fitted
    }

    if has_settled { break }
    for edit cell in cells { cell.weight = 0.0 }
    for entry in entries { cells[entry.cell].weight += usual[entry.slot] }
  }

  cells
}

// A place's weight when it has its usual rows. That's the mean of its fuller half, since the very
// fullest may be one late opening, and a month has four Saturdays about as often as five.
fn full_weight(cells: [Cell], column: Size, columns: Size) -> F64 {
  var weights = List<F64>()
  for i in column..cells.size by columns {
    if cells[i].has_rows { weights.push(cells[i].weight) }
  }

  weights.sort_by(weight => weight)
  fuller = weights[weights.size / 2..]
  math.sum(fuller) / F64(fuller.size)
}

// Whether places often gain in one turn and lose in the next. Their amounts are then what's left of
// larger ones, and a small place varies more for its size.
fn do_signs_flip(cells: [Cell], columns: Size) -> Bool {
  var steps = 0, flips = 0
  for i in columns..cells.size {
    (before, after) = (cells[i - columns], cells[i])
    if before.has_rows and after.has_rows { steps += 1 }
    if before.amount * after.amount < 0.0 { flips += 1 }
  }

  20 * flips > steps
}

// If most of the trade is missing, the rest is too little to go by.
fn Cell.scaled_to(self, full: F64) -> F64? {
  if @weight < full / 2.0 { none } else if @size == 0.0 { 0.0 } else { @amount * full / @weight }
}
