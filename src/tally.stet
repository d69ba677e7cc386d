// Adds up what each place took in each period, allowing for the rows that are missing.
//
// A place may have many rows, and lose only some. A lost Saturday morning is worth more than a lost
// Monday night, so the rows that are left are scaled up by what the lost ones usually take. That's
// only for the bunting, and never reaches the trail.
import math
import ./cycles { Cycle }
import ./ledger { Ledger }
import ./stamps { Stamp }
import ./timetables { Timetable }

// A turn of the beater, a trading day or a month. It begins on `day`, and has the rows from `start`
// up to `end`.
pub data Period { day: Int, start: Size, end: Size }

// One place in one period. `size` ignores the amounts' signs, and `weight` is what the same slots
// usually take.
pub data Cell { has_rows: Bool = false, amount: F64 = 0.0, size: F64 = 0.0, weight: F64 = 0.0 }

// What one slot took on one day.
pub data Entry { cell: Size, slot: Size, amount: F64 }

// `cells` runs period by period, with a column for each place.
pub type Tally {
  pub readonly entries: List<Entry>,
  pub readonly cells: List<Cell>,
  pub readonly columns: Size,
}

// `places` has to include the place of each of the periods' rows.
pub fn Tally.of(
  ledger: Ledger,
  timetable: Timetable,
  cycle: Cycle,
  periods: [Period],
  places: [Size],
) -> Tally {
  slots = Slots { cycle, timetable }
  entries = list_entries(ledger, periods, slots, places)
  Tally {
    cells: add_up(entries, periods.size * places.size, slots.count()),
    entries,
    columns: places.size,
  }
}

pub fn Tally.cell(self, period: Size, column: Size) -> Cell { @cells[period * @columns + column] }

// A row's slot is its group, which is its weekday or in the day cycle its hour, and its time in the
// timetable. Each group's last slot is for all the rows that weren't due.
type Slots { cycle: Cycle, timetable: Timetable }

fn Slots.per_group(self) -> Size { @timetable.times.size + 1 }

fn Slots.count(self) -> Size { Cycle.day.place_count() * @per_group() }

fn Slots.group_of(self, at: Stamp) -> Size {
  if @cycle is :day { Cycle.day.place_of(at) } else { Cycle.week.place_of(at) }
}

fn Slots.last_in_group(self, at: Stamp) -> Size { (@group_of(at) + 1) * @per_group() - 1 }

fn Slots.slot_of(self, at: Stamp) -> Size {
  due = @timetable.find(at.second) else return @last_in_group(at)
  @group_of(at) * @per_group() + due
}

fn list_entries(ledger: Ledger, periods: [Period], slots: Slots, places: [Size]) -> List<Entry> {
  var blanks = Map<(Int, Int), Int>(), entries = List<Entry>()
  for at in ledger.blanks { blanks.increment((at.day, slots.slot_of(at))) }
  for number, period in periods {
    rows = ledger.rows[period.start..period.end]
    for group in rows.chunks_by(row => (row.at.day, slots.group_of(row.at))) {
      at = group[0].at
      cell =
        number * places.size + (places.find(slots.cycle.place_of(at)) else panic("it has a row"))
      var slotted = group.map(row => (slots.slot_of(row.at), F64(row.amount)))
      slotted.sort_by_int(((slot, _)) => slot)
      for alike in slotted.chunks_by(((slot, _)) => slot) {
        // A blank among a slot's rows is taken to be like the rest.
        slot = alike[0].0
        written = alike.size + (blanks.get((at.day, slot)) else 0)
        mean = math.sum_of(alike, ((_, amount)) => amount) / F64(alike.size)
        entries.push(Entry { cell, slot, amount: mean * F64(written) })
      }

      // Rows that weren't due can't be missing, except as blanks.
      last = slots.last_in_group(at)
      if entries.last()?.slot != last and not blanks.has((at.day, last)) {
        entries.push(Entry { cell, slot: last, amount: 0.0 })
      }
    }
  }

  entries
}

const max_fitting_rounds = 12

fn add_up(entries: [Entry], cell_count: Size, slot_count: Size) -> List<Cell> {
  var cells = List.filled(cell_count, Cell {}), slot_sizes = List.filled(slot_count, 0.0)
  for entry in entries {
    edit cell = cells[entry.cell]
    cell.has_rows = true
    cell.amount += entry.amount
    cell.size += entry.amount.abs()
    cell.weight += 1.0
    slot_sizes[entry.slot] += entry.amount.abs()
  }

  // A slot's plain mean would be too low if it was missing while trade was high. So how busy each
  // cell was, and what each slot usually takes, are worked out from each other by turns.
  var usual = List.filled(slot_count, 1.0)
  for _ in 0..max_fitting_rounds {
    var levels = List.filled(slot_count, 0.0)
    for entry in entries {
      cell = cells[entry.cell]
      if cell.size > 0.0 { levels[entry.slot] += cell.size / cell.weight }
    }

    var has_settled = true
    for slot, level in levels {
      if level == 0.0 { continue }
      fitted = slot_sizes[slot] / level
      if (fitted - usual[slot]).abs() > 1e-9 * fitted { has_settled = false }
      usual[slot] = fitted
    }

    if has_settled { break }
    for edit cell in cells { cell.weight = 0.0 }
    for entry in entries { cells[entry.cell].weight += usual[entry.slot] }
  }

  cells
}

// A place's weight when it has its usual rows. That's the mean of its fuller half, since the very
// fullest may be one late opening, and a month has four Saturdays about as often as five.
pub fn Tally.full_weight(self, column: Size) -> F64 {
  var weights = List<F64>()
  for i in column..@cells.size by @columns {
    if @cells[i].has_rows { weights.push(@cells[i].weight) }
  }

  weights.sort_by(weight => weight)
  fuller = weights[weights.size / 2..]
  math.sum(fuller) / F64(fuller.size)
}

// If most of the trade is missing, the rest is too little to go by.
pub fn Cell.scaled_to(self, full: F64) -> F64? {
  if @weight < full / 2.0 { none } else if @size == 0.0 { 0.0 } else { @amount * full / @weight }
}
