// Reads a CSV of dates and amounts.
import csv
import ./amounts { DecimalMark, Unit }
import ./openings { Opening }
import ./stamps { Stamp }
import ./walk { Amount }

pub data Row { at: Stamp, amount: Amount }

// `rows` and `blanks` are in order of time. A blank is a row that has a date and no amount.
pub data Ledger {
  rows: List<Row>,
  blanks: List<Stamp>,
  unit: Unit,
  amount_name: Text?,
  opening: Opening,
} where rows.size > 0

pub fn Ledger.first(self) -> Stamp { @rows[0].at }

pub fn Ledger.last(self) -> Stamp { @rows[@rows.size - 1].at }

pub fn Ledger.spans_years(self) -> Bool { @first().date().year != @last().date().year }

// The time of every row and every blank, in order.
pub fn Ledger.stamps(self) -> List<Stamp> { (@rows.map(row => row.at) + @blanks).sorted() }

// Whether the file gives times of day, and not just dates.
pub fn Ledger.has_times(self) -> Bool { @rows.any(row => row.at.second != 0) }

// The same rows in the same order, with their times cut off.
pub fn Ledger.without_times(self) -> Ledger {
  var ledger = Ledger {
    ..self,
    rows: @rows.map(row => Row { ..row, at: Stamp { ..row.at, second: 0 } }),
    blanks: @blanks.map(at => Stamp { ..at, second: 0 }),
  }

  ledger.opening.ignore_hours()
  ledger
}

// A file whose total is negative is one of outgoings, and is judged with every sign reversed.
pub fn Ledger.sign(self) -> Int {
  if @rows.sum(row => i128(row.amount)) < 0 { -1 } else { 1 }
}

// The columns that the user asked for, by their names in the header.
pub data ColumnNames { date: Text? = none, amount: Text? = none }

pub type Problem =
  | no_rows
  | no_column(name: Text)
  | no_amount_column
  | bad_date(line: Int, cell: Text)
  | bad_amount(line: Int, cell: Text)
  | two_ways(line: Int, cell: Text)
  | other_mark(line: Int, cell: Text, settled: DecimalMark)
  | extra_cells(line: Int)

pub fn Problem.message(self) -> Text {
  match self {
    :no_rows => "there are no rows with a date and an amount"
    :no_column(name) => "no column is named \"{name}\""
    :no_amount_column => "there's no column of amounts beside the dates"
    :bad_date(line, cell) =>
      "line {line}: \"{cell}\" isn't a date such as 2026-03-14 or 2026-03-14 09:30"
    :bad_amount(line, cell) => "line {line}: \"{cell}\" isn't an amount"
    :two_ways(line, cell) =>
      "line {line}: \"{cell}\" can be read two ways, so give --decimal point or --decimal comma"
    :other_mark(line, cell, settled) =>
      "line {line}: \"{cell}\" isn't an amount in a file with a decimal {settled.name}"
    :extra_cells(line) => "line {line} has more cells than it should, so an amount may need quotes"
  }
}

data Line { number: Int, cells: List<Text> }

// A spreadsheet may leave off a row's last cells if they're empty.
fn Line.cell(self, column: Int) -> Str {
  if column < @cells.size { @cells[column].trim() } else { "" }
}

// A database may write each date as a midnight, though the times are in another column.
data Columns { date: Int, time: Int?, amount: Int, are_dates_midnights: Bool }

// `decimal` is the mark that the user asked for, if any.
pub fn parse(
  text: Str,
  wanted: ColumnNames = ColumnNames {},
  decimal: DecimalMark? = none,
  opening: Opening = Opening.unstated(),
) -> Ledger {
  // Each line after the header is a row, a blank or a nothing in shut time, or the file is refused.
  claim if succeeds {
    any read_lines(_, _) returned read {
      any remove_shut_nothings(_, _, _) returned removed {
        result.rows.size + result.blanks.size + removed.size
            == read.size - if has_header(read) { 1 } else { 0 }
          and (opening.is_stated() or removed.is_empty())
      }
    }
  }

  claim if succeeds {
    (every i in 1..result.rows.size { result.rows[i - 1].at <= result.rows[i].at })
      and (every i in 1..result.blanks.size { result.blanks[i - 1] <= result.blanks[i] })
  }

  separator = csv.guess_separator(text)
  var lines = read_lines(text, separator)
  header = if has_header(lines) { lines.remove(0).cells } else { List<Text>() }
  if lines.is_empty() { fail Problem.no_rows }
  columns = find_columns(header, lines, wanted)
  removed = remove_shut_nothings(edit lines, columns, opening)
  most_cells = if header.is_empty() { fewest_cells(lines, columns) } else { header.size }

  // With a cell too many, that 0 may be just the start of an amount.
  if removed.first_where(line => line.cells.size > most_cells) is some(line) {
    fail Problem.extra_cells(line.number)
  }

  settled = if decimal is none and separator == ';' { find_mark(lines, columns) } else { decimal }

  var stamps = List<Stamp>(), values = List<F64>(), blanks = List<Stamp>()
  for done, line in lines {
    invariant values.size + blanks.size == done

    if line.cells.size > most_cells { fail Problem.extra_cells(line.number) }
    at = read_stamp(line, columns)
    cell = line.cell(columns.amount)
    if amounts.is_blank(cell) {
      blanks.push(at)
    } else {
      values.push(read_amount(line.number, cell, settled))
      stamps.push(at)
    }
  }

  if values.is_empty() { fail Problem.no_rows }
  unit = Unit.fitting(values)
  var rows = List.filled_by(values.size, i => Row { at: stamps[i], amount: unit.count(values[i]) })
  rows.sort_by(row => row.at)
  amount_name: Text? = header.get(columns.amount).map(name => copy name.trim())
  var ledger = Ledger { rows, blanks: blanks.sorted(), unit, amount_name, opening }
  if not ledger.has_times() { ledger.opening.ignore_hours() }
  ledger
}

// Removes and returns the lines that have a 0 or a blank in shut time.
fn remove_shut_nothings(edit lines: List<Line>, columns: Columns, opening: Opening) -> List<Line> {
  claim if succeeds { lines.size + result.size == (old lines).size }
  claim if succeeds {
    every line in result { opening.is_stated() and has_nothing(line, columns) }
  }

  if not opening.is_stated() { return [] }

  // In a file with no times only the days count, and a line that's removed doesn't give it times.
  has_times = lines.any(line => {
    at = read_stamp(line, columns)
    is_blank = amounts.is_blank(line.cell(columns.amount))
    at.second != 0 and not is_blank and (opening.is_open(at) or not has_nothing(line, columns))
  })

  var removed = List<Line>()
  for line in take replace(edit lines, []) {
    if has_nothing(line, columns) and is_shut(opening, read_stamp(line, columns), has_times) {
      removed.push(line)
    } else {
      lines.push(line)
    }
  }

  removed
}

fn is_shut(opening: Opening, at: Stamp, has_times: Bool) -> Bool {
  if has_times or at.second != 0 { not opening.is_open(at) } else { not opening.is_open_on(at.day) }
}

// The decimal mark isn't settled yet, so a 0 may have either.
fn has_nothing(line: Line, columns: Columns) -> Bool {
  cell = line.cell(columns.amount)
  amounts.is_blank(cell) or (amounts.parse(cell, :point) else amounts.parse(cell, :comma)) == 0.0
}

fn read_lines(text: Str, separator: csv.Separator) -> List<Line> {
  repaired =
    csv.repair(text, separator, csv.Leniency { trim_around_quotes: true, allow_lone_cr: true })
  var reader = csv.reader(repaired, separator), lines = List<Line>()
  while reader.next() {
    if reader.row.all(cell => cell.is_blank()) { continue }
    lines.push(Line { number: reader.line, cells: reader.row })
  }

  lines
}

// A mistyped date still begins with a digit. So a first row isn't dropped as a header if its first
// cell does, or its cell in the column of the next row's date.
fn has_header(lines: [Line]) -> Bool {
  top = lines.first() else return false
  date = lines.get(1)?.cells.find_where(is_date) else 0
  not top.cells.any(cell => is_amount(cell) or is_date(cell))
    and not [0, date].any(column => top.cell(column).get(0) is some(first) and first.is_digit())
}

// With no header, the shortest row that has an amount shows how many cells a row has.
fn fewest_cells(lines: [Line], columns: Columns) -> Int {
  sizes = lines.filter_map(line => {
    if amounts.is_blank(line.cell(columns.amount)) { none } else { some(line.cells.size) }
  })

  sizes.min() else fail Problem.no_rows
}

// The mark of the first amount that can be read only one way. It's none if the mark doesn't matter.
fn find_mark(lines: [Line], columns: Columns) -> DecimalMark? {
  var doubt: Problem? = none
  for line in lines {
    cell = line.cell(columns.amount)
    match amounts.evidence(cell) {
      :settles(mark) => return mark
      :two_ways if doubt is none => doubt = Problem.two_ways(line.number, cell)
      else => {}
    }
  }

  if doubt is some(problem) { fail problem }
  none
}

fn is_date(cell: Str) -> Bool { Stamp.parse(cell) is not none }

fn is_amount(cell: Str) -> Bool {
  amounts.parse(cell, :point) is not none or amounts.parse(cell, :comma) is not none
}

fn find_columns(header: [Text], lines: [Line], wanted: ColumnNames) -> Columns {
  // A column that's named as the amounts is never passed over, whatever its cells hold.
  claim if succeeds {
    every title in header {
      if names_amounts(title, wanted) {
        0 <= result.amount < header.size and names_amounts(header[result.amount], wanted)
      }
    }
  }

  width = if header.is_empty() {
    lines.map(line => line.cells.size).max() else panic("there are rows")
  } else {
    header.size
  }

  date = if wanted.date is some(name) {
    column_named(header, name) else fail Problem.no_column(name)
  } else {
    column_named(header, "date")
      else List.filled_by(width, i => i).first_where(column => is_mostly_dates(lines, column))
      else lines[0].cells.find_where(is_date)
      else 0  // The first row has no date, which reading it will report.
  }

  time: Int? = if column_named(header, "time") is some(column)
      and column != date
      and lines.any(line => line.cell(column).has(':')) {
    column
  } else {
    none
  }

  amount = if wanted.amount is some(name) {
    column_named(header, name) else fail Problem.no_column(name)
  } else {
    others = List.filled_by(width, i => (date + i) % width).filter(i => i != date and time != i)
    column_named(header, "amount")
      else column_named(header, "takings")
      else column_named(header, "total")
      else others.first_where(column => lines.any(line => is_amount(line.cell(column))))
      else others.first()
      else fail Problem.no_amount_column
  }

  are_dates_midnights =
    time is not none and lines.all(line => Stamp.parse(line.cell(date))?.second == 0)
  Columns { date, time, amount, are_dates_midnights }
}

spec fn names_amounts(title: Str, wanted: ColumnNames) -> Bool {
  name = title.trim()
  if wanted.amount is some(own) { return name.equals_no_case_ascii(own) }
  name.equals_no_case_ascii("amount")
    or name.equals_no_case_ascii("takings")
    or name.equals_no_case_ascii("total")
}

fn is_mostly_dates(lines: [Line], column: Int) -> Bool {
  2 * lines.count(line => is_date(line.cell(column))) >= lines.size
}

fn column_named(header: [Text], name: Str) -> Int? {
  header.find_where(cell => cell.trim().equals_no_case_ascii(name))
}

fn read_stamp(line: Line, columns: Columns) -> Stamp {
  var text = copy line.cell(columns.date)
  if columns.time is some(column) {
    if columns.are_dates_midnights {
      text.truncate(text.find(' ') else text.find('T') else text.size)
    }

    if not text.has(':') { text.add(" {line.cell(column)}") }
  }

  Stamp.parse(text) else fail Problem.bad_date(line.number, text.trim())
}

fn read_amount(line: Int, cell: Str, settled: DecimalMark?) -> F64 {
  if amounts.parse(cell, settled else :point) is some(value) { return value }
  if settled is some(mark) and is_amount(cell) { fail Problem.other_mark(line, cell, mark) }
  fail Problem.bad_amount(line, cell)
}
