// Each row as its date, its second and its amount.
fn summary(text: Str, wanted: ColumnNames = ColumnNames {}) -> Text {
  ledger = parse(text, wanted)
  ledger.rows
    .map(row => "{row.at.date()} {row.at.second} {ledger.unit.text(row.amount)}")
    .join("; ")
}

expect summary("2026-01-02,5\n2026-01-01,-7\n2026-01-02,3")
  == "2026-01-01 0 -7; 2026-01-02 0 5; 2026-01-02 0 3"

expect summary("\u{feff}Day,Buns\r\n\r\n2026-01-01, \"$1,200\"\r\n,\r\n") == "2026-01-01 0 1,200"

expect summary("Tag;Umsatz\n2026-01-01;1.500\n2026-01-02;2,25")
  == "2026-01-01 0 1,500; 2026-01-02 0 2.25"

expect summary("id\tday\tshop\tsold\n9\t2026-01-01\tnorth\t4") == "2026-01-01 0 4"
expect summary("date,time,till,amount\n2026-01-01,6:00,2,4") == "2026-01-01 21600 4"
expect summary("time,sold\n2026-01-01 00:01,4") == "2026-01-01 60 4"
expect summary("date,time\n2026-01-01,45") == "2026-01-01 0 45"

test "columns can be named" {
  text = "ordered,baked,buns,pies\n2026-01-01,2026-01-05,1,2"
  expect summary(text) == "2026-01-01 0 1"
  expect summary(text, ColumnNames { date: "Baked", amount: "pies" }) == "2026-01-05 0 2"
  expect parse(text, ColumnNames { amount: "tarts" }) fails :no_column("tarts")
  expect parse(text, ColumnNames { date: "sold" }) fails :no_column("sold")
}

test "the amounts are in amount, takings or total, in that order, or else the file is refused" {
  var titles: List<Text> = ["id", "date", "till"]
  names = ["Total", " TAKINGS", "amount"].filter(_ => each(false, true))
  for name in names { titles.insert(each(0..=titles.size), name) }
  best = names.last() else "till"
  (cell, is_readable) = each(("500", true), ("500 kr", names.is_empty()))
  cells = titles.map(title => if title == "date" {
    "2026-01-01"
  } else if title == best {
    cell
  } else {
    "7"
  })

  read = reading_of([titles.join(","), cells.join(",")])
  expect (read is not none) == is_readable

  // With none of those names, it's the next column with numbers.
  expect read is none or read?.amount_name == if cell == "500" { best.trim() } else { "id" }
}

test "a row without an amount is a blank, and not a zero" {
  ledger = parse("date,sold\n2026-01-01,\n2026-01-02,0\n2026-01-03,N/A\n2026-01-04")
  expect ledger.rows.size == 1
  expect ledger.blanks.map(at => at.date().day) == [1, 3, 4]
}

expect parse("2026-01-03,\n2026-01-02,0\n2026-01-01,").blanks.map(at => at.date().day) == [1, 3]

test "what can't be read is refused, with its line" {
  expect parse(each("", "date,amount\n", "date,amount\n2026-01-01,\n")) fails :no_rows
  expect parse("2026-01-01\n") fails :no_amount_column
  expect parse("2026-02-30,5\n2026-03-01,5") fails :bad_date(1, "2026-02-30")
  expect parse("date,amount\n\n03/04/2026,5") fails :bad_date(3, "03/04/2026")
  expect parse("2026-01-01,5\n2026-01-02,five") fails :bad_amount(2, "five")
  expect parse("date,amount\n2026-01-01,1,200") fails :extra_cells(2)
}

test "every row is read, whatever their order" (written: List<(Stamp, i16)>) {
  if written.is_empty() { return }
  lines = written.map(((at, amount)) => {
    clock = [at.second / 3600, at.second / 60 % 60, at.second % 60].map(part => part.zero_pad(2))
    "{at.date()}T{clock.join(":")},{amount}"
  })

  ledger = parse(lines.join("\n"))
  expect ledger.rows == written
    .sorted_by(((at, _)) => at)
    .map(((at, amount)) => Row { at, amount: ledger.unit.count(F64(amount)) })
}

// A first row is like any other, though the columns and the header are told by the top of the file.
expect parse("ordered,baked,buns\n,2026-02-01,4\n2026-01-02,2026-02-02,4") fails :bad_date(2, "")
expect parse("north,2026-02-30,\nnorth,2026-03-01,4") fails :bad_date(1, "2026-02-30")
expect parse("2026-03-01,1,200\n2026-03-02,950") fails :extra_cells(1)
expect summary("2026-03-01\n2026-03-02,4") == "2026-03-02 0 4"

// The rows and the blanks, or none if the file is refused.
fn reading_of(lines: [Text]) -> Ledger? {
  some(parse(lines.join("\n"))) catch _ { none }
}

test "an odd row is read the same way, wherever it is in the file" {
  (header, before, after) = each(
    ("", "", ""),
    ("", "north,", ""),
    ("", "", ",2026-06-01"),
    ("shop,sold,takings", "north,", ""),
    ("sold,takings,paid", "", ",2026-06-01"),
  )

  date = each("2026-03-09", "2026-02-30", "09/03/2026")
  amount = each(",7", ",", "", ",n/a", ",7 kr", ",1,200")
  good = List.filled_by(3, i => "{before}2026-03-0{i + 1},5{after}")
  odd: List<Text> = ["{before}{date}{amount}{after}"]
  top: List<Text> = [header]
  at = each(0..3)
  expect reading_of(top + good[..at] + odd + good[at..]) == reading_of(top + good + odd)
}

expect summary("date,time,amount\n2026-01-01 00:00:00,9:30,4") == "2026-01-01 34200 4"

test "a row's time is the same, however it's split between the columns" (at: Stamp) {
  clock = "{stamps.clock_text(at.second)}:{(at.second % 60).zero_pad(2)}"
  (with_date, alone): (Text, Text) = each(
    ("", clock),
    (" 00:00", clock),
    ("T00:00:00Z", clock),
    (" {clock}", clock),
    (" {clock}", ""),
  )

  expect parse("date,time,amount\n{at.date()}{with_date},{alone},4").first() == at
}

// Where the dates have times of their own, that column may be something else, such as a duration.
expect summary("date,time,amount\n2026-01-01 00:00,0:45,4\n2026-01-01 01:00,0:45,4")
  == "2026-01-01 0 4; 2026-01-01 3600 4"

// A number of cents, as one country or the other writes it. Whole amounts have no decimals.
fn written(cents: Int, mark: DecimalMark, is_grouped: Bool) -> Text {
  (point, grouper) = if mark is :point { (".", ",") } else { (",", ".") }
  whole = (cents / 100).with_commas().replace(",", if is_grouped { grouper } else { "" })
  if cents % 100 == 0 { whole } else { "{whole}{point}{(cents % 100).zero_pad(2)}" }
}

fn among_semicolons(cells: [Text]) -> Text {
  "date;amount\n" + cells.map(cell => "2026-01-01;{cell}\n").join("")
}

test "among semicolons, amounts are read as they were meant, or else the file is refused" {
  (mark, is_grouped, sign) = (each(DecimalMark.all), each(false, true), each("", "-", "$"))
  meant = List.filled_by(3, _ => each(95_000, 95_050, 120_000, 120_050, 120_000_000))
  text = among_semicolons(meant.map(cents => sign + written(cents, mark, is_grouped)))

  // Only 1,200 doesn't show whose number it is, and only 950 doesn't show it for the others.
  is_in_doubt = is_grouped and meant.has(120_000) and meant.all(cents => cents is 95_000 | 120_000)
  read = reading_of([text])
  expect (read is none) == is_in_doubt
  some(ledger) = read else return
  expect ledger.rows.map(row => row.amount) == meant.map(
    cents => ledger.unit.count(F64.from_decimal(if sign == "-" { -cents } else { cents }, -2))
  )
}

test "the first amount that can be read two ways is named, and other columns settle nothing" {
  text = "date;amount;tax\n2026-01-01;950;0,5\n2026-01-02;\n2026-01-03;1.200\n2026-01-04;1,450"
  expect parse(text) fails :two_ways(4, "1.200")
}

test "an amount that doesn't fit the settled mark is refused" {
  expect parse(among_semicolons(["1.200", "950,50", "950.50"])) fails :other_mark(
    4,
    "950.50",
    :comma,
  )
  expect parse(among_semicolons(["0.500", "1.200,50"])) fails :other_mark(3, "1.200,50", :point)
  expect parse(among_semicolons(["950,50"]), decimal: :point) fails :other_mark(2, "950,50", :point)
  expect parse(among_semicolons(["950,50", "1,2,3"])) fails :bad_amount(3, "1,2,3")
}

test "the user's mark holds with any separator, and without semicolons it's otherwise a point" {
  (separator, mark) = (each(",", ";", "\t", "|"), each(DecimalMark.all))
  text = "date{separator}amount\n2026-01-01{separator}\"{written(120_000, mark, true)}\""
  read = parse(text, decimal: mark)
  expect read.unit.text(read.rows[0].amount) == "1,200"
  if separator == ";" { return }
  expect summary(text) == if mark is :point { "2026-01-01 0 1,200" } else { "2026-01-01 0 1.2" }
}

// The 6th is a Monday, and the 9th a holiday.
fn in_shop(lines: [Text]) -> Ledger {
  parse(lines.join("\n"), opening: Opening.parse("Tue-Sat 09:00-17:00", "2025-01-09"))
}

test "a 0 or a blank in shut time is read as if its line weren't there" {
  (clock, shut): (Str, Str) = each(
    ("", each("06", "09", "06 12:00", "07 08:00")),
    (" 09:00", each("06 12:00", "09 12:00", "07", "07 08:59:59", "07 17:00", "12 10:00")),
  )

  nothing: List<Text> = ["2025-01-{shut}{each(";0", ";0,00", ";-0.0", ";$0", ";", ";n/a", "")}"]
  top: List<Text> = [each("", "date;amount")]
  rows: List<Text> = ["2025-01-07{clock};1.5", "2025-01-08{clock};0", "2025-01-10{clock};"]
  at = each(0..=3)
  read = in_shop(top + rows[..at] + nothing + rows[at..])
  expect read == in_shop(top + rows)
  expect (read.rows.size, read.blanks.size) == (2, 1)
}

test "any other amount in shut time is a row, and a line that can't be read is still refused" {
  expect in_shop(["2025-01-06,0.01", "2025-01-07 20:00,-3"]).rows.size == 2
  expect in_shop(["2025-01-06,0", "2025-01-09,"]) fails :no_rows
  expect in_shop(["2025-01-07,5", "2025-01-06,0,75"]) fails :extra_cells(2)
  expect in_shop(["2025-01-07,5", "2025-01-32,0"]) fails :bad_date(2, "2025-01-32")
  expect in_shop(["2025-01-07,5", "2025-01-06,shut"]) fails :bad_amount(2, "shut")
}

test "a 0 in shut time settles neither the decimal mark nor the number of cells" {
  expect in_shop(["2025-01-06;0,00", "2025-01-07;1.200"]) fails :two_ways(2, "1.200")
  expect in_shop(["2025-01-06,0", "2025-01-07,5,sunny"]).rows.size == 1
}

test "in a file with no times, only the days count" {
  midnight = Stamp.parse("2025-01-07") else panic("that's a date")
  expect in_shop(["2025-01-07,5"]).opening.is_open(midnight)
  expect not in_shop(["2025-01-07,5", "2025-01-08 12:00,0"]).opening.is_open(midnight)
}
