import ./ledger

// Each period's takings, in the file's own unit, with a dash where the rows don't say.
fn listed(rows: Str, cycle: Cycle) -> Text {
  parsed = ledger.parse(rows.words().map(row => "2026-06-{row}").join("\n"))
  periods = Takings.of(TimedLedger.of(parsed), Walk.of(parsed, cycle)).periods
    .map(taken => taken.amounts.map(each => {
      amount = each else return "-"
      (amount * 10.0.powi(parsed.unit.exponent)).to_fixed(0)
    }))

  periods.map(period => period.join(" ")).join(", ")
}

test "a missing shift is worth what it usually takes, unless that's most of the place's trade" {
  rows = """
    01T08:00,30 01T08:30,10 01T09:00,5
    02T08:00,60 02T09:00,5
    03T08:30,10 03T09:00,5
    04T08:00,30 04T08:30,10
    """
  expect listed(rows, :day) == "40 5, 80 5, - 5, 40 -"
}

test "in a log of single sales, an hour with no sale took nothing, and a day with none is missing" {
  log = "01T08:01,3 01T08:40,4 01T09:15,5 02T08:12,6 03T09:31,7 08T09:05,8"
  expect listed(log, :day) == "7 5, 6 0, 0 7, 0 8"
  expect listed(log, :week) == "12 6 7, 8 - -"
}

test "a blank is like the other rows of its day" {
  expect listed("01,3 01,5 01, 02,7", :week) == "12 7"
}

test "outgoings count as trade, and refunds against it" {
  expect listed("01,-3 02,-5 03,1", :week) == "3 5 -1"
}

test "a sale that's earlier in the hour than the first row counts with its own day" {
  log = "01T08:30,4 01T09:15,5 02T08:10,4 02T09:20,5 03T08:40,4 03T09:05,5"
  expect listed(log, :day) == "4 5, 4 5, 4 5"
}

test "a day's takings are its own, though the file begins partway through one" {
  expect listed("01T14:00,2 02T09:00,3 02T14:00,4 03T09:00,5", :day) == "- 2, 3 4, 5 -"
  expect listed("01T20:00,2 02T06:00,3 02T20:00,4 03T06:00,5", :day) == "- 2, 3 4, 5 -"
}

test "a night's takings are kept together" {
  expect listed("02T01:00,2 02T22:00,3 03T01:00,4 03T22:00,5", :day) == "2 -, 4 3, - 5"
}
