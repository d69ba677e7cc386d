import ./fixtures { daily }

fn record_days(amounts: [Int]) -> List<Int> {
  find(daily("2026-03-01", amounts.size, day => amounts[day.day - 1]))
    .map(record => record.at.date().day)
}

expect record_days([1, 5, 9, 5, 9, 12, 5]) == [6, 3]
expect record_days([9, 1, 2, 3]) == [1]
expect record_days([5, 5, 5]).is_empty()
expect record_days([-5, -5, -1]).is_empty()
expect record_days([-1, -1, -5]) == [3]
expect record_days(List.filled_by(20, i => i)) == [20, 19, 18, 17]

test "a file of over 28 days has no flour in its first seven, except on its best day" {
  (early, days, expected): (List<Int>, Int, List<Int>) = each(
    ([1, 1, 1, 1, 5, 1, 7, 8], 28, [8, 7, 5]),
    ([1, 1, 1, 1, 5, 1, 7, 8], 29, [8]),
    ([1, 1, 1, 1, 5, 9, 1, 9], 29, [6]),
    ([1, 1, 1, 1, 1, 7, 1, 6, 7, 8], 29, [10]),
  )

  expect record_days(early + List.filled(days - early.size, 1)) == expected
}

test "the first seven days go by the calendar, and not by the rows" {
  read = ledger.parse(
    ["01,1", "02,1", "07,5", "08,6", "20,7", "29,1"].map(row => "2026-03-{row}").join("\n")
  )
  expect find(read).map(record => record.at.date().day) == [20, 8]
}

test "a day's rows count together" {
  read = ledger.parse("2026-03-01,5\n2026-03-02 06:00,4\n2026-03-02 14:00,4\n2026-03-03,6")
  expect find(read).map(record => (record.end, read.unit.text(record.total))) == [(3, "8")]
}

test "outgoings get the flour that they would with every sign reversed" (amounts: List<i8>) {
  if amounts.sum(amount => Int(amount)) == 0 { return }

  // Each day has two rows, so that refunds count against their day.
  (plain, reversed) = (by_halves(amounts, 1), by_halves(amounts, -1))
  expect find(reversed) == find(plain).map(record => Record { ..record, total: -record.total })
}

fn by_halves(amounts: [i8], sign: Int) -> Ledger {
  lines = List.filled_by(amounts.size, i => {
    "{fixtures.days_after(fixtures.date("2026-03-01"), i / 2)},{sign * amounts[i]}"
  })

  ledger.parse(lines.join("\n"))
}
