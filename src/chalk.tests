import ./fixtures { daily, date, days_after, rows_at }

fn names(ledger: Ledger) -> Text { sticks(ledger).map(stick => stick.name).join(", ") }

expect names(daily("2026-03-02", 3, _ => 1)) == "2 Mar, 3 Mar, 4 Mar"
expect names(daily("2026-03-02", 15, _ => 1)) == "2 Mar, 9 Mar, 16 Mar"
expect names(daily("2026-11-20", 90, _ => 1)) == "Nov 2026, Dec 2026, Jan 2027, Feb 2027"
expect names(rows_at("0000-01-01 9999-12-31")) == "0, 9999"

test "every row is drawn once, and no color is used twice" (days: List<u16>) {
  ledger = rows_at((days + [0]).map(day => "{days_after(date("2026-03-02"), day)}").join(" "))
  found = sticks(ledger)
  expect found.map(stick => stick.start) + [ledger.rows.size] == [0] + found.map(stick => stick.end)
  expect Set.of(found.map(stick => stick.color)).size == found.size
}
