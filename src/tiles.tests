expect Tile.parse(
  each("", ".", "0", "00.000", "-5", "+5", "1,000", "2,5", "1.2.3")
) fails :bad_amount(_)

expect Tile.parse(each("1e3", "inf", " 5", "5 ", "$5", "1_000", "0x10", "５")) fails :bad_amount(_)

test "the key gives all of the amount" {
  (written, lettered) = each(
    ("1000", "1,000"),
    ("2.5", "2.5"),
    (".5", "0.5"),
    ("5.", "5"),
    ("001.200", "1.2"),
    ("1234.56789", "1,234.56789"),
    ("0.00000001", "0.00000001"),
    ("123456789012345678901", "123,456,789,012,345,678,901"),
  )

  expect Tile.parse(written).ruler().amount == lettered
}

test "a row of the tile's amount is a tile long, whatever else the file holds" (
  digits: u32,
  exponent: i8,
) {
  amount = F64.from_decimal(Int(digits) + 1, exponent)
  unit = Unit.fitting([amount, amount * each(0.001, 1.0, 7.0, 10.0, 19.0)])
  scale = Tile.parse(amounts.plain_text("{Int(digits) + 1}", exponent)).scale(unit)
  expect i128(unit.count(amount)) * stride / scale == 600
}

test "an amount of any size has a scale" {
  zeros = "0".repeat(6000)
  expect Tile.parse("1{zeros}").scale(Unit { exponent: 0 }) == i128.max_value()
  expect Tile.parse("0.{zeros}1").scale(Unit { exponent: 0 }) == 1
  expect Tile.parse("6.{zeros}1").scale(Unit { exponent: 0 }) == stride / 100
}
