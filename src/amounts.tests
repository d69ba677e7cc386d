expect parse(" $1,234.50 ", :point) == 1234.5
expect parse("-£3", :point) == -3.0
expect parse("1.234,50 €", :comma) == 1234.5
expect parse("2.5e3", :point) == 2500.0

expect parse(each("1,5", "0,500", "1234,567", "1.2.3", "12 buns", "inf", "1e999", "$"), :point)
  is none

expect parse(each("1$2", "1,2e3", "-$-3"), :point) is none

test "decimals add up exactly" {
  unit = Unit.fitting([0.1, 0.2, 0.3])
  expect unit.count(0.1) + unit.count(0.2) == unit.count(0.3)
  expect unit.count(0.1 + 0.2) == unit.count(0.3)
}

test "cents keep their proportions" (a: i32, b: i32) {
  (x, y) = (F64.from_decimal(a, -2), F64.from_decimal(b, -2))
  unit = Unit.fitting([x, y])
  expect i128(unit.count(x)) * b == i128(unit.count(y)) * a
}

test "any finite amounts can be counted and written" (values: List<F64>) {
  finite = values.filter(value => value.is_finite())
  unit = Unit.fitting(finite)
  for value in finite { expect unit.text(unit.count(value)).size <= 20 }
}

fn written(value: F64) -> Text {
  unit = Unit.fitting([value])
  unit.text(unit.count(value))
}

expect written(1250.5) == "1,250.50"
expect written(2000.0) == "2,000"
expect written(-0.005) == "-0.005"
expect written(0.0) == "0"
expect written(1.5e300) == "1.5e300"
expect written(2e-9) == "2e-9"

expect parse("-9223372036854775808,000", :point) is none
