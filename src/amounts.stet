// Amounts as people write them, and as the whole numbers that the walk needs.
import ./walk { Amount }

pub type DecimalMark = point | comma

const currency_signs: [Str] = ["$", "€", "£", "¥", "₹"]

// Whether the cell says that the amount isn't known.
pub fn is_blank(cell: Str) -> Bool {
  cell.trim().lower_ascii() is "" | "-" | "na" | "n/a" | "nan" | "null"
}

// Reads an amount such as 12, -3.5, 1e6 or $1,234.50.
pub fn parse(cell: Str, mark: DecimalMark) -> F64? {
  claim never panics

  text = without_currency(cell.trim())
  (point, grouper) = match mark {
    :point => (".", ",")
    :comma => (",", ".")
  }

  (whole, fraction) = text.cut_text(point)

  // A separator that doesn't split off thousands may be a decimal mark, so it can't be dropped.
  groups = whole.split_text(grouper).list()
  if groups.size > 1 {
    if not is_first_group(groups[0]) or not groups[1..].all(is_later_group) { return none }
  }

  digits = whole.replace(grouper, "")
  if fraction is some(rest) { "{digits}.{rest}".to_float() } else { digits.to_float() }
}

// What a cell shows about its file's decimal mark. 950,50 settles it, 1.200 depends on it, and 950
// is the same with either.
pub type Evidence = settles(DecimalMark) | two_ways | nothing

pub fn evidence(cell: Str) -> Evidence {
  if not cell.has('.') and not cell.has(',') { return :nothing }
  match (parse(cell, :point), parse(cell, :comma)) {
    (some(_), some(_)) => :two_ways
    (some(_), none) => :settles(:point)
    (none, some(_)) => :settles(:comma)
    (none, none) => :nothing
  }
}

fn without_currency(text: Str) -> Text {
  for sign in currency_signs {
    if text.strip_prefix("-{sign}") is some(rest) { return "-{rest.trim()}" }
    if (text.strip_prefix(sign) else text.strip_suffix(sign)) is some(rest) { return rest.trim() }
  }

  text
}

fn is_later_group(group: Str) -> Bool { group.size == 3 and group.to_u64() is not none }

fn is_first_group(group: Str) -> Bool { group.to_int() is some(n) and n != 0 and -999 <= n <= 999 }

// The power of ten that a file's amounts are counted in. Counting keeps decimals exact, so that a
// day of 0.1 and 0.2 is even with a day of 0.3.
pub data Unit { exponent: Int }

// The unit that gives the largest of these values 15 digits.
pub fn Unit.fitting(values: [F64]) -> Unit {
  largest = values.map(value => value.abs()).max_by(value => value) else 0.0
  if largest == 0.0 { return Unit { exponent: 0 } }
  (digits, exponent) = decimal_digits(largest)
  Unit { exponent: exponent + "{digits}".size - 15 }
}

// Counts the units in one of the values that this unit was fitted to.
pub fn Unit.count(self, value: F64) -> Amount {
  (digits, exponent) = decimal_digits(value)
  units = F64.from_decimal(digits, exponent - @exponent).round().to_int()
  Amount.of(units else panic("it has 15 digits")) else panic("it has 15 digits")
}

fn decimal_digits(value: F64) -> (Int, Int) {
  value.decimal_digits() else panic("amounts are finite")
}

// Writes a count of units for a label, such as 1,250.50. It keeps at least four digits.
pub fn Unit.text(self, count: i128) -> Text {
  if count == 0 { return "0" }
  sign = if count < 0 { "-" } else { "" }
  all_digits = "{count.abs()}"
  whole_digits = all_digits.size + @exponent
  if not (-5 <= whole_digits <= 12) {
    leading = F64(count.abs()) / 10.0.powi(all_digits.size - 1)
    return "{sign}{leading.round_to(3)}e{whole_digits - 1}"
  }

  places = max(2, 4 - whole_digits)
  fixed = (F64(count.abs()) * 10.0.powi(@exponent)).to_fixed(places).with_commas()
  trimmed = fixed.without_trailing_zeros()
  "{sign}{if places == 2 and trimmed.has('.') { fixed } else { trimmed }}"
}

// Writes `digits` times ten to this power in full, such as 1250.5.
pub fn plain_text(digits: Str, exponent: Int) -> Text {
  if exponent >= 0 { return digits + "0".repeat(exponent) }
  padded = digits.pad_start(1 - exponent, '0')
  point = padded.size + exponent
  "{padded[..point]}.{padded[point..]}".without_trailing_zeros()
}
