// The amount that --tile gives each tile of the floor, and the scale that follows from it.
import big { Integer, Nat }
import ./amounts { Unit }
import ./rulers { Ruler }
import ./walk { stride }

// In dots. That's exact with --tile, and otherwise the least that a tile may be.
pub const tile_length = 600

// The amount is `digits` with its point `places` from the right, and the user gave it as `written`.
pub type Tile { digits: Integer, places: Size, pub readonly written: Text }

// `enough` is an amount at which the walk would fit.
pub type Problem = bad_amount(written: Text) | too_small(written: Text, enough: Text)

pub fn Problem.message(self) -> Text {
  match self {
    :bad_amount(written) => "--tile: \"{written}\" isn't an amount above 0, such as 2500 or 2.5"
    :too_small(written, enough) =>
      "--tile: \"{written}\" is too small for the whole walk to fit on the floor, so try {enough}"
  }
}

// Reads a number above 0, in digits, with an optional decimal point.
pub fn Tile.parse(written: Str) -> Tile {
  (whole, rest) = written.cut('.')
  fraction = rest else ""
  digits = Nat.parse_decimal(whole + fraction, max_digits: written.size)
    else fail Problem.bad_amount(written)
  if digits.is_zero() { fail Problem.bad_amount(written) }
  Tile { digits: digits.to_integer(), places: fraction.size, written }
}

// The key gives every digit, where a label would round.
pub fn Tile.ruler(self) -> Ruler {
  amount = amounts.plain_text(@digits.decimal(), -@places).with_commas()
  Ruler { amount, dots: tile_length, per: 1 }
}

// How much of the walk's own distance a dot stands for, in a file that's counted in this unit.
pub fn Tile.scale(self, unit: Unit) -> i128 {
  shift = -@places - unit.exponent
  distance = @digits.mul_int(stride).mul(ten_to(max(shift, 0)))
  dots = ten_to(max(-shift, 0)).mul_int(tile_length)
  division = distance.div_rem_floor(dots) else panic("a tile has a length")

  // Neither bound changes a picture. Any walk is a single dot long before the greatest scale, and
  // long before the least, only one that never moves will fit.
  scale = division.quotient.to_i128() else i128.max_value()
  max(scale, 1)
}

fn ten_to(exponent: Size) -> Integer { Integer.from_int(10).pow(exponent) }
