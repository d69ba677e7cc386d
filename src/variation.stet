// The two ways in which trade varies by chance, and all that's done differently for them.
import math
import ./ledger { Row }
import ./tally { Tally }

// Most trade varies by the same percentage at every place. Lumpy trade comes in lumps that land by
// chance, so a place with half the trade has twice the variance.
pub type Variation = by_percent | in_lumps

// Rows `land_by_chance` if nothing says at which places they're due.
pub fn Variation.of(tally: Tally, land_by_chance: Bool) -> Variation {
  if land_by_chance or do_signs_flip(tally) { :in_lumps } else { :by_percent }
}

// Whether places often gain in one turn and lose in the next. Their amounts are then what's left of
// larger ones, and a small place varies more for its size.
fn do_signs_flip(tally: Tally) -> Bool {
  (cells, columns) = (tally.cells, tally.columns)
  var steps = 0, flips = 0
  for i in columns..cells.size {
    (before, after) = (cells[i - columns], cells[i])
    if before.has_rows and after.has_rows { steps += 1 }
    if before.amount * after.amount < 0.0 { flips += 1 }
  }

  20 * flips > steps
}

// The part of these rows' trade that one makes up, on average. A large one counts for more.
pub fn lump_of(rows: [Row]) -> F64 {
  total = math.sum_of(rows, row => F64(row.amount).abs())
  if total == 0.0 { 0.0 } else { math.sum_of(rows, row => (F64(row.amount) / total).powi(2)) }
}

// The variance of a turn's shares, until the file's noise has been measured. For lumpy trade, it's
// what even shares would have, if lumps of this size landed at random on this many places.
pub fn Variation.first_guess(self, lump: F64, places: Size) -> F64 {
  match self {
    :by_percent => 1.0
    :in_lumps => lump * F64(places)
  }
}

// How many times steadier than an even share a place is, if it's this many times as large.
pub fn Variation.steadiness(self, times_even: F64) -> F64 {
  match self {
    :by_percent => 1.0
    :in_lumps => times_even
  }
}

// The least noise that a file has, given its steps from turn to turn, in chi-square for each degree
// of freedom. With a few lumps, most steps may be nothing and the rest large, which a median would
// miss.
pub fn Variation.least_noise(self, steps: [F64]) -> F64 {
  match self {
    :by_percent => 0.0
    :in_lumps => if steps.is_empty() { 0.0 } else { math.sum(steps) / F64(steps.size) }
  }
}

// How many times more a turn varies for having shares at only some of the file's places. It's
// matched to other turns at the places that it has, and a few lumps make a poor match.
pub fn Variation.sparseness(self, shares: Size, places: Size) -> F64 {
  match self {
    :by_percent => 1.0
    :in_lumps => F64(places) / F64(shares)
  }
}
