// Made-up shops that several of this folder's files use.
import random
import time
import ../cycles { Cycle }
import ../fixtures { date, days_after }
import ../ledger { Ledger }

// What each place takes in a turn, or none where the shop is shut and writes no row.
pub type Amounts = List<Int?>

// The amounts are small, so that ties are common.
pub fn any_habit(edit rng: random.Rng, cycle: Cycle) -> Amounts {
  (most, open) =
    (rng.choice([0, 3, 12]) else 0, cycle.place_count() - rng.below(2) * cycle.place_count() / 4)
  var amounts: Amounts = List.filled_by(cycle.place_count(), place => {
    if place < open { some(10 * rng.between(4, 4 + most)) } else { none }
  })

  if rng.chance(0.3) { amounts[rng.below(open)] = 10 * rng.between(0, 200) }
  amounts
}

// Two places swap, a few take a new amount, or the whole habit is new.
pub fn changed(edit rng: random.Rng, before: Amounts) -> Amounts {
  open = before.count(amount => amount is not none)
  var after = copy before
  match rng.below(4) {
    0 => after.swap(rng.below(open), rng.below(open))
    1 => for place in 0..open { after[place] = 40 }
    2 => for place in 0..open { after[place] = 10 * rng.between(1, 9) }
    else => for _ in 0..rng.between(1, 3) { after[rng.below(open)] = 20 * rng.between(0, 15) }
  }

  after
}

// Rows for `days` days from a Monday in January, at each of these times.
pub fn by_time(days: Int, times: [Str], amount: fn(time.Date, Int) -> Text?) -> Ledger {
  var text = ""
  for i in 0..days {
    day = days_after(date("2001-01-01"), i)
    for shift, clock in times {
      if amount(day, shift) is some(cell) { text.add("{day} {clock},{cell}\n") }
    }
  }

  ledger.parse(text)
}
