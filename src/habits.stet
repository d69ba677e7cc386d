// A habit is how a turn's trade is shared among its places.
//
// Two habits are only compared at the places that both have rows for, and each is first scaled to
// the same total there. So neither a missing row nor growth can make them differ.
import math

// This much of the trade has to move for a habit to change. It's 5%, less what floats may lose.
pub const least_shift = 0.05 - 1e-9

// `part` is the mean of `turns` turns.
data Share { part: F64, turns: Int }

// The sizes of the parts add up to 1. A place with no rows has no share.
pub type Habit { shares: List<Share?> }

// One turn's habit.
pub fn Habit.of(amounts: [F64?]) -> Habit? {
  scaled(amounts.map(amount => Share { part: try amount, turns: 1 }))
}

// It takes two places and some trade to show a habit.
fn scaled(take shares: List<Share?>) -> Habit? {
  total = math.sum_of(shares, share => share?.part.abs() else 0.0)
  if total == 0.0 or shares.count(share => share is not none) < 2 { return none }
  for edit each in shares {
    if edit each is some(share) { share.part /= total }
  }

  Habit { shares }
}

// How many places two habits both have, and how much of each one's trade is at those places.
data Overlap { places: Int, own: F64, other: F64 }

// This is none if they have too little in common to compare.
fn Habit.overlap(self, other: Habit) -> Overlap? {
  var both = Overlap { places: 0, own: 0.0, other: 0.0 }
  for i, share in @shares {
    (some(own), some(theirs)) = (share, other.shares[i]) else continue
    both.places += 1
    both.own += own.part.abs()
    both.other += theirs.part.abs()
  }

  if both.places < 2 or both.own == 0.0 or both.other == 0.0 { none } else { both }
}

// The habit of the turns of both.
pub fn Habit.joined(self, other: Habit) -> Habit? {
  both = try @overlap(other)
  scaled(List.filled_by(@shares.size, i => {
    share = other.shares[i] else return @shares[i]
    theirs = Share { ..share, part: share.part * both.own / both.other }
    own = @shares[i] else return theirs
    turns = own.turns + theirs.turns
    Share {
      part: (own.part * F64(own.turns) + theirs.part * F64(theirs.turns)) / F64(turns),
      turns,
    }
  }))
}

// How far each place's share rises, from this habit to the other. That's still a share of a whole
// turn's trade, so that a move doesn't look larger because a busy place is missing.
pub fn Habit.rises_to(self, other: Habit) -> List<F64> {
  both = @overlap(other) else return List.filled(@shares.size, 0.0)
  List.filled_by(@shares.size, i => {
    (some(own), some(theirs)) = (@shares[i], other.shares[i]) else return 0.0
    (theirs.part / both.other - own.part / both.own) * min(both.own, both.other)
  })
}

// The part of a turn's trade that changes places.
pub fn Habit.shift_to(self, other: Habit) -> F64 {
  math.sum_of(@rises_to(other), rise => rise.abs()) / 2.0
}

// The limit is half of a change, so that there's no change between two even habits.
pub fn Habit.is_even(self) -> Bool {
  part = 1.0 / F64(@shares.count(share => share is not none))
  even = Habit { shares: @shares.map(share => Share { ..try share, part }) }
  @shift_to(even) < least_shift / 2.0
}
