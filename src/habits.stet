// A habit is how a turn's trade is shared among its places.
import math

// This much of the trade has to move for a habit to change. It's 5%, less what floats may lose.
pub const least_shift = 0.05 - 1e-9

// The mean of `turns` turns. The sizes of the shares add up to 1.
pub type Habit { shares: List<F64>, turns: Int }

// One turn's habit, unless it took nothing.
pub fn Habit.of(amounts: [F64]) -> Habit? {
  total = math.sum_of(amounts, amount => amount.abs())
  if total == 0.0 { return none }
  Habit { shares: amounts.map(amount => amount / total), turns: 1 }
}

// The habit of the turns of both.
pub fn Habit.joined(self, other: Habit) -> Habit {
  turns = @turns + other.turns
  shares = List.filled_by(@shares.size, i => {
    (@shares[i] * F64(@turns) + other.shares[i] * F64(other.turns)) / F64(turns)
  })

  Habit { shares, turns }
}

// How far each place's share rises, from this habit to the other.
pub fn Habit.rises_to(self, other: Habit) -> List<F64> {
  List.filled_by(@shares.size, i => other.shares[i] - @shares[i])
}

// The part of a turn's trade that changes places.
pub fn Habit.shift_to(self, other: Habit) -> F64 {
  math.sum_of(@rises_to(other), rise => rise.abs()) / 2.0
}

// The limit is half of a change, so that there's no change between two even habits.
pub fn Habit.is_even(self) -> Bool {
  even = Habit { shares: List.filled(@shares.size, 1.0 / F64(@shares.size)), turns: @turns }
  @shift_to(even) < least_shift / 2.0
}
