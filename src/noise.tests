import random

// How surprising it would be if `place` took half as much again in turn `at`, in two years of weeks
// whose days vary by `spread`.
fn surprise_of_a_rush(at: Int, place: Int, spread: fn(Int, Int) -> F64) -> F64 {
  var rng = random.new(1)
  var turns = List.filled_by(104, turn => {
    amounts = List.filled_by(
      7,
      day => some(
        if turn == at or turn == at + 1 {
          if turn == at and day == place { 1.5 } else { 1.0 }
        } else {
          1.0 + spread(turn, day) * rng.normal()
        }
      ),
    )

    Habit.of(amounts) else panic("it took something")
  })

  measure(edit turns, 7)
  (turns[at].difference(turns[at + 1]) else panic("they have the same places")).surprise()
}

test "a rush stands out in calm trade, and not in rough" {
  calm = each(0.0, 0.04)
  expect surprise_of_a_rush(50, 5, (_, _) => calm) > 4.0
  expect surprise_of_a_rush(50, 5, (_, _) => 0.2) < 1.0
}

test "a rough place or a rough season is judged by its own ups and downs" {
  expect surprise_of_a_rush(50, 5, (_, day) => if day == 5 { 0.3 } else { 0.0 }) < 1.0
  expect surprise_of_a_rush(90, 5, (turn, _) => if turn > 75 { 0.3 } else { 0.02 }) < 1.0
  expect surprise_of_a_rush(20, 5, (turn, _) => if turn > 75 { 0.3 } else { 0.02 }) > 4.0
}
