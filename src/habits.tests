fn habit(amounts: [F64?]) -> Habit {
  var shown = Habit.of(amounts) else panic("it shows a habit")
  shown.set_variances((_, _) => 0.01)
  shown
}

fn percent_moved(before: [F64?], after: [F64?]) -> Text {
  (100.0 * habit(before).shift_to(habit(after))).to_fixed(1)
}

test "a move is the same part of a turn's trade when a busy place is missing" {
  expect percent_moved([25.0, 25.0, 50.0], [21.0, 29.0, 50.0]) == "4.0"
  expect percent_moved([25.0, 25.0, 50.0], [21.0, 29.0, none]) == "4.0"
}

test "a single 0 is trade, but a turn of them shows no habit, and nor does one place" {
  expect percent_moved([25.0, 25.0, 50.0], [0.0, 25.0, 50.0]) == "25.0"
  expect Habit.of([0.0, 0.0, none]) is none
  expect Habit.of([none, 5.0, none]) is none
}

test "trade is even if the places that have rows take the same" {
  expect habit([none, 5.0, 5.0]).is_even() and not habit([0.0, 5.0, 5.0]).is_even()
}

test "trade is even if chance explains how it isn't" {
  expect habit([5.0, 5.0, 6.0]).is_even() and not habit([5.0, 5.0, 9.0]).is_even()
}
