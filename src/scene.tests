// The tests of which changes get a flag are in flags/.
import ./fixtures { rows_at }

test "a flag spells its row's date, and its caption says what changed" {
  (cycle, change, caption): (Cycle, Change, Str) = each(
    (:week, :sets_off(5), "sets off for Saturday"),
    (:day, :veers(7), "veers to 07:00"),
    (:year, :leaves(0), "leaves January"),
    (:week, :evens_out, "evens out"),
    (:year, :tightest, "tightest turn"),
  )

  bend = Bend { row: 1, change, degrees: 90.0 }
  expect bunting_for(rows_at("2025-01-06 2025-03-31"), cycle, bend) == Bunting("31 Mar", caption)
  expect bunting_for(rows_at("2024-01-06 2025-03-31"), cycle, bend)
    == Bunting("31 Mar", "2025: {caption}")
}
