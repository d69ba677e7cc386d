// How long a move has to last to get a flag, and how slow ones are dated.
import random
import ../fixtures { busy_saturday, by_place, varied }
import ../ledger { Ledger }
import ./reading { captions_by_turn, flags }

// A week for each item, in which that many percent of the takings move from Saturday to Sunday.
fn weeks_of(moved: [Int], seed: Int?) -> Ledger {
  var rng = random.new(seed else 0)
  by_place(:week, moved.size, (week, day) => {
    amount = busy_saturday[day]
      + 45 * moved[week] * match day {
        5 => -1
        6 => 1
        else => 0
      }

    if seed is none { amount } else { varied(edit rng, amount, :normal(0.1)) }
  })
}

const twelve_weeks: List<Int> = List.filled(12, 0)

test "a move that never lasts three turns running is no change" {
  moved: List<Int> = each([11], [11, 11], [11, 0, 11], [11, 11, 0, 11, 11])
  (before, after): (List<Int>, List<Int>) =
    each(([0], twelve_weeks), (twelve_weeks, twelve_weeks), (twelve_weeks, [0]))
  expect flags(weeks_of(before + moved + after, none), :week).is_empty()

  // Where days vary by a tenth, an ordinary week sometimes looks as if it had moved.
  fooled = List.filled_by(100, seed => flags(weeks_of(before + moved + after, seed), :week))
  expect fooled.count(found => not found.is_empty()) <= 5
}

test "a move of three turns is a change, though it's not the same in each" {
  expect captions_by_turn(weeks_of(twelve_weeks + [8, 12, 10] + twelve_weeks, none), :week)
    == [(12, "veers to Sunday"), (15, "veers to Saturday")]
}

test "a slow move is one change, dated halfway through" {
  (weeks, percent) = (each(1, 2, 3, 4, 6, 12, 20, 40), each(8, 12, 20))
  moving = List.filled_by(weeks, week => percent * (week + 1) / (weeks + 1))
  found = flags(weeks_of(twelve_weeks + moving + List.filled(12, percent), none), :week)
  expect found.map(flag => flag.caption) == ["veers to Sunday"]
  expect (found[0].turn - 12 - weeks / 2).abs() <= 1 + weeks / 4
}

test "steps of 5% are a change each, and smaller ones are a change once they add up" {
  (first, second, turns): (Int, Int, List<Int>) =
    each((2, 2, []), (2, 4, [15]), (4, 2, [12]), (5, 5, [12, 15]))
  moved = twelve_weeks + List.filled(3, first) + List.filled(12, first + second)
  expect flags(weeks_of(moved, none), :week).map(flag => flag.turn) == turns
}

test "a holiday in the middle of a short habit doesn't hide it" {
  ledger = by_place(:week, 17, (week, day) => {
    if week == 14 and day == 2 { return 5000 }
    busy_saturday[if week >= 12 and day >= 5 { 11 - day } else { day }]
  })

  expect captions_by_turn(ledger, :week) == [(12, "veers to Sunday")]
}

test "a long habit isn't lost because its neighbor is almost the same" {
  ledger = by_place(:week, 12_012, (week, day) => {
    if week >= 12_000 and day >= 5 { return 100 * busy_saturday[11 - day] }
    100 * busy_saturday[day] + if week >= 6000 and day == 0 { 140 } else { 0 }
  })

  expect captions_by_turn(ledger, :week) == [(12_000, "veers to Sunday")]
}
