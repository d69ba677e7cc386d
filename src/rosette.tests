import ./cycles { Cycle, Walk }
import ./fixtures { by_place, daily }
import ./ledger { Ledger }
import ./plots { Plot }
import ./room

fn colors_shown(ledger: Ledger, cycle: Cycle) -> Int {
  plot = Plot.of(Walk.of(ledger, cycle).trail, room.trail_frame)
  draw(plot.points, chalk.sticks(ledger), each(22, 48)).xml().count("<path ")
}

test "even trade shows each of its colors, in any cycle" {
  cycle = each(Cycle.all)
  ledger = by_place(cycle, each(2, 8, 52), (_, _) => 10)
  expect colors_shown(ledger, cycle) == chalk.sticks(ledger).size
}

test "turns retrace each other though their steps are tiny, or not quite the same" {
  expect colors_shown(daily("2020-01-01", 3653, _ => 10), :year) == 10
  expect colors_shown(by_place(:day, 56, (_, _) => 10), :week) == 8
  expect colors_shown(by_place(:week, 8, (week, day) => 5000 + week * day % 3), :week) == 8
}

test "a trail that only crosses itself is left alone" {
  // It takes two busy days, since a lone one's step runs along the drift, and so along the last.
  expect colors_shown(by_place(:week, 8, (_, day) => if day >= 5 { 20 } else { 10 }), :week) == 0
  expect colors_shown(daily("2025-01-01", 365, _ => 10), :year) == 0
}
