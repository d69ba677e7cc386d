// Checks the flag of a single change of habit against an exact model of the rules.
import random
import time
import ../cycles { Cycle }
import ../fixtures { by_place, varied }
import ./reading { captions_by_turn, flags }
import ./shops { Amounts, any_habit, changed }

fn total(amounts: Amounts) -> Int { amounts.sum(amount => amount else 0) }

// Under 2.5% of the trade would have to move, for each open place to take the same.
fn is_level(amounts: Amounts) -> Bool {
  open = amounts.filter_map(amount => amount)
  20 * open.sum(amount => (open.size * amount - total(amounts)).abs()) < open.size * total(amounts)
}

fn name_of(cycle: Cycle, place: Int) -> Text {
  match cycle {
    :day => "{place.zero_pad(2)}:00"
    :week => ["Monday", "Tuesday", "Wednesday", "Thursday", "Friday", "Saturday", "Sunday"][place]
    :year => time.month_names[place]
  }
}

// A model of the rules, in exact arithmetic. It's none if the habit hasn't changed.
fn right_caption(cycle: Cycle, before: Amounts, after: Amounts) -> Text? {
  rises = List.filled_by(before.size, place => {
    (after[place] else 0) * total(before) - (before[place] else 0) * total(after)
  })

  if 20 * rises.sum(rise => max(rise, 0)) < total(before) * total(after) { return none }
  if is_level(after) { return "evens out" }
  (risen, fallen) = (try rises.find_max_by(rise => rise), try rises.find_min_by(rise => rise))
  if -rises[fallen] > 2 * rises[risen] { return "leaves {name_of(cycle, fallen)}" }
  "{if is_level(before) { "sets off for" } else { "veers to" }} {name_of(cycle, risen)}"
}

test "a habit that changes gets one flag, in that turn, which says where the trade went" {
  var rng = random.new(each(0..300))
  cycle = each(Cycle.all)
  before = any_habit(edit rng, cycle)
  after = changed(edit rng, before)

  // By the day, a habit needs a week. A shorter walk in years would get its tightest turns.
  shortest = if cycle is :day { 7 } else { 3 }
  switch = rng.between(shortest, shortest + 6)
  turns = max(switch + rng.between(shortest, shortest + 6), if cycle is :year { 7 } else { 6 })
  ledger = by_place(cycle, turns, (turn, place) => if turn < switch {
    before[place]
  } else {
    after[place]
  })

  expect captions_by_turn(ledger, cycle) == match right_caption(cycle, before, after) {
    some(caption) => [(switch, caption)]
    none => List<(Int, Text)>()
  }
}

test "in trade that varies, a move of 7% is dated within a turn, and a move of 2% is no change" {
  var rng = random.new(each(0..60))
  (cycle, percent) = (each(Cycle.all), each(0, 2, 7))
  before = any_habit(edit rng, cycle)

  // The busiest place is left out, since its share may have no room to rise.
  busiest = before.find_max_by(amount => amount else 0) else panic("there are places")
  open = before.count(amount => amount is not none)
  gainer = (busiest + rng.between(1, open - 1)) % open
  rest = total(before) - (before[gainer] else 0)
  var after = copy before
  after[gainer] = 100 * total(before) * rest / (100 * rest - percent * total(before)) - rest
  found = flags(
    by_place(
      cycle,
      24,
      (turn, place) => varied(
        edit rng,
        if turn < 12 { before[place] } else { after[place] },
        :within_a_tenth,
      ),
    ),
    cycle,
  )

  expect found.size == if percent == 7 { 1 } else { 0 }
  for flag in found {
    expect 11 <= flag.turn <= 13
    name = name_of(cycle, gainer)
    expect flag.caption == "veers to {name}" or flag.caption == "sets off for {name}"
  }
}
