// Cuts a walk into legs that have one habit each, and finds where the habit changed.
//
// Each turn starts as a leg of its own, and neighbors are joined while chance explains how they
// differ. A holiday is left as a leg too short to keep, and the legs on each side of it then join.
// By the day, a turn here is a trading day, which needn't begin when the walk's turn does.
import ./habits { Habit, least_shift, most_by_chance }
import ./noise
import ./takings { Takings }

// A habit has to last at least this many turns.
pub const shortest_leg = 3

// `walk_turn` is the walk's first turn with the new habit, and `day` is when that habit began.
pub data Switch { walk_turn: Size, day: Int, before: Habit, after: Habit }

// The turns from `start` up to `end`. Here, only turns that show a habit are counted.
data Leg { start: Size, end: Size, habit: Habit }

fn Leg.is_short(self) -> Bool { @end - @start < shortest_leg }

fn Leg.middle(self) -> Size { (@start + @end) / 2 }

// Only the turns whose first days are wanted count, and a habit needs `shortest` of those.
pub fn find_switches(takings: Takings, shortest: Int, is_wanted: fn(Int) -> Bool) -> List<Switch> {
  require shortest >= shortest_leg

  var turns = List<Habit>(), numbers = List<Size>()
  for number, taken in takings.periods {
    if not is_wanted(taken.day) { continue }
    turns.push(takings.habit_in(taken) else continue)
    numbers.push(number)
  }

  if turns.size < 2 * shortest { return [] }
  noise.measure(edit turns, takings.places.size)
  legs = cut_into_legs(turns, shortest)
  changes_among(legs).map(((from, to)) => {
    first = takings.periods[numbers[first_turn_after(turns, legs[from], legs[to])]]
    Switch {
      walk_turn: first.walk_turn,
      day: first.day,
      before: legs[from].habit,
      after: legs[to].habit,
    }
  })
}

fn cut_into_legs(turns: [Habit], shortest: Int) -> List<Leg> {
  singles = List.filled_by(turns.size, i => Leg { start: i, end: i + 1, habit: turns[i] })

  // Lone turns are dropped first, so that a holiday can't cut a habit into two that are too short.
  runs = join(singles, most_by_chance).filter(leg => leg.end - leg.start > 1)
  lasting = join(runs, most_by_chance)
    .filter_map(leg => { Leg { ..leg, habit: try leg.habit.seen_for(shortest_leg) } })

  // A long file gives chance more tries.
  limit = (most_by_chance.powi(2) + 2.0 * F64(turns.size).ln()).sqrt()
  long = join(lasting, limit).filter(leg => leg.end - leg.start >= shortest)
  legs = join(long, limit)
  var kept = List<Leg>()
  for i, leg in legs {
    if 0 < i < legs.size - 1 and is_on_the_way(turns, legs[i - 1], leg, legs[i + 1]) { continue }
    neighbors = [i - 1, i + 1].filter_map(other => legs.get(other))
    if neighbors.all(rival => lasts(turns, leg, rival)) { kept.push(leg) }
  }

  join(kept, limit)
}

// Whether the leg is just part of a slow change, because a steady slide from one neighbor to the
// other fits its turns about as well as its own habit does. That one was fitted to them, which is
// worth about one for each degree of freedom, so it has to win by more.
fn is_on_the_way(turns: [Habit], before: Leg, leg: Leg, after: Leg) -> Bool {
  // The slide has no variance, so the leg's own habit may have none either, or it would fit better.
  level = leg.habit.without_variance()
  var lead = 0.0, freedom = 0.0
  for i in leg.start..leg.end {
    way = F64(i + 1 - before.end) / F64(after.start + 1 - before.end)
    sliding = turns[i].difference(before.habit.partway_to(after.habit, way)) else return false
    staying = turns[i].difference(level) else return false
    lead += sliding.chi_square() - staying.chi_square()
    freedom = max(freedom, staying.freedom)
  }

  lead < 2.0 * freedom
}

// Two odd turns and an ordinary one can be joined by chance. So a leg needs enough turns running
// that are more like it than like its neighbor, unless the two are too close to tell apart.
fn lasts(turns: [Habit], leg: Leg, rival: Leg) -> Bool {
  if leg.habit.shift_to(rival.habit) < least_shift { return true }
  var run = 0
  for turn in turns[leg.start..leg.end] {
    leaning = lean(turn, rival.habit, leg.habit)
    if leaning > slight_lean { run += 1 } else if leaning < -slight_lean { run = 0 }
    if run == shortest_leg { return true }
  }

  false
}

// Two neighbors that could be joined, by their indexes. `end` shows if the right one has since
// grown.
data Pair { surprise: F64, left: Size, right: Size, end: Size }

fn is_more_alike(a: Pair, b: Pair) -> Bool { a.surprise < b.surprise }

// Joins neighbors, the most alike first, until they all differ by more than `limit`.
fn join(take given: List<Leg>, limit: F64) -> List<Leg> {
  var legs = List<Leg?>(), pairs = Heap<Pair>()
  for leg in take given { legs.push(leg) }
  var previous = List.filled_by(legs.size, i => i - 1), next = List.filled_by(legs.size, i => i + 1)
  for i in 1..legs.size { offer(edit pairs, legs, i - 1, i, limit) }
  while pairs.pop(is_more_alike) is some(pair) {
    (some(left), some(right)) = (legs[pair.left], legs[pair.right]) else continue
    if right.end != pair.end { continue }
    habit = left.habit.joined(right.habit) else continue
    legs[pair.left] = Leg { start: left.start, end: right.end, habit }
    legs[pair.right] = none
    (before, after) = (previous[pair.left], next[pair.right])
    next[pair.left] = after
    if before >= 0 { offer(edit pairs, legs, before, pair.left, limit) }
    if after < legs.size {
      previous[after] = pair.left
      offer(edit pairs, legs, pair.left, after, limit)
    }
  }

  legs.filter_map(leg => leg)
}

fn offer(edit pairs: Heap<Pair>, legs: [Leg?], left: Size, right: Size, limit: F64) {
  (some(first), some(second)) = (legs[left], legs[right]) else panic("neighbors are still legs")
  surprise = (first.habit.difference(second.habit) else return).surprise()

  // A new habit needn't be as steady as the rest of the file. It's enough that it doesn't change.
  is_unsteady_habit =
    first.is_short() and second.is_short() and first.habit.shift_to(second.habit) < least_shift
  if surprise < limit or is_unsteady_habit {
    pairs.push(Pair { surprise, left, right, end: second.end }, is_more_alike)
  }
}

fn shift(legs: [Leg], from: Size, to: Size) -> F64 { legs[from].habit.shift_to(legs[to].habit) }

// The indexes of the legs before and after each change of habit. Small steps add up to one change,
// which runs from the leg `from` to the farthest that they get from it.
fn changes_among(legs: [Leg]) -> List<(Size, Size)> {
  var found = List<(Size, Size)>(), from: Size = 0, farthest: Size = 0
  for next in 1..legs.size {
    if shift(legs, next - 1, next) >= least_shift {
      found.append([(from, farthest), (next - 1, next)])
      from = next
      farthest = next
    } else if shift(legs, from, next) > shift(legs, from, farthest) {
      farthest = next
    } else if shift(legs, farthest, next) >= least_shift {
      found.push((from, farthest))
      from = farthest
      farthest = next
    }
  }

  found.push((from, farthest))
  found.filter(((first, last)) => first < last and shift(legs, first, last) >= least_shift)
}

// A lean this small says nothing, as when the places that changed are missing.
const slight_lean = 0.02

// This is near 1 if the turn is like `to`, near -1 if it's like `from`, and near 0 for a holiday.
fn lean(turn: Habit, from: Habit, to: Habit) -> F64 {
  (some(first), some(second)) = (turn.difference(from), turn.difference(to)) else return 0.0
  (first.chi_square() - second.chi_square()) / (first.chi_square() + second.chi_square() + 1.0)
}

// Chance can put a turn in the wrong leg, so the date goes where it best parts the turns that lean
// each way. A turn that says nothing stays with the old habit.
fn first_turn_after(turns: [Habit], before: Leg, after: Leg) -> Size {
  var best = after.start, tally = 0.0, lowest = F64.infinity()
  for i in before.middle()..after.middle() {
    // Without rows for the places that changed, a turn could only lean by chance.
    can_tell = before.habit.shift_shown_by(after.habit, turns[i]) >= least_shift / 2.0
    if can_tell { tally += lean(turns[i], before.habit, after.habit) }
    tally -= slight_lean
    if tally <= lowest {
      best = i + 1
      lowest = tally
    }
  }

  // One turn that belongs to neither leg is the one that the change came in the middle of.
  if best == before.end and best + 1 == after.start { after.start } else { best }
}
