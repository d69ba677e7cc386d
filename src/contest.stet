// Tries each cycle, to find the one in which the load is most lopsided.
import math
import ./beats { Beat }
import ./cycles { Cycle, Turn, Walk }
import ./gaps { Timetable }
import ./ledger { Ledger, Row }
import ./walk { stride }

// A cycle that lost, or that the file can't show, with the reason.
pub type RunnerUp = walked(walk: Walk, verdict: Text) | untried(cycle: Cycle, reason: Text)

pub data Outcome { winner: Walk, runners_up: List<RunnerUp> }

// The winner is the cycle in which the mixer drifts farthest. If none drifts farther than chance
// would take it, the trade is even, and the shortest cycle wins, since it draws the best rosette.
pub fn hold(ledger: Ledger) -> Outcome {
  claim is_walk_of(result.winner, ledger)

  var walks = List<Walk>(), untried = List<RunnerUp>()
  beat = Beat.of(ledger)
  for cycle in Cycle.all {
    if obstacle(ledger, beat, cycle) is some(reason) {
      untried.push(:untried(cycle, reason))
    } else {
      walks.push(Walk.of(ledger, cycle))
    }
  }

  if walks.is_empty() {
    return Outcome { winner: Walk.of(ledger, :year), runners_up: untried.first_items(2) }
  }

  // A cycle that never finishes a turn comes after all those that do.
  (chance, timetable) = (chance_drift(ledger), Timetable.of(ledger))
  walks.sort_by(walked => match drift(walked, ledger.rows, timetable) {
    some(distance) if distance > chance => -distance
    some(_) => 0.0
    none => 1.0
  })

  winner = walks.remove(0)
  best = drift(winner, ledger.rows, timetable)
  beaten = walks.map(walked => {
    RunnerUp.walked(walked, verdict(drift(walked, ledger.rows, timetable), best, chance))
  })

  Outcome { winner, runners_up: beaten + untried }
}

spec fn is_walk_of(walked: Walk, ledger: Ledger) -> Bool {
  if Walk.of(ledger, walked.cycle) returns own { own.trail == walked.trail }
}

// Why a walk in this cycle would say nothing about the amounts, if it wouldn't.
fn obstacle(ledger: Ledger, beat: Beat, cycle: Cycle) -> Text? {
  first = ledger.first()
  match cycle {
    :day if not ledger.has_times() => "no times of day"
    :day if is_daily_reading(ledger) => "one time of day"
    :week if beat.tick is :month => "no daily rows"
    :week if ledger.rows.all(row => (row.at.day - first.day) % 7 == 0) => "just one weekday"
    :week if beat.step > 7 => "no daily rows"
    :year if ledger.last().day == first.day => "just one date"
    else => none
  }
}

// Whether each day has rows at just one time, and always at about the same hour.
fn is_daily_reading(ledger: Ledger) -> Bool {
  times = Set.of(ledger.rows.map(row => row.at)).size
  days = Set.of(ledger.rows.map(row => row.at.day)).size
  times == days and Set.of(ledger.rows.map(row => row.at.second / 3600)).size <= 3
}

// The farthest from its start that the mixer ends a whole turn. Partway through one it's always
// away from home, and would be farther in a long cycle than in a short one.
fn drift(walked: Walk, rows: [Row], timetable: Timetable) -> F64? {
  ends = walked.whole_turns().filter_map(turn => full_circle(walked, turn, rows, timetable))
  spots = ends.map(end => walked.trail[end])
  spots.map(spot => F64(spot.x).hypot(F64(spot.y))).max_by(distance => distance)
}

// Weeks and years are cut at midnight. But if the file began at noon, the beater only comes full
// circle at noon, some rows after the turn's end. This is none if the file stops before that.
fn full_circle(walked: Walk, turn: Turn, rows: [Row], timetable: Timetable) -> Size? {
  if walked.cycle is :day or timetable.times.is_empty() { return turn.end }
  before_start = timetable.count_before(rows[0].at.second)
  var end = turn.end
  while end < rows.size
      and walked.shoves[end].place == walked.shoves[0].place
      and timetable.count_before(rows[end].at.second) < before_start {
    end += 1
  }

  if end < rows.size { return end }
  last_day_needs = if before_start == 0 { timetable.times.size } else { before_start }
  is_on_last_day = before_start == 0 or end > turn.end
  has_last_time = timetable.count_through(rows[end - 1].at.second) == last_day_needs
  if is_on_last_day and has_last_time { end } else { none }
}

// Amounts that vary with no rhythm at all drift this far about once in fifty files.
fn chance_drift(ledger: Ledger) -> F64 {
  mean = math.sum_of(ledger.rows, row => F64(row.amount)) / F64(ledger.rows.size)
  2.0 * F64(stride) * math.sum_of(ledger.rows, row => (F64(row.amount) - mean).powi(2)).sqrt()
}

fn verdict(own: F64?, best: F64?, chance: F64) -> Text {
  (some(distance), some(farthest)) = (own, best) else return "less than one whole turn"
  if distance == 0.0 { return "comes back to its start" }
  if farthest <= chance { return "drifts no more than chance" }
  percent = 100.0 * distance / farthest
  if percent < 1.0 { "drifts under 1% as far" } else { "drifts {percent.floor()}% as far" }
}
