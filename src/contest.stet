// Tries each cycle, to find the one that has the most to show.
import math
import ./beats { Beat, RoughBeat }
import ./bends { Bend }
import ./cycles { Cycle, Turn, Walk }
import ./file_kinds { is_daily_reading }
import ./ledger { Ledger }
import ./timed_ledger { TimedLedger }
import ./walk { stride }

// A cycle that lost, or that the file can't show, with the reason.
pub type RunnerUp = walked(walk: Walk, verdict: Text) | untried(cycle: Cycle, reason: Text)

// `bends` are the winner's.
pub data Outcome { winner: Walk, bends: List<Bend>, runners_up: List<RunnerUp> }

pub fn Outcome.uncontested(timed: TimedLedger, cycle: Cycle) -> Outcome {
  winner = Walk.of(timed.written, cycle)
  Outcome { bends: bends.find(timed, winner), winner, runners_up: [] }
}

data Entrant { walked: Walk, bends: List<Bend>, drift: F64? }

fn Entrant.has_change(self) -> Bool { @bends.any(bend => bend.change is not :tightest) }

pub fn hold(timed: TimedLedger) -> Outcome {
  claim is_walk_of(result.winner, timed.written)

  ledger = timed.written
  var entrants = List<Entrant>(), untried = List<RunnerUp>()
  (beat, rough_beat) = (Beat.of(ledger), RoughBeat.of(ledger))
  for cycle in Cycle.all {
    invariant every entrant in entrants { is_walk_of(entrant.walked, ledger) }

    if obstacle(ledger, beat, rough_beat, cycle) is some(reason) {
      untried.push(:untried(cycle, reason))
    } else {
      walked = Walk.of(ledger, cycle)
      entrants.push(Entrant {
        bends: bends.find(timed, walked),
        drift: drift(walked, timed),
        walked,
      })
    }
  }

  if entrants.is_empty() {
    return Outcome { ..Outcome.uncontested(timed, :year), runners_up: untried.first_items(2) }
  }

  chance = chance_drift(ledger)
  rank(edit entrants, chance)
  Entrant { walked: winner, bends: found, drift: best } = entrants.remove(0)
  beaten = entrants.map(entrant => {
    RunnerUp.walked(entrant.walked, verdict(entrant.drift, best, chance))
  })

  Outcome { winner, bends: found, runners_up: beaten + untried }
}

// A cycle with a change of habit beats one with none. After that, the winner is the one in which
// the mixer drifts farthest. If none drifts farther than chance would take it, the trade is even,
// and the shortest cycle wins, since it draws the best rosette.
fn rank(edit entrants: [Entrant], chance: F64) {
  // If a habit changed in any cycle that was tried, the winner has a change to show.
  claim every entrant in old entrants {
    if shows_change(entrant.bends) { shows_change(entrants[0].bends) }
  }

  claim every entrant in entrants {
    any given in old entrants { identical(entrant, given) }
  }

  // A cycle that never finishes a turn comes after all those that do.
  entrants.sort_by(entrant => match entrant.drift {
    some(distance) if distance > chance => -distance
    some(_) => 0.0
    none => 1.0
  })

  // The sort is stable, so drift still decides between cycles that are alike in this.
  entrants.sort_by(entrant => if entrant.has_change() { 0 } else { 1 })
}

spec fn shows_change(found: [Bend]) -> Bool {
  any bend in found {
    bend.change is :sets_off(_) | :veers(_) | :leaves(_) | :evens_out
  }
}

spec fn is_walk_of(walked: Walk, ledger: Ledger) -> Bool {
  if Walk.of(ledger, walked.cycle) returns own { own.trail == walked.trail }
}

// Why a walk in this cycle would say nothing about the amounts, if it wouldn't.
fn obstacle(ledger: Ledger, beat: Beat, rough_beat: RoughBeat?, cycle: Cycle) -> Text? {
  first = ledger.first()
  match cycle {
    :day if not ledger.has_times() => "no times of day"
    :day if is_daily_reading(ledger) => "one time of day"
    :week if ledger.opening.days_a_week() == 1 => "just one open day"
    :week if beat.tick is :month => "no daily rows"
    :week if ledger.rows.all(row => (row.at.day - first.day) % 7 == 0) => "just one weekday"
    :week if beat.step > 7 => "no daily rows"
    :week if rough_beat is some(rough) and rough.usual_space > 8 => "no daily rows"
    :week if rough_beat is some(rough) and rough.is_mostly_one_weekday => "mostly one weekday"
    :year if ledger.last().day == first.day => "just one date"
    else => none
  }
}

// The farthest from its start that the mixer ends a whole turn. Partway through one it's always
// away from home, and would be farther in a long cycle than in a short one.
fn drift(walked: Walk, timed: TimedLedger) -> F64? {
  ends = walked.whole_turns().filter_map(turn => full_circle(walked, turn, timed))
  spots = ends.map(end => walked.trail[end])
  spots.map(spot => F64(spot.x).hypot(F64(spot.y))).max_by(distance => distance)
}

// Weeks and years are cut at midnight. But if the file began at noon, the beater only comes full
// circle at noon, some rows after the turn's end. This is none if the file stops before that.
fn full_circle(walked: Walk, turn: Turn, timed: TimedLedger) -> Size? {
  (ledger, timetable) = (timed.written, timed.timetable)
  if walked.cycle is :day or timetable.times.is_empty() { return turn.end }
  rows = ledger.rows
  first_day = timetable.due_on(ledger.opening, rows[0].at.day)
  earlier_times = min(timetable.count_before(rows[0].at.second), first_day.end)
  before_start = if earlier_times > first_day.start { earlier_times } else { 0 }
  var end = turn.end
  while end < rows.size
      and walked.shoves[end].place == walked.shoves[0].place
      and timetable.count_before(rows[end].at.second) < before_start {
    end += 1
  }

  if end < rows.size { return end }
  last_day = timetable.due_on(ledger.opening, ledger.last().day)
  last_day_needs = if before_start == 0 { last_day.end } else { min(before_start, last_day.end) }
  is_on_last_day = before_start == 0 or end > turn.end
  has_last_time = min(timetable.count_through(ledger.last().second), last_day.end) == last_day_needs
  if is_on_last_day and has_last_time { end } else { none }
}

// Amounts that vary with no rhythm at all drift this far about once in fifty files.
fn chance_drift(ledger: Ledger) -> F64 {
  mean = math.sum_of(ledger.rows, row => F64(row.amount)) / F64(ledger.rows.size)
  2.0 * F64(stride) * math.sum_of(ledger.rows, row => (F64(row.amount) - mean).powi(2)).sqrt()
}

fn verdict(own: F64?, best: F64?, chance: F64) -> Text {
  (some(distance), some(farthest)) = (own, best) else return "less than one whole turn"
  if distance == 0.0 { return "comes back to its start" }

  // A cycle that drifts farther than the winner can only have lost for want of a change.
  if distance > max(farthest, chance) { return "no change of habit" }
  if farthest <= chance { return "drifts no more than chance" }
  percent = 100.0 * distance / farthest
  if percent < 1.0 { "drifts under 1% as far" } else { "drifts {percent.floor()}% as far" }
}
