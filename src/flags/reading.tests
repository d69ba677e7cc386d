// The tests in this folder make up shops whose habits are known, and check the bunting that they
// get. This reads it for them all.
import time
import ../bends
import ../changes { Change }
import ../cycles { Cycle, Walk }
import ../fixtures
import ../ledger { Ledger }
import ../scene
import ../timed_ledger { TimedLedger }

// `turn` is the walk's turn that it hangs in. `caption` is what it says, less any year.
pub data Flag { date: time.Date, turn: Int, change: Change, caption: Text }

pub fn flags(ledger: Ledger, cycle: Cycle) -> List<Flag> {
  walked = Walk.of(ledger, cycle)
  bends.find(TimedLedger.of(ledger), walked).map(bend => {
    date = ledger.rows[bend.row].at.date()
    turn = walked.turns.partition_point(each => each.end <= bend.row)

    // With opening hours, a turn may begin with a row that the bunting leaves out.
    should_start_turn = bend.change is not :tightest and not ledger.opening.is_stated()
    if should_start_turn and walked.turns[turn].start != bend.row { panic("it starts a turn") }

    lettered = scene.bunting_for(ledger, cycle, bend).caption.text
    year = if ledger.spans_years() { "{date.year}: " } else { "" }
    caption = lettered.strip_prefix(year) else panic("a walk of several years names the year")
    Flag { date, turn, change: bend.change, caption }
  })
}

// Counts from Monday 6 January 2025, when most of the made-up shops open.
pub fn Flag.day(self) -> Int { time.days_between(fixtures.date("2025-01-06"), @date) }

// As in "2025-03-31 veers to Sunday".
pub fn captions_by_date(ledger: Ledger, cycle: Cycle) -> List<Text> {
  flags(ledger, cycle).map(flag => "{flag.date} {flag.caption}")
}

// As in (12, "veers to Sunday").
pub fn captions_by_turn(ledger: Ledger, cycle: Cycle) -> List<(Int, Text)> {
  flags(ledger, cycle).map(flag => (flag.turn, flag.caption))
}
