// The days by which habits are compared, and which of their hours count.
//
// The walk's days won't do. They may begin at noon, and then a busy Sunday would look like a busy
// morning.
import ./ledger { Row }
import ./openings { Hours, Opening }
import ./stamps { Stamp }
import ./tally { Period }

// Each day begins at `first_hour`. For each of `hours`, `usual_seconds` says how long the shop is
// usually open in it.
pub type TradingDays {
  opening: read Opening,
  hours: [Size],
  first_hour: Size,
  usual_seconds: List<Int?>,
}

// `hours` are those that ever have a row, in order.
pub fn TradingDays.of(opening: Opening, hours: [Size]) -> TradingDays {
  TradingDays {
    opening,
    hours,
    first_hour: first_trading_hour(hours),
    usual_seconds: hours.map(hour => usual_seconds_open(opening, hour)),
  }
}

// The hour after the longest lull. The lull that takes in midnight counts double, so that only a
// shop that trades through the night has days that aren't the calendar's.
fn first_trading_hour(hours: [Size]) -> Size {
  overnight = hours[0] + 24 - hours[hours.size - 1]
  lulls =
    List.filled_by(hours.size, i => if i == 0 { 2 * overnight } else { hours[i] - hours[i - 1] })
  hours[lulls.find_max_by(lull => lull) else panic("there's a row")]
}

fn TradingDays.day_of(self, at: Stamp) -> Int {
  if at.second < 3600 * @first_hour { at.day - 1 } else { at.day }
}

pub fn TradingDays.cut(self, rows: [Row]) -> List<Period> {
  var days = List<Period>(), start = 0
  for alike in rows.chunks_by(row => @day_of(row.at)) {
    days.push(Period { day: @day_of(alike[0].at), start, end: start + alike.size })
    start += alike.size
  }

  days
}

// A shut hour says nothing about a habit, and nor does one that's open for an unusual part.
// `amounts` has what each of the hours took in the trading day that began on `day`.
pub fn TradingDays.forget_shut_hours(self, day: Int, edit amounts: [F64?]) {
  if not @opening.is_stated() { return }
  for column, hour in @hours {
    open = @opening.hours_on(if hour < @first_hour { day + 1 } else { day })
    if seconds_open(open, hour) != @usual_seconds[column] { amounts[column] = none }
  }
}

fn seconds_open(opening_hours: Hours?, hour: Size) -> Int {
  hours = opening_hours else return 0
  max(min(hours.closes, 3600 * (hour + 1)) - max(hours.opens, 3600 * hour), 0)
}

// The commonest among the weekdays that are open in this hour, or in a tie the longest.
fn usual_seconds_open(opening: Opening, hour: Size) -> Int? {
  parts = opening.week.map(hours => seconds_open(hours, hour)).filter(part => part > 0)
  parts.max_by(part => (parts.count(other => other == part), part))
}
