// How the claims count the time in which the shop is open. Holidays keep their places, and so
// count.
import ./openings { Opening }
import ./stamps { Stamp }

// From 0 for Monday. Day 0 was a Thursday.
pub spec fn weekday(at: Stamp) -> Int { (at.day + 3).floor_mod(7) }

pub spec fn is_on_open_weekday(opening: Opening, at: Stamp) -> Bool {
  opening.week[weekday(at)] is not none
}

// How many of the first `count` weekdays from Monday are open.
pub spec fn open_among(opening: Opening, count: Int) -> Int {
  require 0 <= count <= 7

  opening.week[..count].count(hours => hours is not none)
}

// Numbers the days on open weekdays, from the Monday before day 0.
spec fn open_day_number(opening: Opening, day: Int) -> Int {
  (day + 3).floor_div(7) * open_among(opening, 7) + open_among(opening, (day + 3).floor_mod(7))
}

pub spec fn open_days(opening: Opening, from: Int, to: Int) -> Int {
  opaque
  open_day_number(opening, to) - open_day_number(opening, from)
}

// So a day on an open weekday has one place, and a day on a shut one has none.
pub proof fn open_days_count_once(opening: Opening, at: Stamp) {
  claim open_days(opening, at.day, at.day + 1)
    == if is_on_open_weekday(opening, at) { 1 } else { 0 }
}

pub spec fn day_length(opening: Opening) -> Int { opening.span.closes - opening.span.opens }

pub spec fn is_in_span(opening: Opening, at: Stamp) -> Bool {
  opening.span.opens <= at.second < opening.span.closes
}

pub spec fn round_the_clock(opening: Opening, at: Stamp) -> Int {
  if is_in_span(opening, at) { at.second - opening.span.opens } else { 0 }
}

// The time that has gone by, leaving out the shut weekdays and the nights.
pub spec fn seconds(opening: Opening, at: Stamp) -> Int {
  opaque
  earlier = open_days(opening, 0, at.day) * day_length(opening)
  if not is_on_open_weekday(opening, at) { return earlier }
  earlier
    + if at.second >= opening.span.closes {
      day_length(opening)
    } else {
      round_the_clock(opening, at)
    }
}

pub proof fn later_days_count_more(opening: Opening, from: Int, day: Int, later: Int) {
  require day <= later
  claim open_days(opening, from, day) <= open_days(opening, from, later)
}

// An open day from `start` up to `end` has one of their places, from whichever day they're counted.
pub proof fn open_day_has_a_place(opening: Opening, from: Int, start: Int, end: Int, at: Stamp) {
  require start <= at.day < end, is_on_open_weekday(opening, at)
  claim open_days(opening, from, start)
    <= open_days(opening, from, at.day)
    < open_days(opening, from, end)
  claim open_days(opening, from, at.day) - open_days(opening, from, start)
    == open_days(opening, start, at.day)
  claim open_days(opening, from, end) - open_days(opening, from, start)
    == open_days(opening, start, end)

  // The count never falls, and it rises over this day.
  open_days_count_once(opening, at)
  later_days_count_more(opening, from, start, at.day)

  // Nor does it fall from the next day on.
  later_days_count_more(opening, from, at.day + 1, end)
}
