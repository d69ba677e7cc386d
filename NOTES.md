# Notes

## Rules that must always hold
The only exceptions are the limits that README.md gives.
1. A day, week or year whose trade is even all round its circle comes home exactly.
2. Every row shoves the mixer once, toward its place in the cycle, as far as its amount. A 0 in shut time
   isn't a row. Rows and cells are as CSV splits them, so a stray quote or comma can change them.
3. What can't be read is refused, and never skipped or guessed at. That goes for a row, for an amount that
   could mean two things, and for a column that's named as the amounts. Without semicolons or
   `--decimal`, the mark is a point, so there an amount means just one thing.
4. The same amount is the same distance anywhere on the floor, in any direction, and in any two charts that
   are drawn with the same `--tile`. The whole walk is on the floor.
5. Missing rows are marked, and no amount is made up for them. An open day with no amount, between the first
   row and the last, always gets a cross.
6. Shut time never gets a cross, and writing 0, a blank or no row for it gives the same picture.
7. No label covers the trail.
8. Bunting hangs where habits changed, however lopsided trade already was, and not where they didn't: not
   for what happens every week, and not for chance.
9. A flag never says that trade went to a place whose share fell. In a file whose total is negative, that's
   its share of the outgoings.
10. If a change of habit is found in any cycle that was tried, the floor shows a change.

## Other rules
These are the ones that neither SPEC.md nor README.md gives. `--open` and `--shut` change some of them, as
the last section says.

### Reading the file
- The dates are in the column named `date`, or else the first in which half the rows or more have one.
  If no column is named as the amounts, they're in the next one with numbers.
- A date with no time is midnight, even among rows that have one. A time that's written with the date wins
  over the column named `time`, unless all are midnight.
- Times are kept to the second, and a zone's offset is ignored. Amounts are kept to 15 digits of the file's
  largest.
- An amount of `-`, `NA`, `N/A`, `NaN` or `null` is a blank.
- With semicolons, it's the first amount that can be read only one way that settles the decimal mark. Other
  columns settle nothing.
- A row may not have more cells than the header, or with no header, than any row that has an amount.
- `--out` is refused if it's the input file, even if that comes by standard input.

### The walk and its scale
- Midnight, Monday and New Year are straight up, and the beater turns clockwise. In a week or a year,
  all of a day's rows shove the same way.
- Turns are counted from the first row. Each year is divided evenly among its own days, weeks or
  months, so a row can point up to one of those away from its date. An even calendar year needn't come
  home: in a file that begins in July 2023, 2024's 53 Mondays overshoot by a week's step.
- A negative amount shoves backward. Rows with the same time each shove, in the file's order.
- `--tile` takes `.5` and `5.`, but no sign, exponent or spaces. The key gives all of the amount's digits,
  with commas, less any zeros that don't count. A very long one is lettered smaller, to fit.
- A `--tile` that's too small for the winning cycle is refused, even if a runner-up would fit, and the page
  never grows. None is too large, though the walk may shrink to a dot.

### Choosing the cycle
- In ranking the cycles, a tightest turn isn't a change of habit. A cycle's drift is the farthest from the
  start that any of its whole turns ends. Drift that chance would explain counts as none, a tie goes to the
  shorter cycle, and a cycle with no whole turn comes last. If a file begins partway through its timetable,
  a week or a year is measured at that time of day.
- A runner-up that drifts farther than the winner, and than chance, says "no change of habit".
- A cycle that the rows can't show, such as a week for rows a week or more apart, isn't tried, and one
  line says why. `--cycle` draws it anyway, except that a day is refused if there are no times.
- Each sketch has a bar that gives its scale. A lone sketch gets a larger slate, and with no sketch the page
  has no margin.

### Missing rows
- Rows are due at the longest beat that they all keep to, and at each time of the timetable, if there is
  one. Nothing is due before the first row or after the last.
- The three gaps in which the most rows were due are labeled. On a rough beat, those are the longest in days.
- Monthly rows keep an exact beat if their days of the month are at most nine apart. A blank's date counts
  toward a rough beat.
- Every weekday has the same timetable, so a Saturday that closes early gets a cross each week.
- In telling whether most days have a time, a first or last day that's cut short before it doesn't count.
  Half of the days will do if the rows are evenly spaced, and in a file of one or two dates, all of
  those even times are due. There's no timetable unless three in four of the times written are in it.
- Nearest minutes are only tried if the times as written keep no timetable, and half a minute rounds up.
  If those keep one, gaps and habits go by them, but rows shove at their own times.
- Rows whose times differ from day to day, as when they come every five hours, keep no timetable.
  Nor does a file with one row a day.
- Rows a minute apart or less are single sales, and keep no timetable, unless nine in ten of their
  times have the same number of rows.
- A row may be early or late by half of the timetable's shortest space, even across midnight, and leave
  no gap. For habits, it counts in the hour that's written.

### Bunting
- A place is a weekday, an hour or a month, and its share is its part of a turn's trade. A shift between
  places is no change if the file's ordinary ups and downs would explain it. The shift is the one in the
  file's own figures, so in trade that varies, a move of 4% or 5% can fall on either side of the limit.
- Refunds count against a place's share. A turn's trade is its places' totals without their signs, so a
  weekday that gains and loses alike has a share near 0.
- For habits, a day is the calendar's, wherever the file begins. But if a lull in the hours is over twice
  as long as the one round midnight, as in a bar, it begins after that.
- Each habit needs three turns running that are all its own, though a holiday may come between them.
  A place only counts in a habit if it has rows in three of those turns. By the day, the week that a habit
  has to last is as many days as the shop trades in one.
- By the day, weekdays whose hours differ week after week are judged apart. Their changes get one flag if
  they come within four weeks of each other. It speaks of the average day of the weekdays that changed, and
  there's none if their moves all but cancel out. If just one or two weekdays changed, that has to move 5%
  of the average of all the days.
- Steps of under 5% are one change once they add up to 5%, and so is a steady slide, which is dated
  near its middle. In trade that varies, a long slide may get two flags.
- The four changes that get bunting are those that bend the drift most. Setting off and evening out count as
  right angles, so a Saturday that only gets busier is the first to lose its flag.
- A flag is dated by the first turn that shows the new habit. A turn with no rows for the places that
  changed doesn't show it. The date is that of the turn's first row as written, even just before midnight.
- If two places' shares rose or fell alike, a flag names the earlier from Monday, midnight or January. It
  "leaves" a place that it names for its fall. Lopsided trade that becomes even "evens out", and even trade
  "sets off for" its place. Even trade that starts to take 0 on Mondays "leaves Monday".
- Trade is even if under 2.5% of it would have to move to level it, or if chance explains the rest. A
  shop with no Monday rows is even if its other days are, though the mixer drifts. With a 0 it isn't.
- In telling whether a file is one of daily totals, a blank isn't a row, and a date with no row doesn't
  count. Such a file may be drawn by the day, if no cycle has a change and the day drifts farthest.
- A row that's known to be missing says nothing about a habit, and nor does a turn whose amounts are all 0.
  So a stall with rows only on Saturdays, and then only on Sundays, gets no flag. A single 0 is real trade.
  Trade that grows or shrinks with the same shares is no change.
- If a place has lost some of the rows that were due, the bunting judges it by the rest, unless those
  are usually under half of its trade. Rows that weren't due, and so get no cross, just add to their place.
- A log of single sales has no timetable. Its times are finer than hours, or else over one row in ten
  days repeats another's time. If it has no blanks, an hour without a sale took nothing. The fewer sales an
  hour has, the more of its ups and downs are chance.
- In a walk of under six whole years with no change of habit, each year's quietest month is its tightest
  turn, if it's under 80% of the usual month. A month that chance explains gets none, going by the ups and
  downs within a month. A month is judged against what the rows that it has usually take, and on a rough
  beat, one with a row only each week or two has too few.

### Flour, chalk and labels
- A record day's total beats every earlier day's, and the file's median. The best four get flour.
  A file of outgoings gets the flour that it would with every sign reversed, and its labels keep their
  signs.
- A file's span of over 28 days counts those of its first and last rows. Its first seven days are the
  calendar's, and they set the total to beat even when they get no flour.
- On an exact beat of months, the start and the records say "Dec 2024", even within one year. The heading
  and the bunting give the day.
- Stripes move no point of the trail, and where lines only cross, the later one is on top.
- The mixer stands just off the trail's end, with dashes leading to it, and shrinks if it's crowded.
  A label with no room anywhere on the floor is left out, and its mark stays.
- A title or a column's name with a character that we don't letter is set in the viewer's font.

### With `--open` or `--shut`
- Hours belong to their own part, so `Mon, Tue 09:00-17:00` is open all Monday. An hour may have one
  digit. `Mon-Mon` names Monday twice. Holidays may overlap, and be in any order.
- The page states the days from Monday, with their hours even if the file has no times. It says "except
  holidays", and doesn't list them.
- A 0 or a blank in shut time settles no decimal mark, and doesn't make the file one with times. It's
  dropped even if it's just early or late. But its line is refused for a bad date or too many cells.
- The open days share a week or a year evenly, and the first open weekday from Monday is straight up.
- Turns skip the shut weekdays, so a day that begins at noon on Saturday may end at noon on Monday.
- By the week or year, a row on a shut weekday points halfway between the open days on either side. By
  the day, a time outside the circle points straight up. Both go for rows that are just early or late too.
- The day's walls name the earliest opening, and round times at which some weekday is open.
- A time is in the timetable if most of the days that are open then have it. Rows in shut time, and days
  with no others, have no say in that.
- A row in shut time may be early or late by the usual leeway, whether or not the time that was due has
  another row. For the bunting, it counts at that time.
- A row out of hours stands in for no time in the timetable. But on an open day with no such times, it's
  that day's row, so totals that are written after closing get no cross.
- Lost rows with only shut time between them are one gap, even if a row came out of hours meanwhile. The
  cross is where the first was lost.
- The bunting is what it would be without the rows that are out of hours. In a file of daily totals, only
  a shut day's row is left out.
- A shut hour says nothing about a habit, even in a log of single sales. If weekdays are open for
  different parts of an hour, it only counts on those with the commonest part, or in a tie the longest.
  Its share isn't scaled up, so a shop that opens at 07:30 and sells steadily "veers to" a new rush, and
  doesn't "set off for" it.
