# Where the Mixer Walked

This program draws a chart that shows the rhythms in a shop's trade, and when they changed. You give it a
CSV of dates and amounts, and it writes one SVG picture, which needs no fonts.

A bakery's mixer walks across the floor when its load is lopsided, and so does the one in the chart. One turn
of its beater stands for a cycle, which is a day, a week or a year. Each row shoves the mixer toward the
row's place in that cycle, as far as its amount. Even trade stays on the spot, busy Saturdays go looping off
toward Saturday's wall, and a change of habit is a bend.

## Drawing a chart
Run all of the examples from this folder. These commands build the program, write a made-up year at a
bakery, and draw it. Open tmp/walk.svg in a browser to see the chart.

    stet build
    tmp/main --sample -o tmp/year.csv
    tmp/main tmp/year.csv -o tmp/walk.svg

The program tries each cycle, draws the best on the floor, and sketches the runners-up in the margin. The
floor gets a cycle in which a habit changed, if there is one. Otherwise, or among several, it gets the one in
which the mixer drifts farthest. You can choose the cycle and the heading yourself, and use pipes for files:

    tmp/main --cycle year --title "Our buns" < tmp/year.csv > tmp/buns.svg

`tmp/main --help` lists the options. The program exits with 1 for data that it can't read, 2 for a wrong
option or file, and 3 if it can't write.

## What the picture shows
- **Chalk** is the mixer's trail. Its colors tell the time, and the tray below is their key. Where turns
  retrace each other, their colors take turns in stripes.
- **Tiles** are the scale. Each is a round amount across, or the amount that you gave `--tile`.
- **Bunting** dates up to four changes of habit, and its flags say where the trade went. A habit has changed
  when 5% or more of the trade moves between weekdays, hours or months for three turns, however slightly the
  trail bends. By the day, it has to last a week, and what happens every week is no change. A short
  walk by the year that has no change gets a "tightest turn" at a month that was clearly quiet.
- **Flour** marks the days that broke the record. In a file of outgoings, those are the largest bills.
  If a file spans over 28 days, its first seven get none, except for its best day.
- **A red cross** marks each place where rows are missing.

In the sample year, the mixer sets off for Saturday in March, veers to Sunday in June, and veers to Tuesday
in September. Its two crosses are a week in May and a day in October.

## The CSV
Each row has a date and an amount, like these:

    date,takings
    2026-03-14,612.40
    2026-03-15 09:30,"$1,204.10"

Dates have the year first. `2026-03` is a month, but a running number such as `2026-003` is never a date.
The day cycle needs times, after the date or in a column named `time`. The header is optional, rows can be
in any order, and cells can be split by commas, semicolons, tabs or bars. A day with no row or no amount
counts as missing, so say when you're open, as below, or write 0 for a day you were shut. Rows can also come
weekly, monthly or on another beat.

The amounts are in the column named `amount`, or else `takings`, or else `total`, in any case. If that one
can't be read, the file is refused. With none of those names, the program guesses, and the heading says
what it drew. If it picks the wrong columns, name them with `--date-column` and `--amount-column`.

The decimal mark is a point, unless the file has semicolons. There, an amount that can be read only one
way, such as `950,50` or `950.50`, settles it. If none does, and one such as `1.200` can be read two ways,
the file is refused. `--decimal point` or `--decimal comma` settles it, with any separator. An amount that
doesn't fit the mark is refused.

### Times of day
Finding a missing row within a day takes a **timetable**, which is the times that most days share, as written
or at their nearest minutes. If any day has several rows and there's no timetable, a page with no gaps only
says "No days are missing."

If nine in ten of a file's dates have just one row, those are **daily totals**. Their bunting ignores the
times, so there's none by the day.

### Rows that are far apart
Rows that are about a week apart or more may be early or late, which limits what counts as missing if you
don't say when you're open. They keep a **rough beat** if three in four of the spaces between their dates
are six days or more, and they keep no exact beat that long. Their usual space is the median, or the
larger of two middle ones. A space gets a cross only if it's over one and a half times the usual, and its
label names the days between. A blank amount is still marked. The week isn't tried if the usual space is
over eight days, or nine in ten of the dates share a weekday.

## Opening hours
If you say when the shop is open, its shut time is neither missing nor quiet:

    tmp/main examples/shop.csv --open "Tue-Fri 07:00-17:00, Sat 08:00-13:00" --shut 2025-12-25 -o tmp/shop.svg

`--open "Tue-Fri 07:00-17:00, Sat 08:00-13:00"` lists days or ranges, in three letters of any case. A range
may wrap, as in `Sat-Tue`. Days that aren't named are shut, and a day without hours is open throughout.
Hours include the opening time but not the closing time, which may be 24:00. In a file with no times, only
the days count. `--shut 2025-12-25,2025-08-04..2025-08-17` lists holidays, with both ends included. Alone,
it implies `--open Mon-Sun`.

- **The circles skip shut time.** The open weekdays share the week, the day runs from the earliest opening
  to the latest closing, and each year is divided among its open days. Holidays keep their places. With
  only one open weekday, the week isn't tried, and `--cycle week` is refused.
- **A row is due on every open day,** and nothing is due in shut time. A 0 or a blank there is read as if
  its line weren't in the file.
- **Any other row in shut time is out of hours,** unless it's just early or late for a time that's due. It
  still shoves and counts toward flour, but says nothing about a habit. The key counts these rows.
- **A daily total counts toward its day's habit,** even if it's written at closing or after. The key still
  counts it as out of hours. A 0 then still isn't a row, so its day gets a cross.

There are four limits:
- **Hours can't run past midnight.** `Fri 20:00-02:00` is refused.
- **There are no lunch breaks.** A weekday has one opening and one closing, and naming it twice is refused.
- **Weekly or monthly totals don't work.** The open days between them get crosses, so draw those files
  without these options.
- **Weekdays with other hours aren't judged on their own.** That matters if they share under two hours with
  the rest, such as mornings on Tuesday and Wednesday and only afternoons after that. By the day, a change
  among those hours may then get no flag.

## Comparing two shops
Each walk is enlarged to fill the floor, so give both charts the same `--tile` to compare them:

    tmp/main examples/high-street.csv --tile 1000 --cycle week -o tmp/high-street.svg
    tmp/main examples/station.csv --tile 1000 --cycle week -o tmp/station.svg

Each tile then stands for exactly that amount and is 60 pixels across, so here a row of 500 is a step of
30 pixels in both. The amount is a number above 0, such as `2500` or `2.5`, with a point whatever the
file's decimal mark is. The same `--cycle` gives both charts the same kind of turn. The sketches keep their
own scales. Pages with different margins differ in width, so view them at the same zoom.

The whole walk has to be on the floor, with room round it for the mixer and the labels, so it must be under
944 pixels across and 664 down. A tile that's too small for that is refused, and the message gives one that
fits. To choose one for two shops, draw each without `--tile`, and take the larger of the keys' amounts.

## Limits
These can mislead you, with no warning on the page. A false flag can also take the floor from a real one.

### In reading the file
- **The wrong column may be drawn.** If none is named as the amounts, one that can't be read is passed over,
  and ids or times such as `0930` may be drawn. Invoice numbers from `2025-01` to `2025-12` look like months.
- **Stray quotes and commas change the rows.** Two ditto marks (`"`) hide the rows between them. An unquoted
  `1,200` is read as 1 if there's a spare column for the rest.
- **A second `--shut` replaces the first,** so give all of the holidays in one.
- **Times are taken as written.** If they're in UTC, each change of the clocks brings crosses and a flag.

### In crosses and steps
- **Some lost rows get no cross:** a second till's, which can also fake a flag, and a week or so of days in
  a file that was mostly weekly before it turned daily.
- **Hundreds of crosses** run together and hide the chalk.
- **Rows on a rough beat** point to mid-month if each has a month of its own.

### In the bunting
- **A shop that makes a loss overall is read as outgoings,** as is one with a single huge negative row. If
  its good day moves from Saturday to Sunday, the flag says "veers to Saturday".
- **No flag** goes to a change in rows that come every 2 to 5 days, or every 5, 7 or 10 hours. One blank
  amount can cost a log of single sales its flags by the day. A log that nearly always has one sale a day
  is taken for daily totals.
- **Rows that come just before the hour** for a week or more, even by a second, can get two false flags.
- **A weekly routine takes about a month of rows to learn.** In a shorter file, a real change may get no
  flag, and nor may a routine that only holds for a few weeks. If every weekday has a rush of its own, a habit
  needs three weeks. If only some weekdays change, the flag speaks of those, and doesn't name them.
- **Chance still gets a flag** in up to about 5 in 100 years of a few sales a day, or of profits and losses.
  It's nearer 1 in 10 with a few huge rows, as in a bank statement. In such files, a small or short change
  can be missed.

## What's proved, and what's tested
Each rule that's listed here in bold is proved for every input, as far as its own paragraph says.
The proofs are about runs that finish, and don't rule out a crash, except in reading an amount's cell.
They take the options as given, so reading `--cycle`, `--open`, `--shut` and `--tile` is only tested. So is
writing the picture as SVG.

- **Each row shoves once.** Unless the file is refused, each line after its header becomes a row or a
  missing row. A line can only be dropped if you said when you're open, and it has a 0 or a blank. Each row
  is one shove with that row's amount, and nothing else moves the mixer.

  Splitting the CSV into lines, finding the header and the columns, giving each row its line's date and
  amount, and telling a 0 or a blank in shut time are only tested. So are each shove's direction and length.
  A quoted cell can span several lines, so two stray quotes can hide the rows between them.
- **A named column is never passed over.** If the header has the name that you gave `--amount-column`, or
  without that, `amount`, `takings` or `total`, the column that's chosen for the amounts has such a name.

  Only tests check which of those three wins, that its cells are drawn or the file refused, and that a
  running number is no date.
- **Even trade comes home.** The mixer ends each of these exactly where it began, whatever else is in the
  file:
  - By the week, it's any stretch of rows in which each open weekday takes the same total.
  - By the day, it's a day whose times are evenly spaced round its circle, and each take the same total. Days
    run from the first row's time. The circle is the whole clock, unless `--open` gives hours.
  - By the year, it's a year whose open days each take the same total. Years run from one anniversary of the
    first row to the next, or from New Year if only shut weekdays lie between that and the first row.

  That stretch may have no row on a shut weekday, nor, by the day, one outside the circle. Holidays count
  as open days, so a week or a year that has one isn't even.

  Without `--open` or `--shut`, a year of weekly or monthly rows also comes home if each takes the same.
  A year of weeks ends at the one nearest the first row's anniversary, so it needn't be a calendar year.
  Rows on a rough beat, or a few seconds off their times, needn't come home exactly.

  Only tests check where the day's circle begins and ends, when years run from New Year, whether a file is
  seen to be weekly or monthly, and that a year from noon to noon comes home.
- **The floor has one scale.** The floor's trail is the walk of your rows, in the cycle that you asked for,
  if you did. It keeps one scale, across and down, to a tenth of a pixel, and stays inside its frame on the
  floor. With `--tile`, the walk's size never changes that scale, and a walk is refused just when it
  wouldn't fit.

  Turning `--tile`'s amount into a scale is only tested, so it isn't proved that two charts agree. Nor is it
  proved that the trail otherwise fills its frame, or that the bar, the tiles and the sketches are to scale.
- **No label covers the trail.** The mixer and each label on the floor get a box of their own size, which
  touches no part of the floor's trail.

  Only tests check that there's room for each label, that its ink stays in its box and off the other labels,
  and that the rest of the page's lettering keeps off every trail.
- **A flag names the right place,** given the habits that were found before and after it. It never says
  that trade went to a place whose share fell, or left one whose share rose. It names the place that rose
  most, or one that fell over twice as far, or says that trade evened out. As many changes are kept as
  were found, up to four.

  Working out the habits, how far each share moved and whether trade is even is only tested. So are leaving
  out shut time, rows out of hours and the times of daily totals, choosing the four, and getting each flag
  into the picture.
- **A change of habit wins.** If a change was found in any cycle that was tried, the cycle that's ranked
  first has one too. It needn't be the biggest change.

  Only tests check which cycles are tried, how drift ranks them, and that the winner's bunting reaches the
  floor.

**It isn't proved that a flag marks a real change, has the right date, or appears for every change.**
Finding changes is only tested, and it has the limits above. Settling the decimal mark,
and finding gaps, records and rows out of hours, are only tested too. So is that a 0, a blank or no row for
shut time gives the same picture.

### Where the tests are
`stet prove` checks the proofs, and `stet test --scripts` runs the tests. Most of the tests in src/ are beside
the module that they check. The scripts in test/ run the built program.

- src/flags/ has the bunting's tests. They check made-up shops against an exact model, and again with rows
  missing, with weekly routines, with opening hours, and with trade that varies by a tenth. Such trade can now
  and then hide a change or fake one. They also count the wrong flags in made-up years of a few sales a day,
  and of profits and losses, a hundred of each kind.
- test/picture.py measures finished SVGs: each step of the floor's trail and the sketches', the tiles and
  the signs, and that no lettering, mixer or other paint hides a trail or a cross. It does so with
  `--tile` too, up to the frame's edge.
- test/marks.py checks that each cross, pin, burst and label is at its own point of the trail, and says
  the right thing.
- test/open_shops.py checks the steps, signs, crosses and key of made-up shops with opening hours against a
  slow model.
- test/bunting.py, columns.py, crosses.py, flour.py, opening_hours.py and tiles.py each check the pictures of
  particular files, on the subject that they're named for.
- test/run.sh checks pipes, links and exit codes, and test/readme.py runs the examples on this page.
- test/large.sh draws a million rows, which takes 5 to 15 seconds, by the machine, and 320 MB, or up to
  400 MB with opening hours. A million single sales over a thousand years, drawn by the day, take twice
  as long and 950 MB, and a million rows that grow steeply can take 45 seconds.

No test runs an SVG viewer, or checks that the strokes in src/alphabet.txt look like their letters.

NOTES.md has the rules that must always hold, and the finer ones that this page leaves out.
