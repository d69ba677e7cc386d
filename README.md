# Where the Mixer Walked

A mixer walks when its load is lopsided, and so does this chart. Give it a CSV of dates and amounts,
and one turn of the beater becomes a day, a week or a year. Each row shoves the mixer toward its place
in that cycle, as far as its amount. Even trade stays on the spot, busy Saturdays go looping off toward
Saturday's wall, and a change of habit is a bend. It writes one SVG, which needs no fonts.

    stet build                                      # writes tmp/main
    tmp/main --sample -o tmp/year.csv               # a made-up year at a bakery
    tmp/main tmp/year.csv -o tmp/walk.svg           # tries each cycle, and sketches the runners-up
    tmp/main --cycle year --title "Our buns" < tmp/year.csv > tmp/buns.svg

It exits with 1 for data that it can't read, 2 for a wrong option or file, and 3 if it can't write.

## The CSV
    date,takings
    2026-03-14,612.40
    2026-03-15 09:30,"$1,204.10"

Dates have the year first, and `2026-03` is a month. The day cycle needs times, after the date or in a
column named `time`. The header is optional, rows can be in any order, and cells can be split by commas,
semicolons, tabs or bars. If it picks the wrong columns, name them with `--date-column` and
`--amount-column`. A day with no row or no amount counts as missing, so write 0 for a day you were shut.

## The picture
- **Chalk** is the trail. Its colors tell the time, and the tray below is their key.
- **Tiles** are the scale: each is a round amount across.
- **Bunting** dates up to four changes of habit, and says where the trade went. That's when 5% or more
  of it moves between weekdays, hours or months for three turns, however slightly the trail bends.
- **Flour** marks the days that broke the record.
- **A red cross** marks each place where rows are missing.

## What's proved, and what's tested
Proved:
- A turn that has the same amount at each of its places ends exactly where it began, and each shove
  moves the mixer once, by its own step. That rows get the right places, and that a step has the right
  direction and length, is only tested, with leap years and with weekly, monthly and hourly rows.
- The trail's points keep one scale, across and down, to a tenth of a pixel, and all are inside their
  frame. That the bar under the room shows that scale is only tested.
- The box that's found for a label or the mixer touches no part of the trail, and no other such box.
  That a box is found, and that the lettering and the flags stay in it, is only tested.
- Given how far each share rose, a flag never says that trade went to a place whose share fell. It names
  the one that rose most, or one that fell over twice as far, or says that trade evened out. Working out
  the shares, and whether they're even, is only tested, and so is turning a place into its name.

The rest is only tested: reading the CSV, choosing the cycle, and finding gaps, changes of habit and
records. src/scene.tests checks the bunting of made-up shops against an exact model, and again with rows
missing and with trade that varies by a tenth. Such trade can now and then hide a change or fake one.
test/picture.py measures finished SVGs for scale and for labels on the trail, and test/large.sh draws a
million rows, which takes about 5 seconds and 320 MB. A million single sales over a thousand years, drawn
by the day, take twice that.
