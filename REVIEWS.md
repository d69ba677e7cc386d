# Reviews

## 7 Jan 2027, of c5f26bb
I tried odd dates, amounts, quotes, titles and `--tile` amounts, files cut short or doubled, links, pipes
and a full disk. I drew made-up shops with known habits on many beats, 1,500 of them with opening hours,
and ten or so shapes of a million rows. 40,000 random files and options gave no crash. I found nothing
wrong with `--tile`. All three bugs are in the bunting, and this writes their files:

    import datetime as dt
    days = [dt.date(2025, 1, 6) + dt.timedelta(i) for i in range(357)]
    busy = lambda d: 1500 if d.weekday() == (5 if d < dt.date(2025, 7, 7) else 6) else 500
    noon = [f"{d} {h:02}:00,{[40, 40, 40, 40, 60, 80, 100][d.weekday()]}" for d in days[:140] for h in range(7, 17)][5:]
    other = [f"{d},{busy(d)}" for d in days[::2]]
    closing = [f"{d} {[17, 17, 17, 20, 17, 13, 12][d.weekday()]}:00,{busy(d)}" for d in days]
    for name in "noon", "other", "closing":
        open(name + ".csv", "w").write("\n".join(globals()[name]) + "\n")

### Bugs, worst first
1. **A file that begins at noon gets flags for changes that never happened, and they hide a real one.**
   - Input: `tmp/main noon.csv`. It has 20 identical weeks of hourly rows, from noon on the first Monday.
     All of a day's hours take the same, and trade builds toward Sunday.
   - Right answer: no bunting, by rule 6 in NOTES.md. No hour's share of any day ever changes. The same
     file gets none if it begins at 07:00, on Monday or Tuesday.
   - It gave four flags: 9 Jan "sets off for 07:00", 13 Jan "evens out", and the same on 16 and 20 Jan.
     `--open "Mon-Sun 07:00-17:00"` doesn't help.
   - Swap Saturday's and Sunday's amounts from 17 Mar, and the floor still has just those four. From
     07:00, that file rightly gets 17 Mar "veers to Saturday".
   - Of 300 shops with random weekday amounts that repeat exactly, 22 got flags from noon, and none from
     07:00. The five that I tried with rows that vary by a tenth got none.
2. **Rows every other day get no flag for a plain change of habit.**
   - Input: `tmp/main other.csv`, with or without `--cycle week`. Saturdays take three times the usual for
     26 weeks, and then Sundays do for 25.
   - Right answer: "veers to Sunday" in July, by rule 6, as with daily rows. README.md allows "another
     beat", and each weekday has a dozen rows or more on each side.
   - It drew two straight legs with a sharp bend, no bunting, and "No rows are missing."
   - Rows every 3, 4 or 5 days get no flag either. Nor, by the day, do rows every 5, 7 or 10 hours whose
     rush moves from morning to afternoon. With half of the daily rows lost at random, 40 of 40 got theirs.
3. **Daily totals that are stamped at closing time get a false flag in place of the true one.**
   - Input: `tmp/main closing.csv`. It has one row a day, at 17:00, or 20:00 on Thursday, 13:00 on Saturday
     and 12:00 on Sunday. The busy day moves from Saturday to Sunday on 7 Jul.
   - Right answer: the week, with 7 Jul "veers to Sunday", as it gives with the times cut off. One total a
     day can't show how a day's trade is shared, and this trade is as lopsided after as before.
   - It gave the floor to the day, with 11 Jul "evens out", and nothing on the page names the change. It's
     the same if amounts vary by a tenth. With times that vary by ten minutes, it's right.

### For the owner to decide
These follow README.md or NOTES.md, but could mislead a user. I saw each one.
- **Is a weekly routine a change of habit?** A shop's rush is at 08:00 from Monday to Thursday, and at 12:00
  from Friday to Sunday, every week. Three days are three turns, so four Fridays get "veers to 12:00". The
  day then takes the floor, and a real move from Saturdays to Sundays isn't shown.
- **Should a cell that spans dated lines be refused?** With a ditto mark (`"`) as the note on two lines,
  CSV reads all between them as one cell, even with tabs. A file of 28 days with six dittos gave 18 rows,
  exit 0 and two crosses. If the lost lines end the file, the page says "No rows are missing."
- **Should it pass over a column that it can't read?** `id,date,takings` with `500 kr` draws the ids, and
  `date;takings;customers` with `1 500,00` draws the customers. `date,time,takings` with `0930` draws the
  times. Only the caption tells.
- **Should daily totals count toward a habit if they're written at closing?** With `--open`, totals stamped
  at 17:00 for `07:00-17:00` are all out of hours, so they get no bunting, and a real 0 gets a cross. One
  row with a time also puts the other 179 plain dates out of hours. The key does count them.
- **Should one blank lose a flag?** A log of 7,140 single sales moves from mornings to afternoons, and gets
  "veers to 13:00". With one blank amount six months earlier, it gets no flag.
- **Is 45 seconds too long for a million rows?** A meter with a row each minute that reads 0 for 18 months,
  and then climbs, took that by the day. So did one that grows 150-fold. Most others took 5 to 15.

## 7 Jan 2027, a second review, of dba3404
I looked where the first didn't: cells that resemble dates, rows a little off their times, amounts of both
signs, quiet shops, repeated options, and pictures in a browser. I drew about 75 kinds of made-up shop, 20
times or more each, and counted their false and lost flags. Busy sales logs, night shifts, ten-year files,
the year's directions on exact beats and the walls' signs were right. Eleven more large files, most of a
million rows, took 12 seconds at most. The program hasn't changed since the first review, whose findings
aren't repeated here. This writes the files for the five new bugs:

    import datetime as dt, random
    days = [dt.date(2025, 1, 6) + dt.timedelta(i) for i in range(357)]
    busy = lambda d: 3 if d.weekday() == (5 if d < dt.date(2025, 7, 7) else 6) else 1
    at = lambda d, s: dt.datetime.combine(d, dt.time()) + dt.timedelta(seconds=int(s))
    invoices = ["invoice,issued,total"] + [
        f"2025-{n:03},{d},{500 * busy(d)}" for n, d in enumerate((d for d in days if d.weekday() > 2), 1)]
    early = [f"{at(d, 3600 * h - (100 <= i < 103))},{busy(d) * a}" for i, d in enumerate(days)
             for h, a in enumerate([90, 200, 120, 60, 80, 150, 90, 50, 40, 30], 7)]
    r = random.Random(1)
    net = [f"{d},{r.randint(-100, 100)}" for d in days]
    r = random.Random(0)
    quiet = [f"{at(d, 3600 * r.triangular(7, 17, 9))},20" for d in days for _ in range(3 * busy(d))]
    bills = [f"2025-{d},100" for d in ("01-02", "04-29", "07-03", "10-28")]
    for name in "invoices", "early", "net", "quiet", "bills":
        open(name + ".csv", "w").write("\n".join(globals()[name]) + "\n")

### Bugs, worst first
1. **Invoice numbers such as `2025-001` are taken for the dates, so every row is drawn on the wrong day.**
   - Input: `tmp/main invoices.csv`, whose lines are like `2025-001,2025-01-09,500`. The busy day moves from
     Saturday to Sunday in July.
   - Right answer: 9 Jan to 28 Dec, with 50 gaps and 10 Jul "veers to Sunday", as `--date-column issued`
     gives. Or else a refusal, by rule 2 in NOTES.md. Neither README.md nor NOTES.md makes `2025-001` a date.
   - It exited with 0, and drew "1 Jan 2025 to 23 Jul 2025" with no bunting, a record on 3 Jan, and "No rows
     are missing." The page doesn't name the column of dates. `2026/001` is misread too, even beside a
     column named `Invoice date`.
2. **Rows that are one second early for three days get two false flags, which hide the real one.**
   - Input: `tmp/main early.csv`. It has hourly rows, and from 16 to 18 Apr they're stamped 06:59:59,
     07:59:59 and so on. No hour's share ever changes, and the busy day moves to Sunday on 7 Jul.
   - Right answer: the week, with 7 Jul "veers to Sunday", by rule 6. NOTES.md lets a row be early by half
     of the timetable's shortest space. It gives that answer if those rows are a second late, or if half of
     the year is a second early.
   - It gave the floor to the day, with 16 Apr "veers to 07:00" and 19 Apr "veers to 08:00", and nothing
     names Sunday. It's the same a minute early, and with `--open "Mon-Sun 06:30-17:00"`.
3. **Amounts of both signs, such as a day's profit or loss, nearly always get flags for pure chance.**
   - Input: `tmp/main net.csv`. Each day's amount is drawn afresh from -100 to 100, so there's no habit.
   - Right answer: no bunting, by rule 6, since "the file's ordinary ups and downs" explain it all.
   - It gave four flags: 3 Mar "veers to Thursday", 2 Jun to Monday, 25 Aug to Friday and 20 Oct to Monday.
   - Of 100 seeds, 99 got a flag. From -70 to 130 it was 48, and from 0 to 200 it was none. Of 20 made-up
     bank statements, with random spending and a monthly rent and wage, 19 got a flag.
4. **A log of a few sales a day often gets a false flag for an hour, which hides a real change.**
   - Input: `tmp/main quiet.csv`. It has three sales a day, or nine on the busy day, which moves to Sunday
     on 7 Jul. Their times are drawn in the same way all year, and are likeliest at 09:00.
   - Right answer: the week, with 7 Jul "veers to Sunday", and no flag for any hour, by rule 6.
   - It gave the floor to the day, with 11 Dec "veers to 09:00", and nothing names Sunday.
   - Of 100 seeds, 38 went that way, with `--open` or without. With no busy day, and so no change at all,
     58 got a flag. At five sales a day it was 20, at ten 6, and at thirty 3. README.md only allows for
     "now and then".
5. **Rows on a rough beat point to the middles of their months, if each has a month of its own.** It's small.
   - Input: `tmp/main bills.csv --cycle year`, with equal bills on 2 Jan, 29 Apr, 3 Jul and 28 Oct.
   - Right answer: steps at about 1°, 116°, 180° and 296°. NOTES.md says that "rows on a rough beat still
     point to their own dates".
   - It drew a square, at 15°, 105°, 195° and 285°, which is up to 15 days off.

### For the owner to decide
These follow README.md or NOTES.md, or they don't say, but could mislead a user. I saw each one.
- **Is a shop that makes a loss a file of outgoings?** A stall clears 500 on its busy day and loses 100 on
  each other, and that day moves from Saturday to Sunday. The flag says "veers to Saturday", which looks
  like a breach of rule 7. If it loses 70, it says Sunday. One row of -250,000 among a year's takings does
  the same, with "sets off for Saturday" and "record -249,500".
- **Should an unquoted `1,200` be refused if it spills into a spare column?** Under `date,takings,note`, the
  line `2025-01-02,1,200` is drawn as 1, with exit 0. So is every such line in a file with no header, if
  they all have the comma.
- **Should a second `--shut` add to the first?** `--shut 2025-04-18 --shut 2025-12-25` drops the first without
  a word, so 18 Apr gets a cross. The page says "except holidays" either way.
- **Should a second till's lost rows be marked?** With two rows each hour, one till's afternoons are lost for
  40 days. The page says "No rows are missing.", and two false flags take the floor from a real change.
- **Should times in UTC get a warning?** A shop's hourly rows, written with a `Z`, move by an hour in summer.
  That gives 146 crosses and a flag at each change of the clocks, which hide its real move to Sundays.
- **Should a rough beat end when the rows turn daily?** Three years of weekly rows and then eight weeks of
  daily ones, with eight days running lost, get no cross. The page says "No rows are missing."
- **May crosses hide the chalk?** A year of quarter hours with one row in 20 lost has 1,692 crosses. They
  run together into a band that's mostly white, and the chalk's colors can't be seen on the floor.
