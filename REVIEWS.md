# Reviews

## 7 Jan 2027, of c5f26bb
I tried odd dates, amounts, quotes, titles and `--tile` amounts, files cut short or doubled, links, pipes
and a full disk. I drew made-up shops with known habits on many beats, 1,500 of them with opening hours,
and ten or so shapes of a million rows. 40,000 random files and options gave no crash. I found nothing
wrong with `--tile`. All three bugs are in the bunting, and this writes their files:

    import datetime as dt
    days = [dt.date(2025, 1, 6) + dt.timedelta(i) for i in range(357)]
    busy = lambda d: 1500 if d.weekday() == (5 if d < dt.date(2025, 7, 7) else 6) else 500
    noon = [f"{d} {h:02}:00,{[40, 40, 40, 40, 60, 80, 100][d.weekday()]}" for d in days[:140] for h in range(7, 17)][5:]
    other = [f"{d},{busy(d)}" for d in days[::2]]
    closing = [f"{d} {[17, 17, 17, 20, 17, 13, 12][d.weekday()]}:00,{busy(d)}" for d in days]
    for name in "noon", "other", "closing":
        open(name + ".csv", "w").write("\n".join(globals()[name]) + "\n")

### Bugs, worst first
1. **A file that begins at noon gets flags for changes that never happened, and they hide a real one.**
   - Input: `tmp/main noon.csv`. It has 20 identical weeks of hourly rows, from noon on the first Monday.
     All of a day's hours take the same, and trade builds toward Sunday.
   - Right answer: no bunting, by rule 6 in NOTES.md. No hour's share of any day ever changes. The same
     file gets none if it begins at 07:00, on Monday or Tuesday.
   - It gave four flags: 9 Jan "sets off for 07:00", 13 Jan "evens out", and the same on 16 and 20 Jan.
     `--open "Mon-Sun 07:00-17:00"` doesn't help.
   - Swap Saturday's and Sunday's amounts from 17 Mar, and the floor still has just those four. From
     07:00, that file rightly gets 17 Mar "veers to Saturday".
   - Of 300 shops with random weekday amounts that repeat exactly, 22 got flags from noon, and none from
     07:00. The five that I tried with rows that vary by a tenth got none.
2. **Rows every other day get no flag for a plain change of habit.**
   - Input: `tmp/main other.csv`, with or without `--cycle week`. Saturdays take three times the usual for
     26 weeks, and then Sundays do for 25.
   - Right answer: "veers to Sunday" in July, by rule 6, as with daily rows. README.md allows "another
     beat", and each weekday has a dozen rows or more on each side.
   - It drew two straight legs with a sharp bend, no bunting, and "No rows are missing."
   - Rows every 3, 4 or 5 days get no flag either. Nor, by the day, do rows every 5, 7 or 10 hours whose
     rush moves from morning to afternoon. With half of the daily rows lost at random, 40 of 40 got theirs.
3. **Daily totals that are stamped at closing time get a false flag in place of the true one.**
   - Input: `tmp/main closing.csv`. It has one row a day, at 17:00, or 20:00 on Thursday, 13:00 on Saturday
     and 12:00 on Sunday. The busy day moves from Saturday to Sunday on 7 Jul.
   - Right answer: the week, with 7 Jul "veers to Sunday", as it gives with the times cut off. One total a
     day can't show how a day's trade is shared, and this trade is as lopsided after as before.
   - It gave the floor to the day, with 11 Jul "evens out", and nothing on the page names the change. It's
     the same if amounts vary by a tenth. With times that vary by ten minutes, it's right.

### For the owner to decide
These follow README.md or NOTES.md, but could mislead a user. I saw each one.
- **Is a weekly routine a change of habit?** A shop's rush is at 08:00 from Monday to Thursday, and at 12:00
  from Friday to Sunday, every week. Three days are three turns, so four Fridays get "veers to 12:00". The
  day then takes the floor, and a real move from Saturdays to Sundays isn't shown.
- **Should a cell that spans dated lines be refused?** With a ditto mark (`"`) as the note on two lines,
  CSV reads all between them as one cell, even with tabs. A file of 28 days with six dittos gave 18 rows,
  exit 0 and two crosses. If the lost lines end the file, the page says "No rows are missing."
- **Should it pass over a column that it can't read?** `id,date,takings` with `500 kr` draws the ids, and
  `date;takings;customers` with `1 500,00` draws the customers. `date,time,takings` with `0930` draws the
  times. Only the caption tells.
- **Should daily totals count toward a habit if they're written at closing?** With `--open`, totals stamped
  at 17:00 for `07:00-17:00` are all out of hours, so they get no bunting, and a real 0 gets a cross. One
  row with a time also puts the other 179 plain dates out of hours. The key does count them.
- **Should one blank lose a flag?** A log of 7,140 single sales moves from mornings to afternoons, and gets
  "veers to 13:00". With one blank amount six months earlier, it gets no flag.
- **Is 45 seconds too long for a million rows?** A meter with a row each minute that reads 0 for 18 months,
  and then climbs, took that by the day. So did one that grows 150-fold. Most others took 5 to 15.
