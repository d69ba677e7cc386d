import random
import time
import ./fixtures { busy_saturday, daily }
import ./sample

fn lettered(picture: Str, text: Str) -> Bool { picture.contains("aria-label=\"{text}\"") }

test "the heading says what's drawn, and the walls say which way is which" {
  ledger = daily("2026-03-02", 14, _ => 10)
  picture = draw(ledger, :week, "Buns & more")
  expect lettered(picture, "Buns &amp; more")
  expect lettered(picture, "14 rows, 2 Mar 2026 to 15 Mar 2026. One turn of the beater is a week.")
  expect lettered(picture, "Saturday")
  expect lettered(draw(ledger, :year, ""), "December")
}

test "the walls name only the open weekdays" {
  picture = draw(fixtures.with_opening(daily("2026-03-03", 3, _ => 10), "Tue-Sun"), :week, "")
  expect lettered(picture, "Tuesday") and not lettered(picture, "Monday")
}

test "a mixer that never moves is still drawn" {
  expect lettered(draw(daily("2026-03-02", 3, _ => 0), :week, ""), "= 1,000")
}

test "missing rows are marked and named, and a whole file has no such mark" {
  holed =
    draw(daily("2026-03-02", 21, day => if 9 <= day.day <= 11 { none } else { 10 }), :week, "")
  expect holed.count(`class="gaps"`) == 2 and lettered(holed, "9 Mar to 11 Mar")
  expect lettered(holed, "1 gap in the rows")
  whole = draw(daily("2026-03-02", 21, _ => 10), :week, "")
  expect not whole.contains(`class="gaps"`) and lettered(whole, "No rows are missing.")
}

test "bunting spells the date of a change, and says where the mixer went" {
  ledger = daily(
    "2026-01-05",
    140,
    day => if day.weekday() == if day < fixtures.date("2026-03-02") { 6 } else { 7 } {
      20
    } else {
      10
    },
  )
  picture = draw(ledger, :week, "")
  flags = picture.split_text("aria-label=\"")
    .filter(rest => rest.get(1) == '"')
    .map(rest => copy rest[..1])
  expect flags.join("") == "2MAR"
  expect lettered(picture, "veers to Sunday")
}

test "a record day bursts flour, and says how much" {
  picture = draw(daily("2026-03-02", 21, day => if day.day == 14 { 1250 } else { 900 }), :week, "")
  expect picture.count(`class="flour"`) == 1
  expect lettered(picture, "record 1,250") and lettered(picture, "14 Mar")
}

test "monthly rows name their start and their records by the month" {
  (rows, start, record) = each(
    ("2024-10,1 2024-11,1 2024-12,5", "Oct 2024", "Dec 2024"),
    ("2024-11-30,1 2024-12-31,5 2025-01-31,1", "Nov 2024", "Dec 2024"),
    ("2024-01-01,1 2024-02-12,5 2024-03-26,1", "1 Jan", "12 Feb"),
  )

  picture = draw(ledger.parse(rows.replace(" ", "\n")), none, "")
  expect lettered(picture, start) and lettered(picture, record)
}

test "the mixer and its cord are there, even if the trail covers the floor" {
  var rng = random.new(1)
  picture = draw(daily("2026-03-02", each(1, 7, 400), _ => rng.between(-100, 100)), :week, "")
  expect picture.count(`class="mixer"`) == 1 and picture.count(`class="cord"`) == 1
}

test "runners-up are sketched only when no cycle was chosen" {
  year = ledger.parse(sample.year())
  tried = draw(year, none, "")
  expect tried.count(`class="trail"`) == 3 and tried.count(`class="gaps"`) == 4
  expect lettered(tried, "Saturday")
    and lettered(tried, "By the day")
    and lettered(tried, "By the year")
  expect tried.count(`class="ruler"`) == 3
  expect not tried.contains("<text")  // All of our own words are lettered by hand.
  expect draw(year, :week, "").count(`class="trail"`) == 1
}

test "a cycle that wasn't tried gets a line with its reason, and no slate" {
  slate_frame = `rx="120"`
  by_day = draw(daily("2026-03-02", 21, _ => 10), none, "")
  expect lettered(by_day, "Not tried by the day:") and lettered(by_day, "no times of day")
  expect by_day.count(slate_frame) == 1 and by_day.contains(`width="4300" height="9100"`)

  by_month = draw(fixtures.rows_at("2026-01 2026-02 2026-03"), none, "")
  expect lettered(by_month, "no times of day") and lettered(by_month, "no daily rows")
  expect by_month.count(slate_frame) == 0 and by_month.contains(`viewBox="0 0 12700 `)
}

test "any rows can be drawn, in any cycle" (rows: List<(u16, u16, i32?)>, cycle: Cycle?) {
  set_time_limit(120s)
  var text = "1970-01-01,1\n"
  for (day, minute, amount) in rows {
    at = time.format(Moment.epoch() + 24h * Int(day) + 1m * Int(minute))
    text.add(if amount is some(sold) { "{at},{sold}\n" } else { "{at},\n" })
  }

  picture = draw(ledger.parse(text), cycle, "")
  expect lettered(picture, "start") and picture.count(`class="mixer"`) == 1
}

// What each string of bunting in the picture reads, as in "31MAR veers to Sunday".
fn bunting_in(ledger: Ledger, cycle: Cycle? = none) -> List<Text> {
  draw(ledger, cycle, "").split_text(`<g class="label">`).list()[1..].filter_map(label => {
    words = label.split_text(`aria-label="`).map(rest => copy rest.cut('"').0)[1..]
    flags = try words.find_where(word => word.size > 1)
    if flags == 0 { none } else { some("{words[..flags].join("")} {words[flags]}") }
  })
}

const busy_sunday: [Int] = [480, 510, 540, 570, 720, 600, 1080]

// Twelve weeks of one habit from 6 January 2025, and then twelve of another.
fn usual_on(day: time.Date, before: [Int], after: [Int]) -> Int {
  if day < fixtures.date("2025-03-31") {
    before[day.weekday() - 1]
  } else {
    after[day.weekday() - 1]
  }
}

test "a move from Saturdays to Sundays veers to Sunday, though Saturday's wall is still nearer" {
  switch = daily("2025-01-06", 168, day => usual_on(day, busy_saturday, busy_sunday))
  expect bunting_in(switch) == ["31MAR veers to Sunday"]
}

test "Saturdays with no rows get crosses, and no bunting" {
  lost = daily("2025-01-06", 168, day => {
    if day.month == 3 and day.weekday() == 6 { none } else { busy_saturday[day.weekday() - 1] }
  })

  expect bunting_in(lost).is_empty()
  expect lettered(draw(lost, none, ""), "5 gaps in the rows")
}

test "a shop that's always shut on Mondays, or whose trade doubles, gets no bunting" {
  steady = daily("2025-01-06", 168, day => {
    if day.weekday() == 1 { none } else { busy_saturday[day.weekday() - 1] }
  })

  twice = busy_saturday.map(amount => 2 * amount)
  expect bunting_in(steady).is_empty()
  expect bunting_in(daily("2025-01-06", 168, day => usual_on(day, busy_saturday, twice))).is_empty()
}

test "Saturday mornings with no rows get no bunting" {
  var text = ""
  for i in 0..168 {
    day = fixtures.days_after(fixtures.date("2025-01-06"), i)
    if day.month != 3 or day.weekday() != 6 { text.add("{day} 08:00,450\n") }
    text.add("{day} 12:00,250\n{day} 16:00,300\n")
  }

  expect bunting_in(ledger.parse(text), :week).is_empty()
}

test "the move to Sundays is found in a shop that's shut on Mondays" {
  (monday, date) = each((none, "1APR"), (some(0), "31MAR"))
  shut = daily("2025-01-06", 168, day => {
    if day.weekday() == 1 { monday } else { usual_on(day, busy_saturday, busy_sunday) }
  })

  expect bunting_in(shut) == ["{date} veers to Sunday"]
}

test "a rush that moves is found in a shop that's open ten hours a day" {
  lunch = fixtures.by_place(:day, 20, (day, hour) => {
    if not (7 <= hour <= 16) { return none }
    if hour == if day < 10 { 8 } else { 12 } { 150 } else { 50 }
  })

  expect bunting_in(lunch, :day) == ["16JAN veers to 12:00"]
}

test "a shop that starts to write 0 on Mondays leaves Monday" {
  closing = daily("2025-01-06", 168, day => usual_on(day, busy_saturday, [0] + busy_saturday[1..]))
  expect bunting_in(closing) == ["31MAR leaves Monday"]
}

test "a gap that reaches into another year than the rows says so" {
  (blank, text) = each(
    ("2025-03-01", "1 Mar 2025 to 28 Feb 2026"),
    ("2027-01-01", "3 Mar 2026 to 1 Jan 2027"),
    ("2026-01-01", "1 Jan to 28 Feb"),
  )

  expect lettered(draw(ledger.parse("{blank},\n2026-03-01,4\n2026-03-02,4"), :week, ""), text)
}

test "the page only says that no rows are missing if it could have told" {
  (clocks, words): (List<Text>, Str) = each(
    (["09:1#"], "No rows are missing."),
    (["09:00", "14:00"], "No rows are missing."),
    (["09:00:0#", "13:59:5#"], "No rows are missing."),
    (["09:1#", "14:2#"], "No days are missing."),
    (["00:00", "00:00"], "No days are missing."),
  )

  stamps = List.filled_by(6, i => {
    clocks.map(clock => "2026-03-1{i}T{clock.replace("#", "{i}")}").join(" ")
  })

  expect lettered(draw(fixtures.rows_at(stamps.join(" ")), none, ""), words)
}

test "the key counts the rows out of hours, which can still be records" {
  rows = daily("2026-03-03", 14, day => if day.day == 9 { 2000 } else { 10 })
  picture = draw(fixtures.with_opening(rows, "Tue-Sun"), :week, "")
  expect lettered(picture, "2 rows out of hours") and lettered(picture, "record 2,000")
  expect not draw(fixtures.with_opening(rows, "Mon-Sun"), :week, "").contains("out of hours")
}
