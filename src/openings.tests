import ./fixtures { date, days_after }

fn refusal(open: Str?, shut: Str? = none) -> Text {
  _ = Opening.parse(open, shut) catch problem { return problem.message() }
  "accepted"
}

expect Opening.parse(none).notice is none
expect Opening.parse(none, "2025-12-25").notice == "Open Mon-Sun, except holidays"

test "days are in any case and order, and a range may wrap" {
  (open, notice) = each(
    ("Tue-Fri 07:00-17:00, Sat 08:00-13:00", "Tue-Fri 07:00-17:00, Sat 08:00-13:00"),
    ("sAT-tue", "Mon-Tue, Sat-Sun"),
    (" WED  7:30-24:00,mon ", "Mon all day, Wed 07:30-24:00"),
    ("Tue-Mon 00:00-24:00", "Mon-Sun"),
  )

  expect Opening.parse(open).notice == "Open {notice}"
}

test "hours include the opening time, but not the closing time" {
  (at, is_open) = each(
    ("07 06:59:59", false),
    ("07 07:00", true),
    ("07 16:59:59", true),
    ("07 17:00", false),
    ("06 12:00", false),
    ("08 23:59:59", true),
  )

  stamp = Stamp.parse("2025-01-{at}") else panic("that's a time")
  expect Opening.parse("Tue 07:00-17:00, Wed").is_open(stamp) == is_open
}

test "a wrong part of --open is quoted" {
  part = each(
    "",
    "Tuesday",
    "Tu",
    "Tue-",
    "-Tue",
    "Tue-Wed-Thu",
    "Tue Wed",
    "09:00-17:00",
    "Tue 09:00",
    "Tue 9-17",
    "Tue 09:60-17:00",
    "Tue +9:00-17:00",
    "Tue 09:00-12:00-17:00",
    "Tue 09:00-09:00",
    "Tue 22:00-02:00",
    "Tue 09:00-24:01",
    "Tue 24:00-24:00",
    "Tue 09:00-12:00 13:00-17:00",
    "Tüe",
    "Mon 09:00-12:00",
    "Sat-Tue",
    "Tue-Tue",
  )

  expect refusal("Mon, {part}").starts_with("--open: \"{part}\" ")
}

test "a wrong part of --shut is quoted" {
  part = each(
    "",
    "2025-02-30",
    "2025-08",
    "2025-08-04..",
    "..2025-08-04",
    "2025-08-04...2025-08-17",
    "2025-08-17..2025-08-16",
  )

  expect refusal(none, "2025-12-25, {part}").starts_with("--shut: \"{part}\" ")
}

test "a day is a holiday if any range has it, however they overlap" (ranges: List<(u8, u8)>) {
  if ranges.is_empty() { return }
  start = date("2025-01-01")
  holidays =
    ranges.map(((at, length)) => (days_after(start, at), days_after(start, Int(at) + length / 8)))
  opening = Opening.parse(none, holidays.map(((first, last)) => "{first}..{last}").join(","))
  for day in days_after(start, -1).through(days_after(start, 300)) {
    is_holiday = holidays.any(((first, last)) => first <= day <= last)
    expect opening.is_open_on(day.day_number()) == not is_holiday
  }
}
