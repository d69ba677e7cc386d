#!/usr/bin/env python3
"""The owner's eight shops, from the ticket on the move to Sundays, and what their pictures must hold."""
import datetime
import pathlib

from reading import Picture, run

FIRST_DAY = datetime.date(2025, 1, 6)
BUSY_SATURDAY = [480, 510, 540, 570, 720, 1080, 600]
BUSY_SUNDAY = [480, 510, 540, 570, 720, 600, 1080]


def weeks(before, after):
    """Twelve weeks of each habit, with no row where it has None."""
    amounts = 12 * before + 12 * after
    return [(FIRST_DAY + datetime.timedelta(days=i), amount) for i, amount in enumerate(amounts) if amount is not None]


def on_mondays(amount, habit):
    return [amount] + habit[1:]


lunch = [
    (f"{FIRST_DAY + datetime.timedelta(days=day)} {hour:02}:00", 150 if hour == (8 if day < 10 else 12) else 50)
    for day in range(20)
    for hour in range(7, 17)
]
lost = [(day, amount) for day, amount in weeks(BUSY_SATURDAY, BUSY_SATURDAY) if (day.month, day.weekday()) != (3, 5)]

ROWS = {
    "switch": weeks(BUSY_SATURDAY, BUSY_SUNDAY),
    "six-days": weeks(on_mondays(None, BUSY_SATURDAY), on_mondays(None, BUSY_SUNDAY)),
    "zeros": weeks(on_mondays(0, BUSY_SATURDAY), on_mondays(0, BUSY_SUNDAY)),
    "lunch": lunch,
    "closing": weeks(BUSY_SATURDAY, on_mondays(0, BUSY_SATURDAY)),
    "steady": weeks(on_mondays(None, BUSY_SATURDAY), on_mondays(None, BUSY_SATURDAY)),
    "doubled": weeks(BUSY_SATURDAY, [2 * amount for amount in BUSY_SATURDAY]),
    "lost": lost,
}

# Each picture's bunting, as its date, its caption and the number of rows before its pin.
BUNTING = {
    "switch": [("31MAR", "veers to Sunday", 84)],
    "six-days": [("1APR", "veers to Sunday", 72)],
    "zeros": [("31MAR", "veers to Sunday", 84)],
    "lunch": [("16JAN", "veers to 12:00", 100)],
    "closing": [("31MAR", "leaves Monday", 84)],
    "steady": [],
    "doubled": [],
    "lost": [],
}

# The number of rows before each cross.
CROSSES = {"six-days": range(6, 144, 6), "steady": range(6, 144, 6), "lost": [54, 60, 66, 72, 78]}

for name, rows in ROWS.items():
    print("checking", name)
    pathlib.Path(f"{name}.csv").write_text("date,takings\n" + "".join(f"{at},{amount}\n" for at, amount in rows))
    options = ["--cycle", "day"] if name == "lunch" else []
    assert run(f"{name}.csv", *options, "-o", f"{name}.svg") == b""
    picture = Picture(pathlib.Path(f"{name}.svg").read_bytes())

    def point_after(count):
        """A row of 0 leaves the mixer where it was, and adds no point to the chalk."""
        return picture.floor.points[sum(amount != 0 for _, amount in rows[:count])]

    strings = [label for label in picture.labels if label.is_bunting]
    assert [label.words for label in strings] == [[date, caption] for date, caption, _ in BUNTING[name]]
    assert picture.pins == [point_after(count) for _, _, count in BUNTING[name]]
    assert all(pin in label.anchors for pin, label in zip(picture.pins, strings))
    assert picture.floor.crosses == [point_after(count) for count in CROSSES.get(name, [])]
