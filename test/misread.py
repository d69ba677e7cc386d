#!/usr/bin/env python3
"""The owner's files from the ticket on five kinds of misread file, and what their pictures must hold."""
import datetime
import os
import pathlib
import subprocess

from reading import Picture, run, words_in

FIRST_DAY = datetime.datetime(2025, 1, 6)


def days(count, step=1):
    return [FIRST_DAY + datetime.timedelta(days=step * i) for i in range(count)]


def save(name, rows, separator=","):
    lines = [("date", "takings"), *rows]
    pathlib.Path(f"{name}.csv").write_text("".join(f"{at}{separator}{amount}\n" for at, amount in lines))


def draw(name, *options):
    print("checking", name)
    assert run(f"{name}.csv", *options, "-o", f"{name}.svg") == b""
    return Picture(pathlib.Path(f"{name}.svg").read_bytes())


def bunting(picture):
    return [label.words for label in picture.labels if label.is_bunting]


def records(picture):
    found = [label.words for label in picture.labels if label.words[0].startswith("record")]
    assert len(found) == len(picture.of_class("flour"))
    return found


def crosses(picture):
    found = [label.words[1] for label in picture.labels if label.words[0] == "missing"]
    assert len(found) == len(picture.floor.crosses)
    return found


def check_shifts():
    rows = []
    for i, day in enumerate(days(56)):
        crowd = 2 if day.weekday() == (5 if i < 28 else 6) else 1
        rows += [(f"{day.date()} 09:00", 200 * crowd), (f"{day.date()} 14:00", 100 * crowd)]
    save("shifts", rows)
    picture = draw("shifts")
    assert picture.floor.cycle == "week" and bunting(picture) == [["3FEB", "veers to Sunday"]]
    words = words_in(picture.page)
    assert words[words.index("By the day") + 1] == "no change of habit"


def check_euros():
    save("euros", [(day.date(), amount) for day, amount in zip(days(5), ["950", "870", "1.200", "990", "1.450"])], ";")
    refused = subprocess.run([os.environ["PROGRAM"], "euros.csv", "-o", "euros.svg"], capture_output=True, text=True)
    assert (refused.returncode, refused.stdout) == (1, "") and not pathlib.Path("euros.svg").exists()
    assert "line 4" in refused.stderr and "--decimal" in refused.stderr
    assert records(draw("euros", "--decimal", "comma")) == [["record 1,450", "10 Jan"], ["record 1,200", "8 Jan"]]


def check_dollars():
    save("dollars", [(day.date(), amount) for day, amount in zip(days(3), ["$950.50", "$870", "$1,200"])], ";")
    assert records(draw("dollars")) == [["record 1,200", "8 Jan"]]


def check_rough_beat(name, dates, lost):
    save(name, [(date, 500) for date in dates])
    picture = draw(name)
    assert picture.floor.cycle == "year" and bunting(picture) == [] and crosses(picture) == [lost]


def check_late():
    dates = [day.date() for day in days(52, step=7)]
    dates[dates.index(datetime.date(2025, 4, 21))] = datetime.date(2025, 4, 22)
    dates.remove(datetime.date(2025, 8, 4))
    check_rough_beat("late", dates, "29 Jul to 10 Aug")


def check_twice():
    dates = [datetime.date(2025, month, day) for month in range(1, 13) for day in (1, 15)]
    dates.remove(datetime.date(2025, 6, 15))
    check_rough_beat("twice", dates, "2 Jun to 30 Jun")


def check_meter():
    seconds_late = [
        [-5, 9, -7, -1, -6, 6, 5, 6, 3, -3],
        [-6, 6, -9, 3, 4, -9, 5, -1, -2, 9],
        [-6, 1, -9, -9, -9, 8, -9, 3, -3, 4],
        [-9, 7, -2, 5, None, 6, 8, -2, 2, -2],
        [-2, 5, 0, -9, 4, 8, -6, -4, 0, -6],
        [1, 7, 4, 7, -3, 0, 0, 9, 6, 7],
        [3, 9, -8, 6, -2, 3, 4, -4, 2, 8],
    ]
    save("meter", [
        (day + datetime.timedelta(hours=hour, seconds=late), 50)
        for day, by_hour in zip(days(7), seconds_late)
        for hour, late in enumerate(by_hour, start=8)
        if late is not None
    ])
    picture = draw("meter")
    assert crosses(picture) == ["9 Jan 12:00"] and picture.floor.crosses == [picture.floor.points[34]]


def check_bills():
    save("bills", [(day.date(), amount) for day, amount in zip(days(7), [-300, -200, -250, -900, -100, -280, -260])])
    assert records(draw("bills")) == [["record -900", "9 Jan"], ["record -300", "6 Jan"]]


check_shifts()
check_euros()
check_dollars()
check_late()
check_twice()
check_meter()
check_bills()
