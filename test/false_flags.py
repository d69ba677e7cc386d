#!/usr/bin/env python3
"""The owner's files from the ticket on wrong columns and false flags, and what their pictures must hold."""
import datetime
import os
import pathlib
import random
import subprocess

from reading import Picture, run, words_in

DAYS = [datetime.date(2025, 1, 6) + datetime.timedelta(days=i) for i in range(357)]
TO_SUNDAY = [["7JUL", "veers to Sunday"]]


def crowd(day):
    """The busy day moves from Saturday to Sunday on 7 July."""
    return 3 if day.weekday() == (5 if day < datetime.date(2025, 7, 7) else 6) else 1


def save(name, lines):
    pathlib.Path(f"{name}.csv").write_text("".join(f"{line}\n" for line in lines))


def draw(name, *options):
    print("checking", name, *options)
    assert run(f"{name}.csv", *options, "-o", f"{name}.svg") == b""
    return Picture(pathlib.Path(f"{name}.svg").read_bytes())


def bunting(picture):
    return [label.words for label in picture.labels if label.is_bunting]


def check_invoices():
    days = [day for day in DAYS if day.weekday() > 2]
    save("invoices", ["invoice,issued,total"] + [f"2025-{n:03},{day},{500 * crowd(day)}" for n, day in enumerate(days, 1)])
    picture = draw("invoices")
    assert "204 rows of total, 9 Jan 2025 to 28 Dec 2025. One turn of the beater is a week." in words_in(picture.page)
    assert len(picture.floor.crosses) == 50 and bunting(picture) == [["10JUL", "veers to Sunday"]]


def check_receipts():
    save("receipts", ["Date,Receipt,Total"] + [f"{day},{n},{500 * crowd(day)}" for n, day in enumerate(DAYS, 1001)])
    picture = draw("receipts")
    assert "357 rows of Total, 6 Jan 2025 to 28 Dec 2025. One turn of the beater is a week." in words_in(picture.page)
    assert ["record 1,500", "11 Jan"] in [label.words for label in picture.labels] and bunting(picture) == TO_SUNDAY


def check_kronor():
    save("kronor", ["id,date,takings"] + [f"{n},{day},500 kr" for n, day in enumerate(DAYS[:14], 1)])
    refused = subprocess.run([os.environ["PROGRAM"], "kronor.csv", "-o", "kronor.svg"], capture_output=True, text=True)
    assert (refused.returncode, refused.stdout) == (1, "") and not pathlib.Path("kronor.svg").exists()
    assert "500 kr" in refused.stderr


def check_sunday_by_the_week(name):
    picture = draw(name)
    assert picture.floor.cycle == "week" and bunting(picture) == TO_SUNDAY
    assert bunting(draw(name, "--cycle", "day")) == []


def check_routine():
    early, late = [90, 200, 120, 60, 80, 150, 90, 50, 40, 30], [30, 60, 120, 200, 170, 120, 80, 60, 40, 30]
    save("routine", [
        f"{day} {hour:02}:00,{amount * crowd(day)}"
        for day in DAYS
        for hour, amount in enumerate(early if day.weekday() < 4 else late, 7)
    ])
    check_sunday_by_the_week("routine")


def check_closing():
    save("closing", [f"{day} {[17, 17, 17, 20, 17, 13, 12][day.weekday()]}:00,{500 * crowd(day)}" for day in DAYS])
    check_sunday_by_the_week("closing")
    picture = draw("closing", "--open", "Mon-Wed 07:00-17:00, Thu 07:00-20:00, Fri 07:00-17:00, Sat 08:00-13:00, Sun 08:00-12:00")
    assert picture.floor.cycle == "week" and bunting(picture) == TO_SUNDAY
    assert picture.floor.crosses == [] and "357 rows out of hours" in words_in(picture.page)


def sales(seed, count):
    draws = random.Random(seed)
    clock = lambda: datetime.datetime.min + datetime.timedelta(seconds=int(3600 * draws.triangular(7, 17, 9)))
    return [f"{day} {clock().time()},20" for day in DAYS for _ in range(count(day))]


def check_quiet():
    save("quiet", sales(0, lambda day: 3 * crowd(day)))
    check_sunday_by_the_week("quiet")
    save("unchanged", sales(4, lambda day: 3))
    assert bunting(draw("unchanged")) == []


def check_net():
    draws = random.Random(1)
    save("net", [f"{day},{draws.randint(-100, 100)}" for day in DAYS])
    for options in [], ["--cycle", "week"], ["--cycle", "year"]:
        assert bunting(draw("net", *options)) == []


check_invoices()
check_receipts()
check_kronor()
check_routine()
check_closing()
check_quiet()
check_net()
