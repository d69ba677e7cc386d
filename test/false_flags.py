#!/usr/bin/env python3
"""The owner's files from the ticket on wrong columns and false flags, and what their pictures must hold."""
import datetime
import pathlib

from reading import Picture, run, words_in

DAYS = [datetime.date(2025, 1, 6) + datetime.timedelta(days=i) for i in range(357)]
TO_SUNDAY = [["7JUL", "veers to Sunday"]]


def crowd(day):
    """The busy day moves from Saturday to Sunday on 7 July."""
    return 3 if day.weekday() == (5 if day < datetime.date(2025, 7, 7) else 6) else 1


def save(name, lines):
    pathlib.Path(f"{name}.csv").write_text("".join(f"{line}\n" for line in lines))


def draw(name, *options):
    print("checking", name, *options)
    assert run(f"{name}.csv", *options, "-o", f"{name}.svg") == b""
    return Picture(pathlib.Path(f"{name}.svg").read_bytes())


def bunting(picture):
    return [label.words for label in picture.labels if label.is_bunting]


def check_invoices():
    days = [day for day in DAYS if day.weekday() > 2]
    save("invoices", ["invoice,issued,total"] + [f"2025-{n:03},{day},{500 * crowd(day)}" for n, day in enumerate(days, 1)])
    picture = draw("invoices")
    assert "204 rows of total, 9 Jan 2025 to 28 Dec 2025. One turn of the beater is a week." in words_in(picture.page)
    assert len(picture.floor.crosses) == 50 and bunting(picture) == [["10JUL", "veers to Sunday"]]


check_invoices()
