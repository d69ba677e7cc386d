#!/usr/bin/env python3
"""Makes up shops with opening hours, and checks their pictures against a slow model of the rules."""
import calendar
import datetime
import itertools
import math
import random

from reading import Picture, box_around, holds, ink, kind, numbers, overlap, run, signs_in, signs_on, words_in

DAY = datetime.timedelta(days=1)


def clock(minute):
    return f"{minute // 60:02}:{minute % 60:02}"


def minute_of(at):
    return 60 * at.hour + at.minute


class Shop:
    """A row is due on each hour while it's open. `hours` has each open weekday's range of minutes."""

    def __init__(self, seed):
        rng = random.Random(seed)
        self.hours = {
            weekday: range(rng.randrange(0, 660, 15), rng.randrange(795, 1441, 15))
            for weekday in sorted(rng.sample(range(7), rng.randint(1, 7)))
        }
        self.span = range(min(each.start for each in self.hours.values()), max(each.stop for each in self.hours.values()))
        start = datetime.datetime(2024, 1, 1) + rng.randrange(700) * DAY
        self.holidays = [start + (20 + i) * DAY for i in range(rng.choice([0, 1, 9]))]
        times = [start + datetime.timedelta(hours=i) for i in range(rng.randrange(24), 24 * 70)]

        # A spell of lost rows is too short for any hour to be lost on most of its days.
        self.due = [at for at in times if self.is_open(at)]
        self.lost = set()
        for _ in range(rng.choice([0, 1, 2])):
            first = rng.randrange(1, len(self.due) - 21)
            self.lost.update(self.due[first : first + rng.choice([1, 3, 20])])

        # These are over half an hour from any time that's due.
        shut = [at for at in times if not self.is_open(at) and self.due[0] < at < self.due[-1]]
        self.out_of_hours = rng.sample(shut, rng.choice([0, 1, 6]))
        self.rows = sorted((at, rng.randint(80, 120)) for at in self.due + self.out_of_hours if at not in self.lost)
        self.nothings = [(at, rng.choice([0, ""])) for at in times if not self.is_open(at) and rng.random() < 0.3]

    def is_open(self, at):
        return minute_of(at) in self.hours.get(at.weekday(), []) and at.replace(hour=0, minute=0) not in self.holidays

    def draw(self, rows, *options):
        parts = [f"{calendar.day_abbr[day]} {clock(each.start)}-{clock(each.stop)}" for day, each in self.hours.items()]
        shut = ["--shut", f"{self.holidays[0].date()}..{self.holidays[-1].date()}"] if self.holidays else []
        return run("--open", ", ".join(parts), *shut, *options, text="".join(f"{at},{amount}\n" for at, amount in rows))

    def open_days(self, start, end):
        return sum((start + i * DAY).weekday() in self.hours for i in range((end - start).days))

    def heading(self, cycle, at):
        if cycle == "day":
            return (minute_of(at) - self.span.start) / len(self.span) if minute_of(at) in self.span else 0
        day, first = at.date(), self.rows[0][0].date()
        halfway = 0 if at.weekday() in self.hours else 0.5
        if cycle == "week":
            return (self.open_days(day - day.weekday() * DAY, day) - halfway) / len(self.hours)
        if self.open_days(first.replace(month=1, day=1), first) == 0:
            first = first.replace(month=1, day=1)
        anniversary = first.replace(year=first.year + 1, day=1) + (first.day - 1) * DAY
        offset = self.open_days(first.replace(month=1, day=1), first) / (365.25 * len(self.hours) / 7)
        return offset + (self.open_days(first, day) - halfway) / self.open_days(first, anniversary)

    def crosses(self):
        """The number of rows before each run of lost ones."""
        runs = itertools.groupby(self.due, key=lambda at: at in self.lost)
        firsts = [next(run) for is_lost, run in runs if is_lost]
        return [sum(at < first for at, _ in self.rows) for first in firsts]


def check_steps(slate, shop):
    """A sketch may be too small for each row to have a point of its own."""
    if len(slate.points) <= len(shop.rows):
        return False
    for (at, amount), (start, end) in zip(shop.rows, itertools.pairwise(slate.points), strict=True):
        angle, length = math.tau * shop.heading(slate.cycle, at), amount * slate.bar_length / slate.bar_amount
        expected = (start[0] + length * math.sin(angle), start[1] - length * math.cos(angle))
        assert math.dist(expected, end) <= 1.5 + length / slate.bar_length, (slate.cycle, at)
    assert set(slate.crosses) == {slate.points[rows] for rows in shop.crosses()}, slate.cycle
    return True


def check_signs(picture, shop):
    signs = signs_in(picture)
    if picture.floor.cycle == "week":
        expected = {calendar.day_name[day]: i / len(shop.hours) for i, day in enumerate(shop.hours)}
    else:
        minutes = [60 * int(name[:2]) + int(name[3:]) for name in signs]
        assert minutes[0] == shop.span.start and len(minutes) >= 4
        assert all(any(minute in each for each in shop.hours.values()) for minute in minutes)
        expected = {clock(minute): (minute - shop.span.start) / len(shop.span) for minute in minutes}
    assert signs.keys() == expected.keys()
    assert all(abs(math.remainder(signs[name] - turn, 1)) < 0.001 for name, turn in expected.items())
    assert not any(overlap(box_around(ink(a)), box_around(ink(b))) for a, b in itertools.combinations(signs_on(picture), 2))


def check_key(picture, shop):
    """The opening hours fit on the page, clear of the other lettering."""
    words, count, gaps = words_in(picture.page), len(shop.out_of_hours), len(shop.crosses())
    assert [each for each in words if "out of hours" in each] == [f"{count} row{'s' * (count > 1)} out of hours"] * (count > 0)
    assert (f"{gaps} gap{'s' * (gaps > 1)} in the rows" if gaps else "No rows are missing.") in words
    lettering = [each for each in picture.page if kind(each) == "path" and words_in(each)]
    (notice,) = [each for each in lettering if words_in(each)[0].startswith("Open ")]
    _, _, width, height = numbers(picture.page.get("viewBox"))
    assert holds([(0, width), (0, height)], ink(notice))
    assert not any(overlap(box_around(ink(notice)), box_around(ink(each))) for each in lettering if each is not notice)


sketches = 0
for seed in range(60):
    print("checking shop", seed)
    shop = Shop(seed)
    for cycle in ["day", "week", "year"] if len(shop.hours) > 1 else ["day", "year"]:
        picture = Picture(shop.draw(shop.rows, "--cycle", cycle))
        assert check_steps(picture.floor, shop)
        check_key(picture, shop)
        if cycle != "year":
            check_signs(picture, shop)

    svg = shop.draw(shop.rows)
    assert shop.draw(shop.nothings + shop.rows) == svg
    assert not Picture(svg).pins, "its habits never changed"
    sketches += sum(check_steps(slate, shop) for slate in Picture(svg).slates[1:])
assert sketches >= 60
