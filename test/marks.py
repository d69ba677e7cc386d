#!/usr/bin/env python3
"""Makes up shops, and checks that each mark in their pictures is at the right point of the trail.

The mixer stands at point i of the trail when i rows have shoved it. picture.py measures that.
"""
import calendar
import datetime
import itertools
import random
import statistics

from reading import Picture, box_around, center, distance_to, ink, kind, path_points, run, words_in

MONDAY = datetime.datetime(2024, 1, 1)


class Shop:
    """Each of its three habits has one busy place. `due` has None for each amount that's missing."""

    def __init__(self, seed, cycle):
        rng = random.Random(seed)
        self.cycle = cycle
        names, turns = {
            "day": (["06:00", "10:00", "14:00", "18:00", "22:00"], 30),
            "week": (list(calendar.day_name), 63),
            "year": (list(calendar.month_name)[1:], 21),
        }[cycle]
        busy = rng.sample(range(len(names)), 3)
        self.due = []
        for turn, place in itertools.product(range(turns), range(len(names))):
            amount = rng.randint(950, 1050) * (3 if place == busy[3 * turn // turns] else 1)
            self.due.append((self.time_of(turn, place), amount))

        # The first and last turns are whole, so that the file shows when its rows are due.
        for _ in range(rng.choice([0, 1, 3, 8])):
            start = rng.randrange(len(names), len(self.due) - len(names) - 4)
            for i in range(start, start + rng.choice([1, 1, 2, 4])):
                self.due[i] = (self.due[i][0], None)
        if rng.random() < 0.3:
            self.due.append((self.time_of(turns, 0), None))
        self.rows = [(at, amount) for at, amount in self.due if amount is not None]

        # A turn only shows a new habit if it has a row for the new busy place, or for the old one.
        self.changes = []
        for habit in (1, 2):
            turn = habit * turns // 3
            while not any(self.due[turn * len(names) + place][1] for place in busy[habit - 1 : habit + 1]):
                turn += 1
            self.changes.append((self.time_of(turn, 0), names[busy[habit]]))

        # A missing row is left out or left blank, but one at the end can only be a blank.
        lines = [
            f"{at},{amount or ''}\n" for at, amount in self.due if amount or at == self.due[-1][0] or rng.random() < 0.3
        ]
        rng.shuffle(lines)
        self.csv = "".join(lines)

    def time_of(self, turn, place):
        if self.cycle == "year":
            return datetime.datetime(2000 + turn, place + 1, 1)
        if self.cycle == "week":
            return MONDAY + datetime.timedelta(weeks=turn, days=place)
        return MONDAY + datetime.timedelta(days=turn, hours=6 + 4 * place)

    def rows_before(self, time):
        return sum(at < time for at, _ in self.rows)

    def spans_years(self):
        return self.rows[0][0].year != self.rows[-1][0].year

    def date_text(self, at):
        if self.cycle == "year":
            return f"{at:%b %Y}"
        return f"{at.day} {at:%b %Y}" if self.spans_years() else f"{at.day} {at:%b}"

    def gaps(self):
        """The times of each run of missing rows."""
        runs = itertools.groupby(self.due, key=lambda row: row[1] is None)
        return [[at for at, _ in run] for is_missing, run in runs if is_missing]

    def gap_text(self, gap):
        first, last = self.date_text(gap[0]), self.date_text(gap[-1])
        if first != last:
            return f"{first} to {last}"
        clocks = sorted({f"{at:%H:%M}" for at in (gap[0], gap[-1])}) if self.cycle == "day" else []
        return f"{first} {' to '.join(clocks)}".strip()


def labeled(picture, start):
    return [label for label in picture.labels if label.words[0].startswith(start)]


def check_ends(picture, shop):
    points = picture.floor.points
    assert all(slate.start == slate.points[0] for slate in picture.slates)
    (start,) = labeled(picture, "start")
    assert start.words == ["start", shop.date_text(shop.rows[0][0])] and points[0] in start.anchors

    # Dashes lead from the trail's end to the mixer.
    (end,), (mixer,) = picture.of_class("end"), picture.of_class("mixer")
    ((first, last),) = [path_points(each.get("d")) for each in picture.page if each.get("stroke-dasharray") == "50 70"]
    assert center(end) == first == points[-1] and distance_to(box_around(ink(mixer)), last) == 0


def check_tray(picture, shop):
    """Each stretch of chalk has its own color, and the stick of that color is named for its first row."""
    paths = [each for each in picture.page if kind(each) == "path"]
    tray = [(stick, name) for stick, name in itertools.pairwise(paths) if stick.get("stroke-linecap") == "butt"]
    colors = [stick.get("stroke") for stick, _ in tray]
    assert len(set(colors)) == len(colors) > 1 and colors == [name.get("stroke") for _, name in tray]
    assert all([stroke.get("stroke") for stroke in slate.trail] == colors for slate in picture.slates)

    name_format = {"day": "{at.day} {at:%b}", "week": "{at:%b %Y}", "year": "{at:%Y}"}[shop.cycle]
    row = 0
    for stroke, (_, name) in zip(picture.floor.trail, tray):
        assert words_in(name) == [name_format.format(at=shop.rows[row][0])]
        row += len(path_points(stroke.get("d"))) - 1
    assert row == len(shop.rows)


def check_crosses(picture, shop):
    gaps = shop.gaps()
    for slate in picture.slates:
        assert set(slate.crosses) == {slate.points[shop.rows_before(gap[0])] for gap in gaps}, slate.cycle
    count = "1 gap in the rows" if len(gaps) == 1 else f"{len(gaps)} gaps in the rows"
    assert (count if gaps else "No rows are missing.") in words_in(picture.page)

    by_text = {shop.gap_text(gap): gap for gap in gaps}
    tags = labeled(picture, "missing")
    for tag in tags:
        assert picture.floor.points[shop.rows_before(by_text[tag.words[1]][0])] in tag.anchors, tag.words
    assert sorted(len(by_text[tag.words[1]]) for tag in tags) == sorted(map(len, gaps))[-3:]


def check_flour(picture, shop):
    days = [(date, sum(amount for _, amount in rows)) for date, rows in itertools.groupby(shop.rows, lambda row: row[0].date())]
    median = statistics.median_low(total for _, total in days)
    records = [(date, total) for i, (date, total) in enumerate(days) if total > max([median] + [each for _, each in days[:i]])]
    if (days[-1][0] - days[0][0]).days >= 28:
        records = [(date, total) for date, total in records if (date - days[0][0]).days >= 7 or total == records[-1][1]]
    expected = {
        (f"record {total:,}", shop.date_text(date)): picture.floor.points[sum(at.date() <= date for at, _ in shop.rows)]
        for date, total in records[-4:]
    }
    assert sorted(center(burst[0]) for burst in picture.of_class("flour")) == sorted(expected.values())
    tags = labeled(picture, "record")
    assert sorted(tuple(tag.words) for tag in tags) == sorted(expected)
    assert all(expected[tuple(tag.words)] in tag.anchors for tag in tags)


def check_bunting(picture, shop):
    strings = [label for label in picture.labels if label.is_bunting]
    assert len(strings) == len(picture.pins) == len(shop.changes)
    for string, pin, (time, name) in zip(strings, picture.pins, shop.changes):
        # The date is that of the row which leaves the pin.
        row = picture.floor.points.index(pin)
        at = shop.rows[row][0]
        year = f"{at.year}: " if shop.spans_years() else ""
        assert string.words == [f"{at.day}{at:%b}".upper(), f"{year}veers to {name}"]
        assert pin in string.anchors
        assert row == shop.rows_before(time), string.words


for seed, cycle in itertools.product(range(30), ["day", "week", "year"]):
    print("checking shop", seed, "by the", cycle)
    shop = Shop(seed, cycle)
    picture = Picture(run("--cycle", cycle, text=shop.csv))
    assert len(picture.leaders) == len(picture.labels)
    for check in [check_ends, check_tray, check_crosses, check_flour, check_bunting]:
        check(picture, shop)

    # With no cycle, the sketches in the margin have crosses too.
    check_crosses(Picture(run(text=shop.csv)), shop)
