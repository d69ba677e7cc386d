#!/usr/bin/env python3
"""Measures the SVG that the built program prints, against the rows that it was given."""
import datetime
import itertools
import math
import random
import re

from reading import Picture, box_around, holds, ink, kind, overlap, run, words_in

MONDAY = datetime.datetime(2024, 1, 1)


def draw(rows, cycle=None):
    text = "".join(f"{at.isoformat()},{amount}\n" for at, amount in rows)
    options = ["--cycle", cycle] if cycle else []
    return Picture(run(*options, "--title", "<Buns> & \x01パン", text=text))


def check_labels(picture):
    # Any lettering counts, so that a new kind of label is measured too.
    (mixer,) = picture.of_class("mixer")
    lettered = [each for each in picture.page if words_in(each) or kind(each) == "text"]
    boxes = [box_around(ink(each)) for each in lettered + [mixer]]
    for slate in picture.slates:
        assert holds(slate.box, slate.points), "the walk leaves its slate"
        assert not any(slate.is_under(box, margin=50) for box in boxes), "something covers a trail"

    labels = picture.of_class("label")
    placed = [ink(each) for each in labels + [mixer]]
    assert all(holds(picture.floor.box, each) for each in placed), "a label leaves the floor"
    for one, other in itertools.combinations(map(box_around, placed), 2):
        assert not overlap(one, other), "a label covers another"

    # Leaving labels out would be an easy way to keep them off the trail.
    words = [word for label in labels for word in words_in(label)]
    assert words.count("start") == 1
    assert sum(word.startswith("record") for word in words) == len(picture.of_class("flour"))


def check_scale(picture, rows, turn_of):
    """Walks the rows again with plain sines and cosines, at the scale that the key gives."""
    length = int(re.search(r"h(\d+)", picture.of_class("ruler")[0].get("d")).group(1))
    words = words_in(picture.page)
    tile = float(next(word for word in words if word.startswith("= "))[2:].replace(",", ""))
    points = picture.floor.points
    assert len(points) == len(rows) + 1
    x, y = 0, 0
    for (at, amount), point in zip(rows, points[1:]):
        x += amount * math.sin(math.tau * turn_of(at)) * length / tile
        y -= amount * math.cos(math.tau * turn_of(at)) * length / tile
        # The ruler's own length was rounded down to a whole dot.
        tolerance = 1.5 + math.hypot(x, y) / length
        assert math.dist((points[0][0] + x, points[0][1] + y), point) <= tolerance, at


def in_week(at):
    return at.weekday() / 7


def in_day(at):
    return (at.hour * 60 + at.minute) / 1440


def made_up_rows(seed):
    rng = random.Random(seed)
    hours, count = rng.choice([(24, 10), (24, 120), (24, 700), (3, 600)])
    boost, signs = rng.choice([1, 1.3, 3]), rng.choice([[1], [1], [1, -1]])
    rows = []
    for i in range(count):
        at = MONDAY + datetime.timedelta(hours=hours * i)
        is_busy = at.weekday() == (seed + 3 * (5 * i // count)) % 7
        if i < 2 or rng.random() > 0.02:
            rows.append((at, rng.choice(signs) * round(rng.uniform(80, 120) * (boost if is_busy else 1), 2)))
    return rows, hours < 24


for seed in range(40):
    rows, has_times = made_up_rows(seed)
    by_week = draw(rows, "week")
    check_labels(by_week)
    check_scale(by_week, rows, in_week)
    check_labels(draw(rows, "year"))
    check_labels(draw(rows))
    if has_times:
        by_day = draw(rows, "day")
        check_labels(by_day)
        check_scale(by_day, rows, in_day)

check_labels(Picture(run(text=run("--sample").decode())))

for cycle, hours, count in [("day", 1, 24), ("week", 24, 7), ("year", 24, 366)]:
    even = draw([(MONDAY + datetime.timedelta(hours=hours * i), 0.1) for i in range(count)], cycle).floor.points
    assert even[0] == even[-1] and len(even) == count + 1, cycle
