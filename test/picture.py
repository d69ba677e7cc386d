#!/usr/bin/env python3
"""Measures the SVG that the built program prints, against the rows that it was given."""
import calendar
import csv
import datetime
import itertools
import math
import os
import random
import re
import subprocess

from reading import (
    Picture, box_around, corners, distance_to, heading_to, holds, ink, kind, numbers, outline, overlap, path_points, run,
    touches, transformed, words_in,
)

MONDAY = datetime.datetime(2024, 1, 1)


def csv_of(rows):
    return "".join(f"{at.isoformat()},{amount}\n" for at, amount in rows)


def draw(rows, cycle=None, tile=None):
    options = (["--cycle", cycle] if cycle else []) + (["--tile", tile] if tile else [])
    return Picture(run(*options, "--title", "<Buns> & \x01パン", text=csv_of(rows)))


def check_labels(picture):
    # Any lettering counts, so that a new kind of label is measured too.
    (mixer,) = picture.of_class("mixer")
    lettered = [each for each in picture.page if words_in(each) or kind(each) == "text"]
    boxes = [box_around(ink(each)) for each in lettered + [mixer]]
    for slate in picture.slates:
        assert holds(slate.box, slate.points), "the walk leaves its slate"
        assert not any(slate.is_under(box, margin=50) for box in boxes), "something covers a trail"

    labels = picture.of_class("label")
    placed = [ink(each) for each in labels + [mixer]]
    assert all(holds(picture.floor.box, each) for each in placed), "a label leaves the floor"
    for one, other in itertools.combinations(map(box_around, placed), 2):
        assert not overlap(one, other), "a label covers another"

    # Leaving labels out would be an easy way to keep them off the trail.
    words = [word for label in labels for word in words_in(label)]
    assert words.count("start") == 1
    assert sum(word.startswith("record") for word in words) == len(picture.of_class("flour"))


def check_page(picture):
    """A pixel is ten dots both ways, and nothing is cut off."""
    page = picture.page
    width, height = 10 * int(page.get("width")), 10 * int(page.get("height"))
    assert numbers(page.get("viewBox")) == [0, 0, width, height]
    assert all(holds([(0, width), (0, height)], ink(each)) for each in page if kind(each) not in ("title", "defs"))


def stands_out(color):
    """Whether it's far from the slate's dark gray."""
    return max(bytes.fromhex(color.removeprefix("#"))) >= 0xC0


def check_stripes(slate, rosette):
    """Each stripe is as wide as the chalk, and lies where the stick of its color really went."""
    assert float(rosette.get("stroke-width")) == slate.chalk_width
    strokes = {stroke.get("stroke"): set(itertools.pairwise(path_points(stroke.get("d")))) for stroke in slate.trail}
    for stripes in rosette:
        for stripe in stripes.get("d").split("M")[1:]:
            points = path_points("M" + stripe)
            for end in (points[0], points[-1]):
                near = box_around([end], slate.chalk_width)
                assert any(touches(a, b, near) for a, b in strokes[stripes.get("stroke")]), "a stripe is off its chalk"


def check_paint(slate):
    """The chalk and its crosses can be seen, and only small marks and the chalk's own stripes are painted over them."""
    assert slate.chalk_width >= 20 and all(stands_out(stroke.get("stroke")) for stroke in slate.trail)
    assert all(20 <= radius <= 100 for radius in slate.cross_radii)
    for each in slate.painted_over:
        box = box_around(ink(each))
        if not overlap(box, slate.box):
            continue
        if each.get("class") == "gaps":
            assert stands_out(each.get("fill")) and stands_out(each.get("stroke"))
        elif each.get("class") == "rosette":
            check_stripes(slate, each)
        elif kind(each) == "circle":
            assert float(each.get("r")) <= 100
        else:
            assert not slate.is_under(box, margin=0), "the trail is painted over"
            assert all(distance_to(box, cross) > max(slate.cross_radii) for cross in slate.crosses)

    # A pin or the start may be at the same point as a cross, so the crosses come last.
    on_slate = [each.get("class") for each in slate.painted_over if overlap(box_around(ink(each)), slate.box)]
    assert not slate.crosses or on_slate[-1] == "gaps"


def headings_in(cycle, rows):
    """How far round the turn each row points, clockwise from straight up."""
    if cycle == "year":
        return year_headings(rows)
    return [at.weekday() / 7 if cycle == "week" else (at.hour * 60 + at.minute) / 1440 for at, _ in rows]


def year_headings(rows):
    """Each year from the first row is divided evenly among its own months, weeks or days."""
    dates = [at.date() for at, _ in rows]
    first = dates[0]
    if all(date.day == 1 for date in dates):
        return [(date.month - 0.5) / 12 for date in dates]
    beat = math.gcd(*((date - first).days for date in dates))
    year_starts = [round((first.replace(year=first.year + n) - first).days / beat) for n in range(12)]
    headings = []
    for date in dates:
        number = (date - first).days // beat
        start, end = next(year for year in itertools.pairwise(year_starts) if number < year[1])
        heading = (first.timetuple().tm_yday - 1) / 365.25 + (number - start) / (end - start)
        by_calendar = (date.timetuple().tm_yday - 1) / 365.25
        assert abs(math.remainder(heading - by_calendar, 1)) <= beat / 365, "it's over a beat off its date"
        headings.append(heading)
    return headings


def check_steps(slate, rows):
    """Walks the rows again with plain sines and cosines, at the scale that the slate's bar gives."""
    assert len(slate.points) == len(rows) + 1
    (start_x, start_y), x, y = slate.points[0], 0, 0
    for (at, amount), heading, point in zip(rows, headings_in(slate.cycle, rows), slate.points[1:]):
        x += amount * math.sin(math.tau * heading) * slate.bar_length / slate.bar_amount
        y -= amount * math.cos(math.tau * heading) * slate.bar_length / slate.bar_amount
        # The bar's own length was rounded down to a whole dot.
        tolerance = 1.5 + math.hypot(x, y) / slate.bar_length
        assert math.dist((start_x + x, start_y + y), point) <= tolerance, (slate.cycle, at)


def check_tiles(picture):
    """A tile is as long as the bar, across and down."""
    boxes = [box_around(outline(each)) for each in picture.page if kind(each) == "rect"]
    tiles = [box for box in boxes if box != picture.floor.box and holds(picture.floor.box, corners(box))]
    for axis in (0, 1):
        # The first tile is cut short by the wall.
        joints = sorted({tile[axis][0] for tile in tiles})[1:]
        assert len(joints) >= 4
        assert all(0 <= b - a - picture.floor.bar_length <= 1 for a, b in itertools.pairwise(joints))


SIGNS = {
    "day": {f"{hour:02}:00": hour / 24 for hour in range(0, 24, 3)},
    "week": {calendar.day_name[day]: day / 7 for day in range(7)},
    "year": {calendar.month_name[month]: (month - 0.5) / 12 for month in range(1, 13)},
}


def check_signs(picture):
    """Each wall's sign hangs on the side that its rows shove toward, and its arrow points that way."""
    middle = [sum(axis) / 2 for axis in picture.floor.box]
    for name, turn in SIGNS[picture.floor.cycle].items():
        (sign,) = [each for each in picture.page if kind(each) == "g" and words_in(each) == [name]]
        placing = sign.get("transform") + sign[-1].get("transform")
        tail, tip = transformed(outline(sign[-1])[:2], placing)
        assert abs(math.remainder(heading_to(tail, tip) - turn, 1)) < 0.001, name
        assert abs(math.remainder(heading_to(middle, tip) - turn, 1)) < 0.04, name


def check(picture, rows):
    check_page(picture)
    check_labels(picture)
    check_tiles(picture)
    check_signs(picture)
    for slate in picture.slates:
        check_steps(slate, rows)
        check_paint(slate)


def check_at_tile(rows, tile, usual):
    """Only the floor's scale differs from the usual picture's, and the walk is still centered."""
    picture = draw(rows, tile=tile)
    check(picture, rows)
    floor = picture.floor
    assert (floor.bar_length, floor.bar_amount, floor.cycle) == (600, float(tile), usual.floor.cycle)
    assert all(abs(sum(walk) - sum(room)) <= 1 for walk, room in zip(box_around(floor.points), floor.box))
    assert sorted(label.words for label in picture.labels) == sorted(label.words for label in usual.labels)
    assert (len(floor.crosses), len(picture.pins)) == (len(usual.floor.crosses), len(usual.pins))
    assert [slate.points for slate in picture.slates[1:]] == [slate.points for slate in usual.slates[1:]]
    assert picture.page.attrib == usual.page.attrib


def check_other_tiles(rows, usual):
    """A tile is refused just when the walk would be over 944 by 664 pixels, and the one that's offered will do."""
    (left, right), (top, bottom) = box_around(usual.floor.points)
    least = max((right - left) / 9440, (bottom - top) / 6640) * 600 * usual.floor.bar_amount / usual.floor.bar_length
    command = [os.environ["PROGRAM"], "--tile", f"{0.997 * least:.3f}"]
    refused = subprocess.run(command, input=csv_of(rows), capture_output=True, text=True)
    assert (refused.returncode, refused.stdout) == (2, "")
    offered = re.search(r"so try (.*)", refused.stderr).group(1)
    assert float(offered) == usual.floor.bar_amount
    for tile in (f"{1.001 * least:.3f}", offered, f"{7 * least:.3f}"):
        check_at_tile(rows, tile, usual)


def made_up_rows(seed):
    rng = random.Random(seed)
    hours, count = rng.choice([(24, 10), (24, 120), (24, 700), (3, 600)])
    boost, signs = rng.choice([1, 1.3, 3]), rng.choice([[1], [1], [1, -1]])
    rows = []
    for i in range(count):
        at = MONDAY + datetime.timedelta(hours=hours * i)
        is_busy = at.weekday() == (seed + 3 * (5 * i // count)) % 7
        if i < 2 or rng.random() > 0.02:
            rows.append((at, rng.choice(signs) * round(rng.uniform(80, 120) * (boost if is_busy else 1), 2)))
    return rows, hours < 24


def rare_rows(seed):
    """A row for most weeks, or for most months, starting on any of them."""
    rng = random.Random(seed)
    if seed % 2:
        first = MONDAY + datetime.timedelta(days=rng.randrange(60, 366))
        dates = [first + datetime.timedelta(weeks=i) for i in range(330)]
    else:
        dates = [datetime.datetime(2023 + i // 12, i % 12 + 1, 1) for i in range(rng.randrange(12), 50)]
    return [(at, rng.randint(80, 120)) for i, at in enumerate(dates) if i < 2 or rng.random() > 0.05]


for seed in range(40):
    rows, has_times = made_up_rows(seed)
    for cycle in ["day", "week", "year"] if has_times else ["week", "year"]:
        picture = draw(rows, cycle)
        assert [slate.cycle for slate in picture.slates] == [cycle]
        check(picture, rows)
    picture = draw(rows)
    assert len({slate.cycle for slate in picture.slates}) == (3 if has_times else 2)
    check(picture, rows)
    if seed < 12:
        check_other_tiles(rows, picture)

for seed in range(10):
    check(draw(rare_rows(seed), "year"), rare_rows(seed))

# Many turns get thinner chalk, and many gaps get smaller crosses.
for gaps in (20, 21, 60, 61, 300):
    days = [day for day in range(1000) if day % 3 != 2 or day >= 3 * gaps]
    rows = [(MONDAY + datetime.timedelta(days=day), 300 if day % 7 == 5 else 100) for day in days]
    picture = draw(rows)
    assert f"{gaps} gaps in the rows" in words_in(picture.page) and all(slate.crosses for slate in picture.slates)
    check(picture, rows)

sample = run("--sample").decode()
sample_rows = [(datetime.datetime.fromisoformat(at), float(amount)) for at, amount in csv.reader(sample.splitlines()[1:])]
check(Picture(run(text=sample)), sample_rows)

for cycle, hours, count in [("day", 1, 24), ("week", 24, 7), ("year", 24, 366)]:
    even = draw([(MONDAY + datetime.timedelta(hours=hours * i), 0.1) for i in range(count)], cycle).floor.points
    assert even[0] == even[-1] and len(even) == count + 1, cycle

# Even trade is striped on the floor and in the margin, and each point is still where its row put it.
rows = [(MONDAY + datetime.timedelta(hours=4 * i), 10) for i in range(6 * 28)]
picture = draw(rows)
assert [len(rosette) for rosette in picture.of_class("rosette")] == [4, 4]
check(picture, rows)
