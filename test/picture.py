#!/usr/bin/env python3
"""Measures the SVG that the built program prints, knowing nothing of how it was laid out."""
import datetime
import math
import os
import random
import re
import subprocess
import xml.etree.ElementTree as ElementTree

SVG = "{http://www.w3.org/2000/svg}"
MONDAY = datetime.datetime(2024, 1, 1)


def run(*arguments, text=""):
    command = [os.environ["PROGRAM"], *arguments]
    return subprocess.run(command, input=text.encode(), stdout=subprocess.PIPE, check=True).stdout


def draw(rows, cycle):
    text = "".join(f"{at.isoformat()},{amount}\n" for at, amount in rows)
    return ElementTree.fromstring(run("--cycle", cycle, "--title", "<Buns> & \x01パン", text=text))


def of_class(picture, name):
    return [element for element in picture.iter() if element.get("class") == name]


def pairs(path):
    numbers = [int(number) for number in re.findall(r"-?\d+", path)]
    return list(zip(numbers[::2], numbers[1::2]))


def trail(picture):
    strokes = [pairs(path.get("d")) for path in of_class(picture, "trail")[0]]
    return strokes[0] + [point for stroke in strokes[1:] for point in stroke[1:]]


def ink(element):
    """The points of a label's letters and flags."""
    if element.tag == SVG + "path":
        path = element.get("d")
        if element.get("aria-label"):
            return pairs(path)
        if path.endswith("z"):
            return pairs(re.sub(r"H(\d+)", r"L\1 0", path))
        return pairs(path)[:1]
    points = [point for child in element for point in ink(child)]
    if not element.get("transform"):
        return points
    left, top, degrees = map(int, re.findall(r"-?\d+", element.get("transform")))
    cos, sin = math.cos(math.radians(degrees)), math.sin(math.radians(degrees))
    return [(left + x * cos - y * sin, top + x * sin + y * cos) for x, y in points]


def crosses(a, b, box):
    """Clips the line from a to b to the box, and says whether any is left."""
    enter, leave = 0, 1
    for start, end, (low, high) in zip(a, b, box):
        if start == end:
            if not low <= start <= high:
                return False
        else:
            near, far = sorted([(low - start) / (end - start), (high - start) / (end - start)])
            enter, leave = max(enter, near), min(leave, far)
    return enter <= leave


def check_labels(picture):
    points = trail(picture)
    labels = of_class(picture, "label")
    for label in labels:
        box = [(min(axis) - 50, max(axis) + 50) for axis in zip(*ink(label))]
        assert not any(crosses(a, b, box) for a, b in zip(points, points[1:])), "a label is on the trail"

    # Leaving labels out would be an easy way to keep them off the trail.
    words = [element.get("aria-label", "") for label in labels for element in label.iter()]
    assert words.count("start") == 1
    assert sum(word.startswith("record") for word in words) == len(of_class(picture, "flour"))


def check_scale(picture, rows, turn_of):
    """Walks the rows again with plain sines and cosines, at the scale that the key gives."""
    length = int(re.search(r"h(\d+)", of_class(picture, "ruler")[0].get("d")).group(1))
    words = [element.get("aria-label", "") for element in picture.iter()]
    tile = float(next(word for word in words if word.startswith("= "))[2:].replace(",", ""))
    points = trail(picture)
    assert len(points) == len(rows) + 1
    x, y = 0, 0
    for (at, amount), point in zip(rows, points[1:]):
        x += amount * math.sin(math.tau * turn_of(at)) * length / tile
        y -= amount * math.cos(math.tau * turn_of(at)) * length / tile
        # The ruler's own length was rounded down to a whole dot.
        tolerance = 1.5 + math.hypot(x, y) / length
        assert math.dist((points[0][0] + x, points[0][1] + y), point) <= tolerance, at


def in_week(at):
    return at.weekday() / 7


def in_day(at):
    return (at.hour * 60 + at.minute) / 1440


def made_up_rows(seed):
    rng = random.Random(seed)
    hours, count = rng.choice([(24, 10), (24, 120), (24, 700), (3, 600)])
    boost, signs = rng.choice([1, 1.3, 3]), rng.choice([[1], [1], [1, -1]])
    rows = []
    for i in range(count):
        at = MONDAY + datetime.timedelta(hours=hours * i)
        is_busy = at.weekday() == (seed + 3 * (5 * i // count)) % 7
        if i < 2 or rng.random() > 0.02:
            rows.append((at, rng.choice(signs) * round(rng.uniform(80, 120) * (boost if is_busy else 1), 2)))
    return rows, hours < 24


for seed in range(40):
    rows, has_times = made_up_rows(seed)
    by_week = draw(rows, "week")
    check_labels(by_week)
    check_scale(by_week, rows, in_week)
    check_labels(draw(rows, "year"))
    if has_times:
        by_day = draw(rows, "day")
        check_labels(by_day)
        check_scale(by_day, rows, in_day)

check_labels(ElementTree.fromstring(run(text=run("--sample").decode())))

for cycle, hours, count in [("day", 1, 24), ("week", 24, 7), ("year", 24, 366)]:
    even = trail(draw([(MONDAY + datetime.timedelta(hours=hours * i), 0.1) for i in range(count)], cycle))
    assert even[0] == even[-1] and len(even) == count + 1, cycle
