#!/usr/bin/env python3
"""Checks that --tile sets the floor's scale, or is refused."""
import itertools
import math

from reading import Picture, box_around, crosses, heading_to, holds, ink, kind, overlap, records, run, words_in
from shops import days, draw, refusal, save


def draw_at_tile(name, tile, *options):
    picture = draw(name, "--tile", tile, *options)
    assert picture.floor.cycle == "week" and picture.floor.bar_length == 600
    assert picture.floor.bar_amount == float(tile)
    check_tiles(picture)
    return picture


def check_tiles(picture):
    """The joints are 60 pixels apart, and two of them cross at the start. Each tile is 9 dots in from its joints."""
    floor = picture.floor
    corners = [(int(each.get("x")), int(each.get("y"))) for each in picture.page if kind(each) == "rect" and each.get("rx") == "30"]
    tiles = [corner for corner in corners if holds(floor.box, [corner])]
    for axis, (low, high) in enumerate(floor.box):
        joints = sorted({tile[axis] - 9 for tile in tiles})[1:]
        assert floor.start[axis] in joints and joints[0] - low <= 600 and high - joints[-1] <= 618
        assert {b - a for a, b in itertools.pairwise(joints)} == {600}


def check_steps(picture, pixels):
    """Each end of a step is at a whole dot."""
    steps = [math.dist(a, b) for a, b in itertools.pairwise(picture.floor.points)]
    assert all(abs(step - 10 * wanted) < 1.5 for step, wanted in zip(steps, pixels, strict=True))


def check_end(picture, pixels, degrees):
    start, end = picture.floor.points[0], picture.floor.points[-1]
    assert abs(math.dist(start, end) - 10 * pixels) < 1.5
    assert abs(math.remainder(360 * heading_to(start, end) - degrees, 360)) < 0.5


def margin_of(picture):
    return [each.attrib for each in picture.page if kind(each) not in ("title", "defs") and box_around(ink(each))[0][0] > 12_400]


def check_refused(name, tile):
    message = refusal(2, name, "--tile", tile)
    assert f'--tile: "{tile}"' in message
    return message


def check_even_trade():
    save("even", [(day, 500) for day in days(56)])
    picture = draw_at_tile("even", "1000")
    check_steps(picture, 56 * [30])
    assert picture.floor.points[-1] == picture.floor.points[0] and "= 1,000" in words_in(picture.page)
    usual = Picture(run("even.csv"))
    assert margin_of(picture) == margin_of(usual) != [] and picture.slates[1].points == usual.slates[1].points
    assert picture.page.attrib == usual.page.attrib
    check_refused("even", "0")
    check_refused("even", "1,000")


def check_busy_saturdays():
    save("busy", [(day, 1500 if day.weekday() == 5 else 500) for day in days(56)])
    picture = draw_at_tile("busy", "1000")
    check_steps(picture, 8 * [30, 30, 30, 30, 30, 90, 30])
    check_end(picture, 480, 257)
    assert "= 1,000" in words_in(picture.page)
    assert check_refused("busy", "100").endswith("too small for the whole walk to fit on the floor, so try 1000\n")


def check_shut_mondays():
    save("six", [(day, 600) for day in days(28) if day.weekday() != 0 and (day.month, day.day) != (1, 21)])
    picture = draw_at_tile("six", "300", "--open", "Tue-Sun", "--cycle", "week")
    check_steps(picture, 23 * [120])
    check_end(picture, 120, 180)
    assert crosses(picture) == ["21 Jan"]
    assert "= 300" in words_in(picture.page)


def check_decimal_comma():
    rows = [(day, "7,50" if day.day == 16 else "5,00") for day in days(14)]
    save("kilos", rows, header=("date", "kilos"), separator=";")
    picture = draw_at_tile("kilos", "2.5", "--cycle", "week")
    check_steps(picture, 10 * [120] + [180] + 3 * [120])
    check_end(picture, 60, 154)
    assert ["record 7.5", "16 Jan"] in records(picture)


def check_dots():
    """A walk may be a single dot, and a long amount keeps clear of the rest of the key."""
    for amount, tile in [(0, "0.00000001"), (500, "1" + 60 * "0")]:
        save("dot", [(day, amount) for day in days(21) if day.day != 15], header=None)
        picture = draw_at_tile("dot", tile, "--cycle", "week")
        assert picture.floor.points == picture.floor.crosses == [picture.floor.start]
        assert {"start", "missing"} <= set(words_in(picture.page))
        boxes = [box_around(ink(each)) for each in picture.page if each.get("aria-label") or each.get("class") == "gaps"]
        assert not any(overlap(one, other) for one, other in itertools.combinations(boxes, 2))


check_even_trade()
check_busy_saturdays()
check_shut_mondays()
check_decimal_comma()
check_dots()
