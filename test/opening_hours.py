#!/usr/bin/env python3
"""Checks the pictures of shops that say when they're open, with --open and --shut."""
import itertools
import math
import pathlib

from reading import bunting, crosses, heading_to, records, signs_in, words_in
from shops import date, days_between, draw, refusal, save


def is_at(turn, degrees):
    return abs(math.remainder(360 * turn - degrees, 360)) < 0.5


def step_of(picture, row):
    return heading_to(*picture.floor.points[row : row + 2])


def check_shut_mondays():
    dates = days_between(date(1, 6), date(3, 3))
    save("six", [(day, 500) for day in dates if day.weekday() != 0])
    picture = draw("six", "--open", "Tue-Sun")
    points, signs = picture.floor.points, signs_in(picture)
    assert picture.floor.cycle == "week" and points == 8 * points[:6] + points[:1]
    assert all(is_at(step_of(picture, row), 60 * row) for row in range(6))
    assert len(picture.of_class("rosette")[0]) > 2
    assert is_at(signs["Tuesday"], 0) and is_at(signs["Friday"], 180) and "Monday" not in signs
    assert crosses(picture) == bunting(picture) == [] and "Open Tue-Sun" in words_in(picture.page)

    nothing = itertools.cycle([0, ""])
    save("zeros", [(day, 500 if day.weekday() else next(nothing)) for day in dates])
    draw("zeros", "--open", "Tue-Sun")
    assert pathlib.Path("zeros.svg").read_bytes() == pathlib.Path("six.svg").read_bytes()

    assert "09:00-12:00" in refusal(2, "six", "--open", "Sat-Tue, Mon 09:00-12:00")


def check_holidays():
    no_rows = days_between(date(1, 19), date(1, 21)) + days_between(date(2, 11), date(2, 16)) + [date(5, 1)]
    rows = [
        (day, [2000, 510, 540, 570, 720, *([1080, 600] if day.month < 4 else [600, 1080])][day.weekday()])
        for day in days_between(date(1, 7), date(6, 22))
        if day not in no_rows and (day.weekday() != 0 or day == date(4, 14))
    ]
    save("holiday", rows)
    picture = draw("holiday", "--open", "tue-sun", "--shut", "2025-05-01,2025-02-11..2025-02-16")
    assert picture.floor.cycle == "week" and crosses(picture) == ["19 Jan to 21 Jan"]
    assert bunting(picture) == [["1APR", "veers to Sunday"]] and records(picture) == [["record 2,000", "14 Apr"]]
    assert is_at(step_of(picture, rows.index((date(4, 14), 2000))), 330)
    assert "1 row out of hours" in words_in(picture.page)


def check_rush_at_noon():
    rows = [
        (f"{day} {hour:02}:00", 150 if hour == 12 and day >= date(1, 16) else 50)
        for day in days_between(date(1, 6), date(1, 25))
        for hour in range(7, 17)
    ]
    save("noon", rows)
    picture = draw("noon", "--open", "Mon-Sun 07:00-17:00")
    floor = picture.floor
    assert floor.cycle == "day" and is_at(signs_in(picture)["07:00"], 0) and is_at(step_of(picture, 0), 0)
    nights = floor.points[::10]
    assert set(nights[:11]) == {floor.start} and len(nights) == 21
    for (x, y), (next_x, next_y) in itertools.pairwise(nights[10:]):
        assert abs(next_x - x) <= 1 and abs(next_y - y - 100 * floor.bar_length / floor.bar_amount) <= 2
    assert bunting(picture) == [["16JAN", "sets off for 12:00"]] and crosses(picture) == []


def check_late_thursdays():
    rows = [
        (f"{day} {hour:02}:00", 50)
        for day in days_between(date(1, 6), date(2, 1))
        for hour in range(8, [17, 17, 17, 20, 17, 13, 0][day.weekday()])
        if (day, hour) != (date(1, 16), 18)
    ]
    rows.insert(27, ("2025-01-08 21:30", 30))
    hours = "Mon-Wed 08:00-17:00, Thu 08:00-20:00, Fri 08:00-17:00, Sat 08:00-13:00"
    save("thursdays", rows)
    picture = draw("thursdays", "--open", hours, "--cycle", "day")
    signs = signs_in(picture)
    assert is_at(signs["08:00"], 0) and is_at(signs["14:00"], 180)
    assert is_at(step_of(picture, 0), 0) and is_at(step_of(picture, 6), 180) and is_at(step_of(picture, 27), 0)
    assert crosses(picture) == ["16 Jan 18:00"] and bunting(picture) == []
    assert {"1 row out of hours", f"Open {hours}"} <= set(words_in(picture.page))


def check_year_of_weekdays():
    rows = [(day, 500) for day in days_between(date(1, 1), date(12, 31)) if day.weekday() < 5]
    save("office", rows)
    picture = draw("office", "--open", "Mon-Fri 09:00-17:00", "--cycle", "year")
    floor = picture.floor
    assert len(floor.points) == 262 and floor.points[-1] == floor.points[0]
    length = 500 * floor.bar_length / floor.bar_amount
    for row, (start, end) in enumerate(itertools.pairwise(floor.points)):
        angle = math.tau * row / 261
        assert math.dist((start[0] + length * math.sin(angle), start[1] - length * math.cos(angle)), end) < 2
    assert crosses(picture) == bunting(picture) == []


check_shut_mondays()
check_holidays()
check_rush_at_noon()
check_late_thursdays()
check_year_of_weekdays()
