#!/usr/bin/env python3
"""Checks where rows are marked as missing, in files whose rows come early or late."""
import datetime

from reading import bunting, crosses
from shops import date, days, draw, save


def check_rough_beat(name, dates, lost):
    save(name, [(day, 500) for day in dates])
    picture = draw(name)
    assert picture.floor.cycle == "year" and bunting(picture) == [] and crosses(picture) == [lost]


def check_weekly_rows_with_one_late():
    dates = days(52, step=7)
    dates[dates.index(date(4, 21))] = date(4, 22)
    dates.remove(date(8, 4))
    check_rough_beat("late", dates, "29 Jul to 10 Aug")


def check_rows_twice_a_month():
    dates = [date(month, day) for month in range(1, 13) for day in (1, 15)]
    dates.remove(date(6, 15))
    check_rough_beat("twice", dates, "2 Jun to 30 Jun")


def check_meter_that_is_seconds_off():
    seconds_late = [
        [-5, 9, -7, -1, -6, 6, 5, 6, 3, -3],
        [-6, 6, -9, 3, 4, -9, 5, -1, -2, 9],
        [-6, 1, -9, -9, -9, 8, -9, 3, -3, 4],
        [-9, 7, -2, 5, None, 6, 8, -2, 2, -2],
        [-2, 5, 0, -9, 4, 8, -6, -4, 0, -6],
        [1, 7, 4, 7, -3, 0, 0, 9, 6, 7],
        [3, 9, -8, 6, -2, 3, 4, -4, 2, 8],
    ]
    save("meter", [
        (datetime.datetime.combine(day, datetime.time(hour)) + datetime.timedelta(seconds=late), 50)
        for day, by_hour in zip(days(7), seconds_late)
        for hour, late in enumerate(by_hour, start=8)
        if late is not None
    ])
    picture = draw("meter")
    assert crosses(picture) == ["9 Jan 12:00"] and picture.floor.crosses == [picture.floor.points[34]]


check_weekly_rows_with_one_late()
check_rows_twice_a_month()
check_meter_that_is_seconds_off()
