#!/usr/bin/env python3
"""Checks that bunting hangs where a habit changed, and nowhere else."""
import datetime
import pathlib
import random

from reading import bunting, run, words_in
from shops import crowd, date, days, draw, save

BUSY_SATURDAY = [480, 510, 540, 570, 720, 1080, 600]
BUSY_SUNDAY = [480, 510, 540, 570, 720, 600, 1080]
YEAR = days(357)
TO_SUNDAY = [["7JUL", "veers to Sunday"]]


def weeks(before, after):
    """Twelve weeks of each habit, with no row where it has None."""
    return [(day, amount) for day, amount in zip(days(168), 12 * before + 12 * after) if amount is not None]


def on_mondays(amount, habit):
    return [amount] + habit[1:]


def check_marks(name, rows, *options, flags=(), crosses=()):
    """A flag is its date, its caption and the number of rows before its pin. A cross is the number before it."""
    save(name, rows)
    picture = draw(name, *options)

    def point_after(count):
        """A row of 0 leaves the mixer where it was, and adds no point to the chalk."""
        return picture.floor.points[sum(amount != 0 for _, amount in rows[:count])]

    assert bunting(picture) == [[day, caption] for day, caption, _ in flags]
    assert picture.pins == [point_after(count) for _, _, count in flags]
    assert picture.floor.crosses == [point_after(count) for count in crosses]


def check_sample_year():
    assert run("--sample", "-o", "year.csv") == b""
    header, *lines = pathlib.Path("year.csv").read_text().splitlines()
    assert (header, len(lines)) == ("date,takings", 1071)
    picture = draw("year")
    assert picture.floor.cycle == "week" and len(picture.floor.crosses) == 2
    assert bunting(picture) == [["5MAR", "sets off for Saturday"], ["25JUN", "veers to Sunday"], ["24SEP", "veers to Tuesday"]]


def check_move_to_sunday():
    check_marks("switch", weeks(BUSY_SATURDAY, BUSY_SUNDAY), flags=[("31MAR", "veers to Sunday", 84)])
    six_days = weeks(on_mondays(None, BUSY_SATURDAY), on_mondays(None, BUSY_SUNDAY))
    check_marks("six-days", six_days, flags=[("1APR", "veers to Sunday", 72)], crosses=range(6, 144, 6))
    zeros = weeks(on_mondays(0, BUSY_SATURDAY), on_mondays(0, BUSY_SUNDAY))
    check_marks("zeros", zeros, flags=[("31MAR", "veers to Sunday", 84)])


def check_move_to_lunchtime():
    rows = [
        (f"{day} {hour:02}:00", 150 if hour == (8 if i < 10 else 12) else 50)
        for i, day in enumerate(days(20))
        for hour in range(7, 17)
    ]
    check_marks("lunch", rows, "--cycle", "day", flags=[("16JAN", "veers to 12:00", 100)])


def check_nights_past_midnight():
    rows = [
        (day + datetime.timedelta(days=hour // 24), f"{hour % 24:02}:00", 300 if hour == (22 if i < 20 else 25) else 100)
        for i, day in enumerate(days(40))
        for hour in range(20, 26)
    ]
    save("bar", rows, header=("date", "time", "takings"), separator="\t")
    picture = draw("bar")
    assert picture.floor.cycle == "day" and picture.floor.crosses == [] and bunting(picture) == [["26JAN", "veers to 01:00"]]


def check_move_at_weekends_only():
    rush = lambda day: 8 if day.weekday() < 5 else 10 if day < date(3, 8) else 13
    save("weekend", [(f"{day} {hour:02}:00", 400 if hour == rush(day) else 50) for day in days(112) for hour in range(7, 18)])
    picture = draw("weekend")
    assert picture.floor.cycle == "day" and picture.floor.crosses == [] and bunting(picture) == [["8MAR", "veers to 13:00"]]


def check_quiet_month():
    save("august", [(day, 300 if day.month == 8 else 500) for day in days(365, first=date(1, 1))])
    picture = draw("august", "--cycle", "year")
    assert picture.floor.cycle == "year" and bunting(picture) == [["16AUG", "tightest turn"]]


def check_closing_on_mondays():
    check_marks("mondays", weeks(BUSY_SATURDAY, on_mondays(0, BUSY_SATURDAY)), flags=[("31MAR", "leaves Monday", 84)])


def check_missing_rows_and_growth_are_no_change():
    six_days = on_mondays(None, BUSY_SATURDAY)
    check_marks("steady", weeks(six_days, six_days), crosses=range(6, 144, 6))
    check_marks("doubled", weeks(BUSY_SATURDAY, [2 * amount for amount in BUSY_SATURDAY]))
    lost = [(day, amount) for day, amount in weeks(BUSY_SATURDAY, BUSY_SATURDAY) if (day.month, day.weekday()) != (3, 5)]
    check_marks("lost", lost, crosses=[54, 60, 66, 72, 78])


def check_change_beats_drift():
    rows = []
    for i, day in enumerate(days(56)):
        boost = 2 if day.weekday() == (5 if i < 28 else 6) else 1
        rows += [(f"{day} 09:00", 200 * boost), (f"{day} 14:00", 100 * boost)]
    save("shifts", rows)
    picture = draw("shifts")
    assert picture.floor.cycle == "week" and bunting(picture) == [["3FEB", "veers to Sunday"]]
    words = words_in(picture.page)
    assert words[words.index("By the day") + 1] == "no change of habit"


def check_only_flag_is_sunday(name):
    picture = draw(name)
    assert picture.floor.cycle == "week" and bunting(picture) == TO_SUNDAY
    assert bunting(draw(name, "--cycle", "day")) == []


def check_weekly_routine_is_no_change():
    early, late = [90, 200, 120, 60, 80, 150, 90, 50, 40, 30], [30, 60, 120, 200, 170, 120, 80, 60, 40, 30]
    rows = [
        (f"{day} {hour:02}:00", amount * crowd(day))
        for day in YEAR
        for hour, amount in enumerate(early if day.weekday() < 4 else late, 7)
    ]
    save("routine", rows, header=None)
    check_only_flag_is_sunday("routine")


def check_totals_at_closing_time():
    save("closing", [(f"{day} {[17, 17, 17, 20, 17, 13, 12][day.weekday()]}:00", 500 * crowd(day)) for day in YEAR], header=None)
    check_only_flag_is_sunday("closing")
    picture = draw("closing", "--open", "Mon-Wed 07:00-17:00, Thu 07:00-20:00, Fri 07:00-17:00, Sat 08:00-13:00, Sun 08:00-12:00")
    assert picture.floor.cycle == "week" and bunting(picture) == TO_SUNDAY
    assert picture.floor.crosses == [] and "357 rows out of hours" in words_in(picture.page)


def sales(seed, count):
    draws = random.Random(seed)
    clock = lambda: datetime.datetime.min + datetime.timedelta(seconds=int(3600 * draws.triangular(7, 17, 9)))
    return [(f"{day} {clock().time()}", 20) for day in YEAR for _ in range(count(day))]


def check_few_sales_a_day():
    save("quiet", sales(0, lambda day: 3 * crowd(day)), header=None)
    check_only_flag_is_sunday("quiet")
    save("unchanged", sales(4, lambda day: 3), header=None)
    assert bunting(draw("unchanged")) == []


def check_random_profits_and_losses():
    draws = random.Random(1)
    save("net", [(day, draws.randint(-100, 100)) for day in YEAR], header=None)
    for options in [], ["--cycle", "week"], ["--cycle", "year"]:
        assert bunting(draw("net", *options)) == []


check_sample_year()
check_move_to_sunday()
check_move_to_lunchtime()
check_nights_past_midnight()
check_move_at_weekends_only()
check_quiet_month()
check_closing_on_mondays()
check_missing_rows_and_growth_are_no_change()
check_change_beats_drift()
check_weekly_routine_is_no_change()
check_totals_at_closing_time()
check_few_sales_a_day()
check_random_profits_and_losses()
