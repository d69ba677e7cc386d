#!/usr/bin/env python3
"""Checks which days are records, and what their labels say."""
from reading import records, words_in
from shops import days, draw, save


def check_outgoings():
    save("bills", list(zip(days(7), [-300, -200, -250, -900, -100, -280, -260])))
    assert records(draw("bills")) == [["record -900", "9 Jan"], ["record -300", "6 Jan"]]


def check_monthly_rows():
    rows = [(f"{year}-{month:02}", december if month == 12 else 1000) for year, december in [(2024, 1500), (2025, 1800)] for month in range(1, 13)]
    save("months", rows)
    picture = draw("months")
    assert ["start", "Jan 2024"] in [label.words for label in picture.labels]
    assert records(picture) == [["record 1,800", "Dec 2025"], ["record 1,500", "Dec 2024"]]
    assert len(picture.slates) == 1 and not any(each.get("rx") == "120" for each in picture.page)
    assert {"no times of day", "no daily rows"} <= set(words_in(picture.page))


check_outgoings()
check_monthly_rows()
