#!/usr/bin/env python3
"""Checks which columns of a file are drawn, and how their amounts are read."""
from reading import Picture, bunting, records, run, words_in
from shops import crowd, csv_of, date, days, draw, refusal, save


def check_columns_that_are_asked_for():
    rows = [
        (ordered, baked, 75, 80 if baked.weekday() == 5 and baked < date(3, 3) else 40)
        for ordered, baked in zip(days(112, first=date(1, 4)), days(112))
    ]
    text = csv_of(rows, header=("ordered", "baked", "buns", "pies"))
    picture = Picture(run("--date-column", "baked", "--amount-column", "pies", "--title", "Our pies", text=text))
    assert words_in(picture.page)[:2] == ["Our pies", "112 rows of pies, 6 Jan 2025 to 27 Apr 2025. One turn of the beater is a week."]
    assert bunting(picture) == [["3MAR", "evens out"]]


def check_invoice_numbers_are_no_dates():
    open_days = [day for day in days(357) if day.weekday() > 2]
    rows = [(f"2025-{n:03}", day, 500 * crowd(day)) for n, day in enumerate(open_days, 1)]
    save("invoices", rows, header=("invoice", "issued", "total"))
    picture = draw("invoices")
    assert "204 rows of total, 9 Jan 2025 to 28 Dec 2025. One turn of the beater is a week." in words_in(picture.page)
    assert len(picture.floor.crosses) == 50 and bunting(picture) == [["10JUL", "veers to Sunday"]]


def check_receipt_numbers_are_no_amounts():
    rows = [(day, n, 500 * crowd(day)) for n, day in enumerate(days(357), 1001)]
    save("receipts", rows, header=("Date", "Receipt", "Total"))
    picture = draw("receipts")
    assert "357 rows of Total, 6 Jan 2025 to 28 Dec 2025. One turn of the beater is a week." in words_in(picture.page)
    assert ["record 1,500", "11 Jan"] in records(picture) and bunting(picture) == [["7JUL", "veers to Sunday"]]


def check_unreadable_takings_are_refused():
    save("kronor", [(n, day, "500 kr") for n, day in enumerate(days(14), 1)], header=("id", "date", "takings"))
    assert "500 kr" in refusal(1, "kronor")


def check_doubtful_decimal_mark():
    save("euros", list(zip(days(5), ["950", "870", "1.200", "990", "1.450"])), separator=";")
    message = refusal(1, "euros")
    assert "line 4" in message and "--decimal" in message
    assert records(draw("euros", "--decimal", "comma")) == [["record 1,450", "10 Jan"], ["record 1,200", "8 Jan"]]


def check_settled_decimal_mark():
    save("dollars", list(zip(days(3), ["$950.50", "$870", "$1,200"])), separator=";")
    assert records(draw("dollars")) == [["record 1,200", "8 Jan"]]


check_columns_that_are_asked_for()
check_invoice_numbers_are_no_dates()
check_receipt_numbers_are_no_amounts()
check_unreadable_takings_are_refused()
check_doubtful_decimal_mark()
check_settled_decimal_mark()
