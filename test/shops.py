"""Writes made-up shops' files in the working folder, and has the built program draw or refuse them."""
import datetime
import os
import pathlib
import subprocess

from reading import Picture, run


def date(month, day):
    return datetime.date(2025, month, day)


def days(count, step=1, first=date(1, 6)):
    """The first is a Monday, unless it's given."""
    return [first + datetime.timedelta(days=step * i) for i in range(count)]


def days_between(first, last):
    """Both ends are included."""
    return days((last - first).days + 1, first=first)


def crowd(day):
    """How busy a day is in a shop whose busy day moves from Saturday to Sunday on 7 July."""
    return 3 if day.weekday() == (5 if day < date(7, 7) else 6) else 1


def csv_of(rows, header=("date", "takings"), separator=","):
    return "".join(separator.join(map(str, cells)) + "\n" for cells in ([header] if header else []) + rows)


def save(name, rows, **layout):
    pathlib.Path(f"{name}.csv").write_text(csv_of(rows, **layout))


def draw(name, *options):
    print("checking", name, *options)
    assert run(f"{name}.csv", *options, "-o", f"{name}.svg") == b""
    return Picture(pathlib.Path(f"{name}.svg").read_bytes())


def refusal(exit_code, name, *options):
    """Checks that the file is refused, with nothing printed or saved, and returns the message."""
    print("checking", name, *options)
    command = [os.environ["PROGRAM"], f"{name}.csv", *options, "-o", "refused.svg"]
    refused = subprocess.run(command, capture_output=True, text=True)
    assert (refused.returncode, refused.stdout) == (exit_code, "") and not pathlib.Path("refused.svg").exists()
    return refused.stderr
