"""What the scripts share: making days, writing a listing and running the built program on it."""
import contextlib
import csv
import datetime
import os
import subprocess

# The longest listing that README.md promises to be quick on.
YEARS = range(1850, 2000)


def is_sunday(day):
    return day.weekday() == 6


def days_of(year):
    days = (datetime.date(year, 1, 1) + datetime.timedelta(n) for n in range(366))
    return [day for day in days if day.year == year]


def weekdays_of(year):
    """Mondays to Saturdays."""
    return [day for day in days_of(year) if not is_sunday(day)]


@contextlib.contextmanager
def new_listing(*more_columns):
    """Opens the listing that `report` and `findings` read, with its header written."""
    with open("listing.csv", "w") as listing:
        listing.write(",".join(["date", "volume", "issue", "page", *more_columns]) + "\n")
        yield listing


def report(*options, timeout=None):
    command = [os.environ["PROGRAM"], *options, "listing.csv"]
    return subprocess.check_output(command, text=True, timeout=timeout)


def findings(*options, timeout=None):
    """The rows that --csv prints, each by its column names."""
    return list(csv.DictReader(report("--csv", *options, timeout=timeout).splitlines()))


def expect_same(found, expected):
    """Compares two lists or two sets, and shows a few of the items that only one has."""
    assert found == expected, sorted({*found} ^ {*expected})[:10]
