#!/usr/bin/env python3
"""Runs the built program with --sunday on 150 years of a 16-page daily that names no edition."""
import csv
import datetime
import os
import subprocess


def check(shares_count):
    """Each year loses a weekday and a Sunday, and another Sunday's supplement lacks a page."""
    weekdays, sundays = ["main + sunday"] * 2 if shares_count else ["main", "sunday"]
    expected = set()
    with open("listing.csv", "w") as listing:
        listing.write("date,volume,issue,page,kind\n")
        for year in range(1850, 2000):
            days = (datetime.date(year, 1, 1) + datetime.timedelta(n) for n in range(366))
            counts = {False: 0, True: 0}
            for day in (day for day in days if day.year == year):
                is_sunday = day.weekday() == 6
                counts[is_sunday] += 1
                count = counts[is_sunday]
                if count == 10 + year % 30:
                    expected.add((sundays if is_sunday else weekdays, "gap", str(day)))
                    continue
                if is_sunday and count == 45:
                    expected.add((sundays, "missing_pages", str(day)))
                    listing.writelines(f"{day},,Comics,{page},supplement\n" for page in [1, 3])
                volume = year - (1849 if is_sunday and not shares_count else 1649)
                number = sum(counts.values()) if shares_count else count
                listing.writelines(f"{day},{volume},{number},{page},\n" for page in range(1, 17))

    command = [os.environ["PROGRAM"], "--sunday", "--csv", "listing.csv"]
    rows = csv.DictReader(subprocess.check_output(command, text=True).splitlines())
    found = {(row["edition"], row["kind"], row["date"]) for row in rows}
    assert found == expected, sorted(found ^ expected)[:10]


check(shares_count=True)
check(shares_count=False)
