#!/usr/bin/env python3
"""Runs the built program on 150 years of a 16-page daily whose page numbers run on."""
import csv
import datetime
import os
import subprocess


def check(starts_again):
    """Each volume lacks its outer leaves if the pages start again. If not, each issue lacks a page."""
    expected, used = [], 0
    with open("listing.csv", "w") as listing:
        listing.write("date,volume,issue,page\n")
        for year in range(1850, 2000):
            days = (datetime.date(year, 1, 1) + datetime.timedelta(n) for n in range(366))
            due = [day for day in days if day.year == year and day.weekday() != 6]
            if starts_again:
                used = 0
            for number, day in enumerate(due, 1):
                pages = range(used + 1, used + 17)
                used += 16
                if starts_again:
                    lost = pages[:2] if number == 1 else pages[-2:] if day == due[-1] else []
                else:
                    lost = [pages[6]]
                if lost:
                    expected.append((str(day), "-".join(map(str, lost))))
                listing.writelines(
                    f"{day},{year - 1849},{number},{page}\n" for page in pages if page not in lost
                )

    output = subprocess.check_output([os.environ["PROGRAM"], "--csv", "listing.csv"], text=True)
    found = [(row["date"], row["summary"].split()[-1]) for row in csv.DictReader(output.splitlines())]
    assert found == expected, sorted({*found} ^ {*expected})[:10]


check(starts_again=True)
check(starts_again=False)
