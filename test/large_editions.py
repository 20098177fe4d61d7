#!/usr/bin/env python3
"""Runs the built program on 150 years of three editions, and on as many editions as it allows."""
import csv
import datetime
import os
import subprocess


def days_of(year):
    days = (datetime.date(year, 1, 1) + datetime.timedelta(n) for n in range(366))
    return [day for day in days if day.year == year]


def findings():
    output = subprocess.check_output([os.environ["PROGRAM"], "--csv", "listing.csv"], text=True)
    return list(csv.DictReader(output.splitlines()))


def check_three_editions():
    """Each year, morning and evening lose a different issue, and a Sunday is listed under evening."""
    expected = set()
    with open("listing.csv", "w") as listing:
        listing.write("date,volume,issue,page,edition\n")
        for year in range(1850, 2000):
            weekdays = [day for day in days_of(year) if day.weekday() != 6]
            sundays = [day for day in days_of(year) if day.weekday() == 6]
            for edition, due, volume, lost in [
                ("morning", weekdays, year - 1649, 50),
                ("evening", weekdays, year - 1649, 90),
                ("sunday", sundays, year - 1849, 30),
            ]:
                for number, day in enumerate(due, 1):
                    listed = edition
                    if number == lost:
                        expected.add((edition, "gap", str(day)))
                        continue
                    if edition == "sunday" and number == 20:
                        expected.add((edition, "doubtful_edition", str(day)))
                        listed = "evening"
                    listing.writelines(
                        f"{day},{volume},{number},{page},{listed}\n" for page in range(1, 9)
                    )

    found = {(row["edition"], row["kind"], row["date"]) for row in findings()}
    assert found == expected, sorted(found ^ expected)[:10]


def check_fifty_editions():
    """They bear the same numbers for ten years, and each loses its own issue in every year."""
    with open("listing.csv", "w") as listing:
        listing.write("date,volume,issue,page,edition\n")
        for year in range(1900, 1910):
            for number, day in enumerate(days_of(year), 1):
                listing.writelines(
                    f"{day},{year - 1899},{number},1,e{n}\n" for n in range(50) if number != 100 + n
                )

    found = findings()
    assert len(found) == 500 and len({row["edition"] for row in found}) == 50
    assert all(row["evidence"].count("was scanned on 1 of those days") == 49 for row in found)


check_three_editions()
check_fifty_editions()
