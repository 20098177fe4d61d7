#!/usr/bin/env python3
"""Runs the built program with --sunday on 150 years of a 16-page daily that names no edition."""
from harness import YEARS, days_of, expect_same, findings, is_sunday, new_listing


def check(shares_count):
    """Each year loses a weekday and a Sunday, and another Sunday's supplement lacks a page."""
    weekdays, sundays = ["main + sunday"] * 2 if shares_count else ["main", "sunday"]
    expected = set()
    with new_listing("kind") as listing:
        for year in YEARS:
            counts = {False: 0, True: 0}
            for day in days_of(year):
                on_sunday = is_sunday(day)
                counts[on_sunday] += 1
                count = counts[on_sunday]
                if count == 10 + year % 30:
                    expected.add((sundays if on_sunday else weekdays, "gap", str(day)))
                    continue
                if on_sunday and count == 45:
                    expected.add((sundays, "missing_pages", str(day)))
                    listing.writelines(f"{day},,Comics,{page},supplement\n" for page in [1, 3])
                volume = year - (1849 if on_sunday and not shares_count else 1649)
                number = sum(counts.values()) if shares_count else count
                listing.writelines(f"{day},{volume},{number},{page},\n" for page in range(1, 17))

    found = {(row["edition"], row["kind"], row["date"]) for row in findings("--sunday")}
    expect_same(found, expected)


check(shares_count=True)
check(shares_count=False)
