#!/usr/bin/env python3
"""Runs the built program on 150 years of a 16-page daily, with one of each mishap in every year."""
import collections

from harness import YEARS, expect_same, findings, new_listing, weekdays_of

expected = collections.defaultdict(list)

with new_listing() as listing:
    for year in YEARS:
        due = [day for day in weekdays_of(year) if (day.month, day.day) not in [(1, 1), (12, 25)]]
        for count, day in enumerate(due, 1):
            date, number, pages = str(day), count + (count >= 250), list(range(1, 17))
            if count == 50:
                expected["gap"].append(date)
                continue
            if count == 100:
                pages.remove(7)
                expected["missing_pages"].append(date)
            # The place varies, or this would land on another year's hole with the same number,
            # and be just as well explained by a misprinted volume.
            if count == 110 + year % 37:
                date = str(day.replace(year=year + 20))
                expected["doubtful_date"].append(date)
            if count == 200:
                number = 290
                expected["misprint"].append(date)
            if count == 250:
                expected["slip"].append(date)
            listing.writelines(f"{date},{year - 1849},{number},{page}\n" for page in pages)

found = collections.defaultdict(list)
for row in findings():
    found[row["kind"]].append(row["date"])

for kind in {*found, *expected}:
    expect_same([(kind, date) for date in found[kind]], [(kind, date) for date in expected[kind]])
