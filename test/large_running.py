#!/usr/bin/env python3
"""Runs the built program on 150 years of a 16-page daily whose page numbers run on."""
from harness import YEARS, expect_same, findings, new_listing, weekdays_of


def check(starts_again):
    """Each volume lacks its outer leaves if the pages start again. If not, each issue lacks a page."""
    expected, used = [], 0
    with new_listing() as listing:
        for year in YEARS:
            due = weekdays_of(year)
            if starts_again:
                used = 0
            for number, day in enumerate(due, 1):
                pages = range(used + 1, used + 17)
                used += 16
                if starts_again:
                    lost = pages[:2] if number == 1 else pages[-2:] if day == due[-1] else []
                else:
                    lost = [pages[6]]
                if lost:
                    expected.append((str(day), "-".join(map(str, lost))))
                listing.writelines(
                    f"{day},{year - 1849},{number},{page}\n" for page in pages if page not in lost
                )

    expect_same([(row["date"], row["summary"].split()[-1]) for row in findings()], expected)


check(starts_again=True)
check(starts_again=False)
