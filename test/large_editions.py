#!/usr/bin/env python3
"""Runs the built program on 150 years of three editions, and on as many editions as it allows."""
from harness import YEARS, days_of, expect_same, findings, is_sunday, new_listing, weekdays_of


def check_three_editions():
    """Each year, morning and evening lose a different issue, and a Sunday is listed under evening."""
    expected = set()
    with new_listing("edition") as listing:
        for year in YEARS:
            weekdays = weekdays_of(year)
            sundays = [day for day in days_of(year) if is_sunday(day)]
            for edition, due, volume, lost in [
                ("morning", weekdays, year - 1649, 50),
                ("evening", weekdays, year - 1649, 90),
                ("sunday", sundays, year - 1849, 30),
            ]:
                for number, day in enumerate(due, 1):
                    listed = edition
                    if number == lost:
                        expected.add((edition, "gap", str(day)))
                        continue
                    if edition == "sunday" and number == 20:
                        expected.add((edition, "doubtful_edition", str(day)))
                        listed = "evening"
                    listing.writelines(
                        f"{day},{volume},{number},{page},{listed}\n" for page in range(1, 9)
                    )

    expect_same({(row["edition"], row["kind"], row["date"]) for row in findings()}, expected)


def check_fifty_editions():
    """They bear the same numbers for ten years, and each loses its own issue in every year."""
    with new_listing("edition") as listing:
        for year in range(1900, 1910):
            for number, day in enumerate(days_of(year), 1):
                listing.writelines(
                    f"{day},{year - 1899},{number},1,e{n}\n" for n in range(50) if number != 100 + n
                )

    found = findings()
    assert len(found) == 500 and len({row["edition"] for row in found}) == 50
    assert all(row["evidence"].count("was scanned on 1 of those days") == 49 for row in found)


check_three_editions()
check_fifty_editions()
