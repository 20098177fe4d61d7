#!/usr/bin/env python3
"""Runs the built program on listings that have stand-ins for unknown dates, as 9999-12-31."""
from harness import expect_same, findings, new_listing, report, weekdays_of

# Twenty years of a daily with no volumes.
days = [day for year in range(1900, 1920) for day in weekdays_of(year)]
expected = set()
with new_listing() as listing:
    for number, day in enumerate(days, 1):
        date = {0: "9999-12-31", 50: ""}.get(number % 100, str(day))
        if date != str(day):
            expected.add(f"no. {number} should be dated {day}")
        listing.write(f"{date},,{number},1\n")

# It takes a fraction of a second, unless each undated issue tries every day up to the year 9999.
expect_same({row["summary"] for row in findings("--all", timeout=20)}, expected)

# With volumes such a date can be believed, and the undated mustn't try every day before it either.
with new_listing() as listing:
    listing.write("9999-12-31,99,1,1\n")
    listing.writelines(f"1900-01-0{number},1,{number},1\n" for number in range(1, 7))
    listing.writelines(f",{volume},999999999,1\n" for volume in range(2, 60))

output = report(timeout=20)
assert output.startswith("65 regular issues"), output[:80]
