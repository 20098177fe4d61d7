#!/usr/bin/env python3
"""Runs the built program on listings that have stand-ins for unknown dates, as 9999-12-31."""
import csv
import datetime
import os
import subprocess

# Twenty years of a daily with no volumes.
days = (datetime.date(1900, 1, 1) + datetime.timedelta(n) for n in range(7304))
expected = set()
with open("listing.csv", "w") as listing:
    listing.write("date,volume,issue,page\n")
    for number, day in enumerate((day for day in days if day.weekday() != 6), 1):
        date = {0: "9999-12-31", 50: ""}.get(number % 100, str(day))
        if date != str(day):
            expected.add(f"no. {number} should be dated {day}")
        listing.write(f"{date},,{number},1\n")

# It takes a fraction of a second, unless each undated issue tries every day up to the year 9999.
command = [os.environ["PROGRAM"], "--csv", "--all", "listing.csv"]
rows = csv.DictReader(subprocess.check_output(command, text=True, timeout=20).splitlines())
found = {row["summary"] for row in rows}
assert found == expected, sorted(found ^ expected)[:10]

# With volumes such a date can be believed, and the undated mustn't try every day before it either.
with open("listing.csv", "w") as listing:
    listing.write("date,volume,issue,page\n9999-12-31,99,1,1\n")
    listing.writelines(f"1900-01-0{number},1,{number},1\n" for number in range(1, 7))
    listing.writelines(f",{volume},999999999,1\n" for volume in range(2, 60))

report = subprocess.check_output([os.environ["PROGRAM"], "listing.csv"], text=True, timeout=20)
assert report.startswith("65 regular issues"), report[:80]
