#!/usr/bin/env python3
"""Runs the first example in README.md as it's shown, and compares the report that follows it."""
import pathlib
import re
import subprocess

readme = (pathlib.Path(__file__).parent.parent / "README.md").read_text(encoding="utf-8")
command, report = re.findall(r"^```\w+\n(.*?)^```$", readme, re.MULTILINE | re.DOTALL)[:2]
output = subprocess.check_output(command.replace("tmp/main", '"$PROGRAM"'), shell=True, text=True)
assert output == report, output
