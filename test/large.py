#!/usr/bin/env python3
"""Browses 100,000 made-up records in the built program, $PROGRAM, on a pseudo-terminal, and checks
the evidence that it prints against counts that are made here."""
import csv
import hashlib
import pathlib
import re
import subprocess
import sys

from terminal import END, HOME, LEFT, Terminal

generator = pathlib.Path(__file__).resolve().parent.parent / "examples" / "handles.py"
contents = subprocess.check_output([sys.executable, generator, "100000"])
pathlib.Path("handles.csv").write_bytes(contents)
records = list(csv.DictReader(contents.decode().splitlines()))

# With this many records, it takes a higher minimum to keep the trial lot out of the ranking.
with Terminal(["handles.csv", "--min-size", "100"]) as terminal:
    terminal.press("", "A comparison reverses within finish")
    terminal.press(END + "\r" + END, "0/0")  # The serial numbers with no result are last.
    terminal.quit(after=LEFT + HOME + "\r\r\r\rbp")

report = pathlib.Path("handles.csv.evidence-1.txt").read_text()
assert "Slice 1: cavity = 3 and lot = L-2207\n" in report
assert hashlib.sha256(contents).hexdigest() in report


def check_table(title, members, factor):
    lines = report.split(f"\n{title}\n")[1].split("\n\n")[0].splitlines()
    rows = [re.match(r"(\S+).* (\d+)/(\d+) .*% *!? *(\d*)$", line) for line in lines]
    printed = {row[1]: [int(count or 0) for count in row.groups()[1:]] for row in rows if row}

    counted = {}
    for record in members:
        counts = counted.setdefault(record[factor] or "(missing)", [0, 0, 0])
        counts[0] += record["result"] == "fail"
        counts[1] += record["result"] != ""
        counts[2] += record["result"] == ""
    assert printed == counted, (printed, counted)


check_table("All records, by cavity", records, "cavity")
check_table("cavity = 3, by lot", [record for record in records if record["cavity"] == "3"], "lot")
