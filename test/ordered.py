#!/usr/bin/env python3
"""Has the built program, $PROGRAM, order 120 dates and 100,000 different gaps in 200,000 records,
and checks the evidence that it prints against counts that are made here. Then it cuts them by hand
on a pseudo-terminal."""
import os
import pathlib
import random
import subprocess

import gaps
from terminal import END, Terminal

records = gaps.save_records(random.Random(1))
bad_cavity, small_gap = ("cavity", None, 7), ("gap", "below", 9.5)
gaps.save_bookmarks([[bad_cavity], [small_gap]])

# It takes a few seconds. Counting the records again for each cut would take many minutes.
command = [os.environ["PROGRAM"], *gaps.ARGUMENTS, "--print"]
report = " ".join(subprocess.check_output(command, text=True, timeout=60).split())

for expected in [
    "1. date (cut at 2026-10-19): separation",
    "worst: >= 2026-10-19 " + gaps.counts(records, [bad_cavity, ("date", "at_least", "2026-10-19")]),
    "< 9.5 (chosen) " + gaps.counts(records, [small_gap]),
    ">= 9.5 " + gaps.counts(records, [("gap", "at_least", 9.5)]),
]:
    assert expected + " " in report, (expected, report)

pathlib.Path("gaps.csv.bookmarks.json").unlink()
with Terminal(gaps.ARGUMENTS) as terminal:
    terminal.press("", "3. gap (cut at")
    terminal.press(END + "c2.50\r", "gap (cut by hand at 2.5)")
    terminal.quit(after="\rbp")

report = " ".join(pathlib.Path("gaps.csv.evidence-1.txt").read_text().replace("(chosen)", "").split())
for sign, bound in [("<", "below"), (">=", "at_least")]:
    assert f"{sign} 2.5 {gaps.counts(records, [('gap', bound, 2.5)])} " in report, report
