#!/usr/bin/env python3
"""Has the built program, $PROGRAM, order 120 dates and 100,000 different gaps in 200,000 records,
and checks the evidence that it prints against counts that are made here."""
import datetime
import json
import os
import pathlib
import random
import subprocess

draw = random.Random(1)
records = []
for number in range(200_000):
    date = str(datetime.date(2026, 8, 1) + datetime.timedelta(draw.randrange(120)))
    cavity = draw.randint(1, 8)
    risk = 0.09 if cavity == 7 and date >= "2026-10-19" else 0.013
    records.append((date, number // 2 / 1000, cavity, "fail" if draw.random() < risk else "pass"))
draw.shuffle(records)
lines = [",".join(map(str, record)) + "\n" for record in records]
pathlib.Path("gaps.csv").write_text("date,gap,cavity,result\n" + "".join(lines))

conditions = [{"column": "cavity", "value": "7"}, {"column": "gap", "value": "9.5", "bound": "below"}]
bookmarks = {"bookmarks": [{"conditions": [condition]} for condition in conditions]}
pathlib.Path("gaps.csv.bookmarks.json").write_text(json.dumps(bookmarks))

# It takes a few seconds. Counting the records again for each cut would take many minutes.
command = [os.environ["PROGRAM"], "gaps.csv", "--ordered", "date", "--ordered", "gap", "--print"]
report = " ".join(subprocess.check_output(command, text=True, timeout=60).split())


def counts(is_inside):
    results = [result for date, gap, cavity, result in records if is_inside(date, gap, cavity)]
    return f"{results.count('fail')}/{len(results)}"


for expected in [
    "1. date (cut at 2026-10-19): separation",
    "worst: >= 2026-10-19 " + counts(lambda date, gap, cavity: cavity == 7 and date >= "2026-10-19"),
    "< 9.5 (chosen) " + counts(lambda date, gap, cavity: gap < 9.5),
    ">= 9.5 " + counts(lambda date, gap, cavity: gap >= 9.5),
]:
    assert expected + " " in report, (expected, report)
