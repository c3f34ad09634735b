#!/usr/bin/env python3
"""Has the built program, $PROGRAM, order 120 dates and 100,000 different gaps in 200,000 records,
and checks the evidence that it prints against counts that are made here. Then it cuts them by hand
on a pseudo-terminal."""
import datetime
import fcntl
import json
import os
import pathlib
import pty
import random
import select
import struct
import subprocess
import termios

draw = random.Random(1)
records = []
for number in range(200_000):
    date = str(datetime.date(2026, 8, 1) + datetime.timedelta(draw.randrange(120)))
    cavity = draw.randint(1, 8)
    risk = 0.09 if cavity == 7 and date >= "2026-10-19" else 0.013
    records.append((date, number // 2 / 1000, cavity, "fail" if draw.random() < risk else "pass"))
draw.shuffle(records)
lines = [",".join(map(str, record)) + "\n" for record in records]
pathlib.Path("gaps.csv").write_text("date,gap,cavity,result\n" + "".join(lines))

conditions = [{"column": "cavity", "value": "7"}, {"column": "gap", "value": "9.5", "bound": "below"}]
bookmarks = {"bookmarks": [{"conditions": [condition]} for condition in conditions]}
pathlib.Path("gaps.csv.bookmarks.json").write_text(json.dumps(bookmarks))

# It takes a few seconds. Counting the records again for each cut would take many minutes.
command = [os.environ["PROGRAM"], "gaps.csv", "--ordered", "date", "--ordered", "gap"]
report = " ".join(subprocess.check_output(command + ["--print"], text=True, timeout=60).split())


def counts(is_inside):
    results = [result for date, gap, cavity, result in records if is_inside(date, gap, cavity)]
    return f"{results.count('fail')}/{len(results)}"


for expected in [
    "1. date (cut at 2026-10-19): separation",
    "worst: >= 2026-10-19 " + counts(lambda date, gap, cavity: cavity == 7 and date >= "2026-10-19"),
    "< 9.5 (chosen) " + counts(lambda date, gap, cavity: gap < 9.5),
    ">= 9.5 " + counts(lambda date, gap, cavity: gap >= 9.5),
]:
    assert expected + " " in report, (expected, report)

pathlib.Path("gaps.csv.bookmarks.json").unlink()
keyboard, terminal = pty.openpty()
fcntl.ioctl(terminal, termios.TIOCSWINSZ, struct.pack("4H", 30, 100, 0, 0))
program = subprocess.Popen(command, stdin=terminal, stdout=terminal)
os.close(terminal)

END, LEFT_FULL_SCREEN = "\x1b[F", "\x1b[?1049l"
try:
    for keys, expected in [
        ("", "3. gap (cut at"),
        (END + "c2.50\r", "gap (cut by hand at 2.5)"),
        ("\rbpq", LEFT_FULL_SCREEN),
    ]:
        os.write(keyboard, keys.encode())
        output = b""
        while expected.encode() not in output:
            assert select.select([keyboard], [], [], 60)[0], f"it didn't show {expected}: {output}"
            output += os.read(keyboard, 65536)
    assert program.wait(60) == 0
finally:
    program.kill()

report = " ".join(pathlib.Path("gaps.csv.evidence-1.txt").read_text().replace("(chosen)", "").split())
assert f"< 2.5 {counts(lambda date, gap, cavity: gap < 2.5)} " in report, report
assert f">= 2.5 {counts(lambda date, gap, cavity: gap >= 2.5)} " in report, report
