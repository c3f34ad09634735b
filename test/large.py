#!/usr/bin/env python3
"""Browses 100,000 made-up records in the built program, $PROGRAM, on a pseudo-terminal, and checks
the evidence that it prints against counts that are made here."""
import csv
import fcntl
import hashlib
import os
import pathlib
import pty
import re
import select
import struct
import subprocess
import sys
import termios

generator = pathlib.Path(__file__).resolve().parent.parent / "examples" / "handles.py"
contents = subprocess.check_output([sys.executable, generator, "100000"])
pathlib.Path("handles.csv").write_bytes(contents)
records = list(csv.DictReader(contents.decode().splitlines()))

keyboard, terminal = pty.openpty()
fcntl.ioctl(terminal, termios.TIOCSWINSZ, struct.pack("4H", 30, 100, 0, 0))

# With this many records, it takes a higher minimum to keep the trial lot out of the ranking.
command = [os.environ["PROGRAM"], "handles.csv", "--min-size", "100"]
program = subprocess.Popen(command, stdin=terminal, stdout=terminal)
os.close(terminal)


def press(keys, expected):
    os.write(keyboard, keys.encode())
    output = b""
    while expected.encode() not in output:
        assert select.select([keyboard], [], [], 60)[0], f"it didn't show {expected}: {output}"
        output += os.read(keyboard, 65536)


END, HOME, LEFT = "\x1b[F", "\x1b[H", "\x1b[D"
try:
    press("", "A comparison reverses within finish")
    press(END + "\r" + END, "0/0")  # The serial numbers with no result are last.
    press(LEFT + HOME + "\r\r\r\rbpq", "\x1b[?1049l")  # This leaves the full screen.
    assert program.wait(60) == 0
finally:
    program.kill()

report = pathlib.Path("handles.csv.evidence-1.txt").read_text()
assert "Slice 1: cavity = 3 and lot = L-2207\n" in report
assert hashlib.sha256(contents).hexdigest() in report


def check_table(title, members, factor):
    lines = report.split(f"\n{title}\n")[1].split("\n\n")[0].splitlines()
    rows = [re.match(r"(\S+).* (\d+)/(\d+) .*% *!? *(\d*)$", line) for line in lines]
    printed = {row[1]: [int(count or 0) for count in row.groups()[1:]] for row in rows if row}

    counted = {}
    for record in members:
        counts = counted.setdefault(record[factor] or "(missing)", [0, 0, 0])
        counts[0] += record["result"] == "fail"
        counts[1] += record["result"] != ""
        counts[2] += record["result"] == ""
    assert printed == counted, (printed, counted)


check_table("All records, by cavity", records, "cavity")
check_table("cavity = 3, by lot", [record for record in records if record["cavity"] == "3"], "lot")
