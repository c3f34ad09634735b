#!/usr/bin/env python3
"""Lists and deletes 16 bookmarks of 200,000 records in the built program, $PROGRAM. Neither may take
more than twice as long as opening the file, and the list's counts have to match those made here."""
import datetime
import fcntl
import json
import os
import pathlib
import pty
import random
import select
import struct
import subprocess
import termios
import time

draw = random.Random(1)
records = []
for number in range(200_000):
    date = str(datetime.date(2026, 8, 1) + datetime.timedelta(draw.randrange(120)))
    cavity = draw.randint(1, 8)
    risk = 0.09 if cavity == 7 and date >= "2026-10-19" else 0.013
    result = "fail" if draw.random() < risk else "pass"
    records.append({"date": date, "gap": number // 2 / 1000, "cavity": cavity, "result": result})
draw.shuffle(records)
lines = [",".join(map(str, record.values())) + "\n" for record in records]
pathlib.Path("gaps.csv").write_text("date,gap,cavity,result\n" + "".join(lines))

LEFT_FULL_SCREEN = b"\x1b[?1049l"


def save(bookmarks):
    saved = [
        {"conditions": [{"column": column, "value": str(value), "bound": bound} for column, bound, value in steps]}
        for steps in bookmarks
    ]
    pathlib.Path("gaps.csv.bookmarks.json").write_text(json.dumps({"bookmarks": saved}))


def counts(steps):
    inside = records
    for column, bound, value in steps:
        if bound is None:
            inside = [record for record in inside if record[column] == value]
        else:
            inside = [record for record in inside if (record[column] < value) == (bound == "below")]
    return f"{sum(record['result'] == 'fail' for record in inside)}/{len(inside)}"


def run(bookmarks):
    """Returns the output, and the seconds that it took to open, to list and to delete."""
    save(bookmarks)
    keyboard, terminal = pty.openpty()
    fcntl.ioctl(terminal, termios.TIOCSWINSZ, struct.pack("4H", 100, 200, 0, 0))
    command = [os.environ["PROGRAM"], "gaps.csv", "--ordered", "date", "--ordered", "gap"]
    program = subprocess.Popen(command, stdin=terminal, stdout=terminal)
    os.close(terminal)
    output, seconds = b"", []
    try:
        for keys, expected in [(b"", b"quit"), (b"l", b"Bookmarks"), (b"d", b"Removed"), (b"q", LEFT_FULL_SCREEN)]:
            start = time.monotonic()
            os.write(keyboard, keys)
            while expected not in output:
                assert select.select([keyboard], [], [], 60)[0], f"it didn't show {expected}: {output}"
                output += os.read(keyboard, 65536)
            seconds.append(time.monotonic() - start)
        assert program.wait(60) == 0
    finally:
        program.kill()
        os.close(keyboard)
    return output.decode(), seconds[:3]


def check(bookmarks):
    # On a shared machine the same work can take twice as long, so a slow run is tried again.
    for _ in range(3):
        output, (opening, listing, deleting) = run(bookmarks)
        for steps in bookmarks:
            assert counts(steps) in output, (steps, output)
        print(f"opening took {opening:.1f} s, l {listing:.1f} s and d {deleting:.1f} s")
        if max(listing, deleting) <= 2 * opening:
            return
    raise AssertionError("the list is too slow")


sides = [("date", bound, "2026-10-15") for bound in ["below", "at_least"]]
cavities = [("cavity", None, cavity) for cavity in range(1, 9)]
check([[side, cavity] for side in sides for cavity in cavities])

# These share fewer of their steps, since each has them in its own order.
check([draw.sample([side, cavity], 2) for side in sides for cavity in cavities])
