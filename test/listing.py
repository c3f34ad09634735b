#!/usr/bin/env python3
"""Lists and deletes 16 bookmarks of 200,000 records in the built program, $PROGRAM. Neither may take
more than twice as long as opening the file, and the list's counts have to match those made here."""
import random

import gaps
from terminal import Terminal

draw = random.Random(1)
records = gaps.save_records(draw)


def run(bookmarks):
    """Returns the output, and the seconds that it took to open, to list and to delete."""
    gaps.save_bookmarks(bookmarks)
    with Terminal(gaps.ARGUMENTS, rows=100, columns=200) as terminal:
        seconds = terminal.press("", "quit"), terminal.press("l", "Bookmarks"), terminal.press("d", "Removed")
        terminal.quit()
    return terminal.output.decode(), seconds


def check(bookmarks):
    # On a shared machine the same work can take twice as long, so a slow run is tried again.
    for _ in range(3):
        output, (opening, listing, deleting) = run(bookmarks)
        for steps in bookmarks:
            assert gaps.counts(records, steps) in output, (steps, output)
        print(f"opening took {opening:.1f} s, l {listing:.1f} s and d {deleting:.1f} s")
        if max(listing, deleting) <= 2 * opening:
            return
    raise AssertionError("the list is too slow")


sides = [("date", bound, "2026-10-15") for bound in ["below", "at_least"]]
cavities = [("cavity", None, cavity) for cavity in range(1, 9)]
check([[side, cavity] for side in sides for cavity in cavities])

# These share fewer of their steps, since each has them in its own order.
check([draw.sample([side, cavity], 2) for side in sides for cavity in cavities])
