# Reviews

## 2027-01-08, at 0b4994f
I drove the built program in a terminal, and tried:
- Random cuts, steps and bookmarks in 60 random files, against a separate model. The cuts, counts and
  `!` marks of the browser all agreed with it, and `p` gave what `--print` did.
- Odd numbers and dates at `c`, pasting, fast keys, the mouse and small screens.
- Odd CSV, a repeated header, and files that were cut short, replaced, linked or piped in.
- Two windows, damaged bookmarks, and 200,000 records.

I saw no panic and no lost bookmark. Counts below are rejects/inspected.

### Bugs, worst first
**1. A reversal within my cut has no warning in the list of bookmarks or on paper.**
- Input: these records, with `--ordered n`. Cut n by hand at 3, and bookmark both sides. Open press,
  which says "new looks worse than old, but is better within every n range they share". Bookmark new
  and old, then press `l` and `p`.

  | n | 1 | 2 | 3 | 4 | 5 |
  |-|-|-|-|-|-|
  | press | old | new | new | old | new |
  | result | 40/200 | 4/40 | 5/100 | 20/40 | 75/100 |

- Right: new against old keeps its warning. Rule 4 of NOTES.md promises one "on the screen and on
  paper" for the rows of a cut, "whether the program chose it or I did".
- Seen: the list and the evidence give new 84/240 and old 60/240 with no `!` and no sentence, while the
  browser still warns. The same paper has new better on both sides: 4/40 against 40/200, and 80/200
  against 20/40.
- It's the same if only new and old are bookmarked. There, rule 4 and the ticket's "nothing else about
  my cut is saved" can't both hold, so the owner has to choose.

**2. In a large file, listing and deleting bookmarks takes minutes.**
- Input: records like those of test/ordered.py (200,000, with 120 dates, 100,000 gaps and 8 cavities),
  with `--ordered date --ordered gap`. There are 16 bookmarks: each side of date at 2026-10-15, and
  then each cavity. Press `l`, and then `d` 16 times.
- Right: seconds. README.md offers this size, the file opens in 3 s, and a deletion changes no other
  bookmark's counts.
- Seen: `l` took 21 to 28 s, a single `d` took 27 s, and all 16 took 165 s. With three ordered columns
  and 8 bookmarks, `l` took 73 s and a single `d` took 63 s. At 10,000 records, printing those 8 took
  about a second.

**3. Two windows can give one slice two bookmarks.**
- Input: the ticket's file B (n is 1 to 4), open in two windows with `--ordered n`. In one, cut n at 2.5
  and bookmark the upper side. In the other, do the same with 2.50.
- Right: one bookmark. NOTES.md says "a bookmark of 9.50 is one of 9.5, even if no record has that value".
- Seen: `l` lists both, and the evidence has "Slice 1: n >= 2.5" and "Slice 2: n >= 2.50". `b` on that
  row then says "Removed the bookmark", but the row keeps its `*`.

### For the owner to decide
- **Should two bookmarks be checked within a range?** NOTES.md says only within single values, so the
  warning depends on the order of choosing. With `--ordered n`, let day have old 20/200 at n = 1, new
  2/40 at 2, old 20/40 at 3 and new 80/200 at 4. Let night have new 90/100 and old 40/100 at 5.
  "shift = day and press = new" is warned about against old. The same slices, chosen press first, have
  no warning between them.
- **Should a bookmark remember the options that it was made with?** With 9.5 at 1/10 and 9.50 at 9/10,
  "gap = 9.5" is bookmarked at 10/20 under `--ordered gap`. Without the option it prints as 1/10, with
  no notice.
- **Should a `--missing` number cover its other spellings in an ordered column?** With `--missing=-999`,
  a cell of -999.0 is counted as a measurement, below the cut.
- **Should `l` and `p` read the bookmarks again?** A window only sees another's changes after its own `b`
  or `d`. Until then it prints a bookmark that was deleted there, and leaves out one that was added.
- **Should a line break inside a cell get a notice?** Two ditto marks are valid CSV, so the lines
  `",fail` and `",pass` are read as one passing record, and the reject is gone.
