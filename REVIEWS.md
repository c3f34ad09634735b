# Reviews

## 2027-01-08, at 0b4994f
I drove the built program in a terminal, and tried:
- Random cuts, steps and bookmarks in 60 random files, against a separate model. The cuts, counts and
  `!` marks of the browser all agreed with it, and `p` gave what `--print` did.
- Odd numbers and dates at `c`, pasting, fast keys, the mouse and small screens.
- Odd CSV, a repeated header, and files that were cut short, replaced, linked or piped in.
- Two windows, damaged bookmarks, and 200,000 records.

I saw no panic and no lost bookmark. Counts below are rejects/inspected.

### Bugs, worst first
**1. A reversal within my cut has no warning in the list of bookmarks or on paper.**
- Input: these records, with `--ordered n`. Cut n by hand at 3, and bookmark both sides. Open press,
  which says "new looks worse than old, but is better within every n range they share". Bookmark new
  and old, then press `l` and `p`.

  | n | 1 | 2 | 3 | 4 | 5 |
  |-|-|-|-|-|-|
  | press | old | new | new | old | new |
  | result | 40/200 | 4/40 | 5/100 | 20/40 | 75/100 |

- Right: new against old keeps its warning. Rule 4 of NOTES.md promises one "on the screen and on
  paper" for the rows of a cut, "whether the program chose it or I did".
- Seen: the list and the evidence give new 84/240 and old 60/240 with no `!` and no sentence, while the
  browser still warns. The same paper has new better on both sides: 4/40 against 40/200, and 80/200
  against 20/40.
- It's the same if only new and old are bookmarked. There, rule 4 and the ticket's "nothing else about
  my cut is saved" can't both hold, so the owner has to choose.

**2. In a large file, listing and deleting bookmarks takes minutes.**
- Input: records like those of test/ordered.py (200,000, with 120 dates, 100,000 gaps and 8 cavities),
  with `--ordered date --ordered gap`. There are 16 bookmarks: each side of date at 2026-10-15, and
  then each cavity. Press `l`, and then `d` 16 times.
- Right: seconds. README.md offers this size, the file opens in 3 s, and a deletion changes no other
  bookmark's counts.
- Seen: `l` took 21 to 28 s, a single `d` took 27 s, and all 16 took 165 s. With three ordered columns
  and 8 bookmarks, `l` took 73 s and a single `d` took 63 s. At 10,000 records, printing those 8 took
  about a second.

**3. Two windows can give one slice two bookmarks.**
- Input: the ticket's file B (n is 1 to 4), open in two windows with `--ordered n`. In one, cut n at 2.5
  and bookmark the upper side. In the other, do the same with 2.50.
- Right: one bookmark. NOTES.md says "a bookmark of 9.50 is one of 9.5, even if no record has that value".
- Seen: `l` lists both, and the evidence has "Slice 1: n >= 2.5" and "Slice 2: n >= 2.50". `b` on that
  row then says "Removed the bookmark", but the row keeps its `*`.

### For the owner to decide
- **Should two bookmarks be checked within a range?** NOTES.md says only within single values, so the
  warning depends on the order of choosing. With `--ordered n`, let day have old 20/200 at n = 1, new
  2/40 at 2, old 20/40 at 3 and new 80/200 at 4. Let night have new 90/100 and old 40/100 at 5.
  "shift = day and press = new" is warned about against old. The same slices, chosen press first, have
  no warning between them.
- **Should a bookmark remember the options that it was made with?** With 9.5 at 1/10 and 9.50 at 9/10,
  "gap = 9.5" is bookmarked at 10/20 under `--ordered gap`. Without the option it prints as 1/10, with
  no notice.
- **Should a `--missing` number cover its other spellings in an ordered column?** With `--missing=-999`,
  a cell of -999.0 is counted as a measurement, below the cut.
- **Should `l` and `p` read the bookmarks again?** A window only sees another's changes after its own `b`
  or `d`. Until then it prints a bookmark that was deleted there, and leaves out one that was added.
- **Should a line break inside a cell get a notice?** Two ditto marks are valid CSV, so the lines
  `",fail` and `",pass` are read as one passing record, and the reject is gone.

## 2027-01-08, a second review, at cb0c994
I looked where the review above didn't, and didn't try its bugs again. In the built program, I tried:
- The rules for ties, strays and missing values in a warning, alone and together.
- The evidence for 400 random files. Its rates, ranges and warnings between bookmarks agreed with a
  separate model, its warnings' tables added up, and shuffling the records changed only its SHA-256.
- 2,000 files whose factor is unrelated to the results, with blanks, uneven groups or rare rejects. For
  each kind, 4 to 6% got past "could be chance", as they should.
- Result words that clash with `--missing`, commas in files with another separator, and values that
  look like the program's own marks.
- Tables taller than the screen, long names four steps deep, resizing, Ctrl-Z, and files with 42 factors.

I saw no panic, and found one bug. Counts below are rejects/inspected.

### Bug
**4. Records with a missing value hide a reversal, if one small subgroup ties.**
- Input: these records, with the columns press, finish and result, and no options. Open press. Then
  print bookmarks of new and old.

  | press | chrome | satin | matte | blank |
  |-|-|-|-|-|
  | new | 20/100 | 1/40 | 0/1 | 8/35 |
  | old | 12/40 | 10/200 | 0/1 | 6/35 |

- Right: new against old has a warning, since new is better in both chrome and satin. NOTES.md says that
  the missing value "can't hide" a reversal, "nor can a tie or one stray subgroup". The owner settled
  both in the ticket "Make the evidence fit to send".
- Seen: new has 29/176 (16.5%) and old 28/276 (10.1%), with no `!` and no sentence, on the screen or on
  paper. Without the blank records there's a warning, so they hide it. There's also one without the two
  matte parts.
- It's the same with a stray. With matte at 1/1 for new and 0/1 for old, and no blanks, there's a warning.
  Two blank records, a reject for new and a pass for old, remove it.
- The detailed conditions in NOTES.md take these rules one at a time, and don't say what happens when
  they meet. The test "a comparison that holds in several small subgroups doesn't reverse" expects no
  warning for the stray's input, so that case may be meant.

### For the owner to decide
- **Should a tie or a blank hide a reversal that's in just one real value?** NOTES.md asks for two, but
  a tie at no rejects is common. Let chrome have new 20/100 and old 12/40, and satin new 0/40 and old
  0/200. New shows 14.3% against 5.0% with no warning, though it's worse in neither finish. If satin has
  only old, at 10/200, there's a warning, until each press gets one pass with a blank finish.
- **Should a row of blanks be a pass under `--pass ""`?** NOTES.md says that it's never a record. So with
  the columns lot and result, one row `,fail` and three rows `,` give "(missing)" 1/1 and not 1/4, with no
  notice. Only passes are dropped, so the rate is too high.
- **Should two encodings of one letter be one value?** "Müller" with ü as one character, and with u and an
  accent, gives two rows that look the same. Each has part of the counts.
- **Should README.md say that many columns are slow?** With 10,000 records and 40 columns of measurements
  such as 10.023, opening took 29 s, or 6 s if they were all ordered. It only warns of a column with
  thousands of repeated values, and these have hundreds.
