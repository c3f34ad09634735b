# Where the Rejects Cluster
A full-screen browser for parts inspection records. It ranks factors such as cavity, shift and lot by
how sharply they divide passes from rejects, and ranks the rest again inside each slice that you
open. It warns when a comparison reverses inside its subgroups, and prints bookmarked slices as
evidence for a supplier.

    stet build -o tmp/rejects
    python3 examples/handles.py > tmp/handles.csv
    tmp/rejects tmp/handles.csv

In those made-up records, press Enter four times to reach the worst cavity's worst lot, `b` to
bookmark it and `p` to print it. Or go down to `press`, and ask why it has a warning with `w`:

    ! new looks worse than old, but is better within every finish they share.
                          Rejects    Rate    95% range   No result
    Overall: new         225/3005    7.5%     6.5-8.5% !        12
    Overall: old         192/2971    6.5%     5.6-7.5% !        12
    Within chrome: new   211/2422    8.7%    7.6-10.0%          11
    Within chrome: old     49/278   17.6%   13.5-22.6%           2
    Within satin: new      14/583    2.4%     1.4-4.0%           1
    Within satin: old    143/2693    5.3%     4.5-6.3%          10

| Key | What it does |
|-|-|
| Up, Down, Page Up, Page Down, Home, End | Move |
| Enter or Right | Open a factor, or go into a value's slice |
| Esc, Left or Backspace | Go back |
| `w` | Show the counts behind the selected row's warnings |
| `b` | Bookmark the selected value, or the current slice if no factor is open. Again removes it |
| `l` | List the bookmarks. There, Enter opens one and `d` deletes it |
| `p` | Print the bookmarked slices to a new file, such as handles.csv.evidence-1.txt |
| `q` | Quit |

Bookmarks are saved at once, in a file such as handles.csv.bookmarks.json. That and the evidence go in
the folder that you run the program from. Once you have a bookmark, this sends the evidence to
standard output, where you can pipe it to a printer:

    tmp/rejects tmp/handles.csv --print

Files of the same name share their bookmarks, so that they follow a new export. The evidence leaves out
any bookmark that can't be counted, because the records lack its slice or an option hides it. It
numbers the others from 1, and its last line and the notice after `p` say how many were left out. `l`
still lists them all, with the reason. If none can be counted, the program says so and prints nothing,
and `--print` exits with 1.

## Your records
The file is CSV in UTF-8, with a header and a row for each part. The column `result` says pass,
passed, ok, good, accept or accepted, or else fail, failed, reject, rejected, nok, ng, bad or scrap.
Every other column is a factor, and a blank cell is a missing value.

| Option | What it's for |
|-|-|
| `--min-size N` | Groups with fewer results don't count in the ranking. The default is 30 |
| `--result COLUMN` | Another name for the result's column |
| `--pass WORD`, `--reject WORD` | More words for a result. Use `--pass ""` if a blank means a pass |
| `--missing WORD` | A word for a missing value or result, such as n/a |
| `--ignore COLUMN` | Leaves out a column, such as a defect code that only rejects have |

## Reading the figures
- **Rejects** are out of the records that have a result. Those without one are under **No result**.
- **The range** is a 95% Wilson interval. On a wide enough screen it's drawn too, with a dotted line
  at the slice's own rate.
- **Separation** runs from 0 to 100, where 100 would tell every reject from every pass. It's the
  information that a factor's large groups give about the result (the G statistic), less what chance
  would reach one time in twenty. A factor that doesn't get past that "could be chance", and one
  without two large groups is "not ranked".
- **A `!`** marks a value whose comparison with another value, or with all the rest, reverses within
  every value of another factor. In a warning's table, it also marks a subgroup whose own comparison
  reverses again. Open that subgroup's slice to see why. In the list of bookmarks and on paper, it
  also marks a slice whose comparison with another bookmark reverses.
- **A count,** such as "! 4 reversals within finish (on few records).", is only on paper. It replaces
  the warnings on few records of a value that wasn't chosen, if there are two or more. On the screen,
  `w` shows them all.

Ten thousand records with eight ordinary factors open in under a second. Finding reversals compares
every pair of values, so a column with thousands of repeated values is slow: with 5,000 lots in
100,000 records it takes 15 to 20 seconds. `--ignore` leaves such a column out.

## What's proved
The proofs are about the answers that the program gives. They don't rule out a crash.

**Reading the file**
- If the file is accepted, each row below the header that isn't blank becomes one record, with its own
  cells and result. A blank result is neither a pass nor a reject, unless you say so.
- Guessing the separator, the lists of usual words, and which files are accepted are only tested.

**A slice and its ranking**
- The slice counts exactly the records that have every chosen value.
- Every factor that hasn't been chosen is ranked once, the sharpest first, and ties keep the file's
  order. Its place is worked out from groups of the minimum size or more, and nothing else. The
  chi-squared formula is only used if each of those expects ten rejects and ten passes. The arithmetic
  is only tested, and so is the scale from 0 to 100, which goes by the whole slice.
- Each value in the slice, the missing one included, has one group, which counts exactly the rejects,
  the passes and the records with no result that have that value.
- Values are listed worst first, with the small ones last. "Worst" and "best" are never small groups,
  and no large group is worse or better than they are.

**Getting around**
- Going in adds just the selected value to the slice, which then has the counts that its row had.
  Going back takes off just the last value, and selects its row.
- A bookmark opens the slice that it names and no other, and does so whenever a record has all its
  values, unless an option hides one. Which key does what is only tested.

**Warnings**
- If a value's reject rate compares one way with another value's, or with all the rest, and the
  opposite way within every value of another factor where both have results, the reversal is found.
  That's so however small the groups are. The records with no value for that factor can't hide it,
  as long as it reverses within two or more real values.
- The same goes for any two bookmarks, within each factor that neither of them fixes. The list draws
  the first of a bookmark's warnings, which is on few records only if they all are, and the evidence
  has them all. That their rows get a `!`, and that two bookmarks are never warned about wrongly, is
  only tested.
- Every reversal that's found for a value is true of the records, and its sentence has the right two
  sides, other factor and direction. Finding those that a stray subgroup or a tie would hide (see
  NOTES.md) is only tested.
- A value's row has its own counts, and has a `!` just if it has a reversal. Its line has those counts
  with the rate, the range and the mark. A factor has a warning just if one of its values does.
- Each item that's drawn in the list of factors, of values or of bookmarks is drawn with its warning,
  as are the last three steps. Where a value has several it draws one, which is on few records only if
  they all are, and `w` on that value is given them all. These proofs stop at the text that's handed
  to the terminal library.
- For each bookmarked slice that can be counted, the evidence has the sentence for every reversal of
  the factor at every step, and the warning of each remaining factor. The one exception is for the
  reversals on few records of a value that wasn't chosen. If it has two or more, the evidence has their
  count, with the right number. Which factors a count names, that it replaces their sentences, wrapping
  those words, and where on the page they are, is only tested.

**Files**
- Adding or removing a bookmark keeps all the others that the file held at that moment, and one is
  only removed on `b` or `d`. The proof stops at the list that's encoded, which reads back the same.
- The bookmarks' file is the only one that's ever replaced, and no file is removed.
- Printing never changes the bookmarks' file. There's evidence to print just if some bookmark can be
  counted. That the others change nothing in it but its last line, so that it never names their
  values, is only tested.

## What's only tested
Besides the parts that are named above:
- The arithmetic of rates and ranges, and that each option has its effect.
- That the screens and the evidence put the right name, figures and warning together, and which
  factors a factor's warning names. They're compared with a model on made-up records.
- The counts and marks in a warning's table, and that `w` on a factor lists each comparison once.
- Saving bookmarks and evidence from several windows at once and on a full disk, and a power cut while
  bookmarks are saved.

## What's checked as it runs
A separation that isn't a number, a count that overflows or a row that doesn't exist would cause a
panic, and not a wrong figure.
