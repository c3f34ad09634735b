# Where the Rejects Cluster
A full-screen browser for parts inspection records. It ranks factors such as cavity, shift and lot by
how sharply they divide passes from rejects, and ranks the rest again inside each slice that you
open. It warns when a comparison reverses inside its subgroups, and prints bookmarked slices as
evidence for a supplier.

    stet build -o tmp/rejects
    python3 examples/handles.py > tmp/handles.csv
    tmp/rejects tmp/handles.csv

In those made-up records, press Enter four times to reach the worst cavity's worst lot, `b` to
bookmark it and `p` to print it. Or go down to `press`, and ask why it has a warning with `w`:

    ! new looks worse than old, but is better within every finish they share.
                          Rejects    Rate    95% range   No result
    Overall: new         225/3005    7.5%     6.5-8.5% !        12
    Overall: old         192/2971    6.5%     5.6-7.5% !        12
    Within chrome: new   211/2422    8.7%    7.6-10.0%          11
    Within chrome: old     49/278   17.6%   13.5-22.6%           2
    Within satin: new      14/583    2.4%     1.4-4.0%           1
    Within satin: old    143/2693    5.3%     4.5-6.3%          10

| Key | What it does |
|-|-|
| Up, Down, Page Up, Page Down, Home, End | Move |
| Enter or Right | Open a factor, or go into a value's slice |
| Esc, Left or Backspace | Go back |
| `w` | Show the counts behind the selected row's warnings |
| `c` | Say where to cut the selected ordered factor |
| `b` | Bookmark the selected value, or the current slice if no factor is open. Again removes it |
| `l` | List the bookmarks. There, Enter opens one and `d` deletes it |
| `p` | Print the bookmarked slices to a new file, such as handles.csv.evidence-1.txt |
| `q` | Quit |

Bookmarks are saved at once, in a file such as handles.csv.bookmarks.json. That and the evidence go in
the folder that you run the program from. Once you have a bookmark, this sends the evidence to
standard output, where you can pipe it to a printer:

    tmp/rejects tmp/handles.csv --print

Files of the same name share their bookmarks, so that they follow a new export. The evidence leaves out
any bookmark that can't be counted, because the records lack its slice, an option hides it or it needs
`--ordered`. It numbers the others from 1, and its last line and the notice after `p` say how many were
left out. `l` still lists them all, with the reason. If none can be counted, the program says so and
prints nothing, and `--print` exits with 1.

Several windows may be open at once. `l` and `p` use the bookmarks that are saved at that moment, or say
why they can't be read. A slice has one bookmark, so of n >= 2.5 and n >= 2.50, the first one stays.

## Your records
The file is CSV in UTF-8, with a header and a row for each part. The column `result` says pass,
passed, ok, good, accept or accepted, or else fail, failed, reject, rejected, nok, ng, bad or scrap.
Every other column is a factor, and a blank cell is a missing value.

| Option | What it's for |
|-|-|
| `--min-size N` | Groups with fewer results don't count in the ranking. The default is 30 |
| `--result COLUMN` | Another name for the result's column |
| `--pass WORD`, `--reject WORD` | More words for a result. Use `--pass ""` if a blank means a pass |
| `--missing WORD` | A word for a missing value or result, such as n/a |
| `--ignore COLUMN` | Leaves out a column, such as a defect code that only rejects have |
| `--ordered COLUMN` | Says that a factor has numbers or dates, to be cut in two. It may be repeated |

## Since when, and above what
Missing values apart, an ordered column has to be all numbers or all dates.
- A number is an optional sign, digits, and optionally a point and more digits, such as -2 or 9.50.
  So .5, 1e3 and 1,5 aren't numbers.
- A date is a real one, such as 2026-10-19, optionally followed by a space or T and 14:05 or 14:05:30.
  A bare date is midnight, and there are no time zones.

Any other cell stops the program with exit code 1, and the message names its line, column and cell. So
does a column that isn't a factor. Equal values, like 9.5 and 9.50, are one value, spelled as the file
first has it. A number or date that equals a `--missing` word is missing, so `--missing -999` covers
-999.0 too. In other columns it doesn't.

In each slice, the factor is cut at one of that slice's values:

    1. date (cut at 2026-10-19): separation 12.7
      worst: >= 2026-10-19     791/8468    9.3%    8.7-10.0%
      best: < 2026-10-19      157/16468    1.0%     0.8-1.2%

Of the cuts that leave the minimum size on both sides, that's the one that gives the most information
about the result, or the lowest on a tie. With no such cut, the factor lists its single values. Inside
a side it's cut afresh, so you can close in on a bad week. Its separation allows for having tried every
cut. Other factors' comparisons are checked within its single values, and also within the rows of its
cut, which a warning calls "date range".

A bookmark keeps its bounds, wherever a new export's best cut lies and however small its sides are. On
paper and on going back, each step shows the bookmark's own cut. Close the factor and open it again to
see the best one. A bookmark with a bound can only be counted with `--ordered` for its column.

Two bookmarks are also checked within the rows of cuts, for each ordered factor that neither fixes,
unless their bounds on it differ. The cuts are every bound on that factor in any bookmark that can be
counted, and the program's cut in the slice of the conditions that the two share. The warning names
the cut, as in "n range (cut at 3)".

## Saying where to cut
With an ordered factor selected or open, `c` asks "Cut date at:". Type a value as that column's cells
may be written. Backspace corrects it, Enter accepts it and Esc gives up. It needn't be in the records,
but it's refused, with the reason, unless this slice has a record on each side of it.

The heading then reads "date (cut by hand at 2026-10-15)", with the file's spelling if it has that
value. You named one cut, so the factor is ranked like a plain one with those rows, and a side below
the minimum size doesn't count. In other factors' warnings, "date range" now means those rows.

Each ordered factor may have a cut of yours, which is for this slice alone. It's still there when you
go deeper and come back. It ends when you go back out of the slice or open a bookmark, and `c` and Enter
with nothing typed restores the program's choice. It isn't saved, so it reaches the list and the paper
only through a bookmarked side. To print a warning within it, bookmark a side and both of the values.

## Reading the figures
- **Rejects** are out of the records that have a result. Those without one are under **No result**.
- **The range** is a 95% Wilson interval. On a wide enough screen it's drawn too, with a dotted line
  at the slice's own rate.
- **Separation** runs from 0 to 100, where 100 would tell every reject from every pass. It's the
  information that a factor's large groups give about the result (the G statistic), less what chance
  would reach one time in twenty. A factor that doesn't get past that "could be chance", and one
  without two large groups is "not ranked".
- **A `!`** marks a value whose comparison with another value, or with all the rest, reverses within
  every value of another factor. In a warning's table, it also marks a subgroup whose own comparison
  reverses again. Open that subgroup's slice to see why. In the list of bookmarks and on paper, it
  also marks a slice whose comparison with another bookmark reverses.
- **A count,** such as "! 4 reversals within finish (on few records).", is only on paper. It replaces
  the warnings on few records of a value that wasn't chosen, if there are two or more. On the screen,
  `w` shows them all.

Ten thousand records with eight ordinary factors open in under a second. Finding reversals compares
every pair of values, so a column with thousands of repeated values is slow: with 5,000 lots in
100,000 records it takes 15 to 20 seconds. `--ignore` leaves such a column out. In 200,000 records,
ordering 120 dates and 100,000 different measurements adds two or three seconds. A cut by hand works
the slice out again, so it takes about as long as opening that slice did. Listing 16 bookmarks of two
steps each takes up to twice as long as opening the file, and more or deeper ones take longer. After
that, listing them again or deleting one is quick. Opening or printing a bookmark ranks each slice on
the way to it, which takes about a second for each at that size.

## Limits
- A warning within the program's cut doesn't outlast a cut by hand while you browse.
- Beside a tie or blanks that don't reverse, a warning takes two real values that do. One alone would
  give too many chance warnings.
- A bookmark doesn't remember options, so other ones may give it other counts.
- A row of blanks is never a record, even with `--pass ""`. A line of only spaces is a row of the wrong
  length.
- A quoted cell may span lines, so two bare ditto marks join their rows.
- Values that only look alike stay apart, such as two encodings of ü.
- Many columns of measurements are slow to open, and a 14-by-40 screen may hide a row's figures.

## What's proved
The proofs are about the answers that the program gives. They don't rule out a crash. They stop at the
text that's handed to the terminal library or made for printing. Which key does what is only tested.

**Reading the file**
- If the file is accepted, each row below the header that isn't blank becomes one record, with its own
  cells and result. A blank result is neither a pass nor a reject, unless you say so. Only in a column
  that you ordered may a value be spelled another way, and there one that equals a `--missing` word is
  missing.
- Guessing the separator, the lists of usual words, and which files are accepted are only tested. So
  are which of two numbers or dates is the lower, when they're equal, and which spelling is kept. The
  proofs here take those comparisons as given.

**A slice and its ranking**
- The slice counts exactly the records within every chosen bound and value. A missing value is within
  no bound.
- Every factor that no chosen value fixes is ranked once, the sharpest first, and ties keep the file's
  order. Its place is worked out from groups of the minimum size or more, the sizes of any cuts that
  were tried, and nothing else. The chi-squared formula is only used if each of those groups expects
  ten rejects and ten passes. The arithmetic is only tested, as are the allowance for trying many cuts
  and the scale from 0 to 100, which goes by the whole slice.
- Each value in the slice, the missing one included, has one group, which counts exactly the rejects,
  the passes and the records with no result that have that value. So it is with a cut's rows: each
  record is in just one, and a missing value is on neither side.
- A cut that the program chooses is in an ordered factor, is at one of the slice's values, and leaves
  the minimum size on both sides. That it finds a cut whenever there is one, and takes the best, is
  only tested.
- Values are listed worst first, with the small ones last. "Worst" and "best" are never small groups,
  and no large group is worse or better than they are.

**A cut by hand**
- A value is accepted just if it has the column's form and the slice has a record on each side of it.
  The factor is then cut at exactly that value, with no allowance for other cuts. It stays selected,
  and stays open if it was. With nothing typed, your cut is dropped.
- It changes no other slice, and no cut of yours in another factor. A deeper slice starts with none,
  going back finds the slice above as you left it, and a bookmark is opened and printed with none.
- A value that's refused or given up changes no slice, cut or bookmark.
- Only tested: that Enter always tries a cut, with just the text that you typed. So are which text has a
  column's form, which spelling is shown, the wording of the heading and the notices, and that other
  keys and the mouse do nothing else while it asks.

**Getting around**
- Going in adds just the selected value or bound to the slice, which then has the counts that its row
  had. Going back takes off just the last one, and selects its row.
- A bookmark opens the slice that it names and no other. Each step has the bookmark's own cut.
- Looking up a bookmark finds its slice whenever a record is in it, unless an option hides its column or
  value, or a bound's column isn't ordered by that kind of value. That the list and the evidence look up
  every bookmark, and agree on which can be counted, is only tested. So is finding one whose number or
  date the file spells another way.

**Warnings**
- If a value's reject rate compares one way with another value's, or with all the rest, and the
  opposite way within every value of another factor where both have results, the reversal is found.
  That's so however small the groups are. The records with no value for that factor can't hide it,
  as long as it reverses within two or more real values.
- Blanks, ties and one small stray subgroup, even together, never hide a reversal in two large real ones.
- A cut's rows are compared with each other in the same way, yours and a bookmark's own included.
- If the other factor is ordered, a reversal is found within its single values and within the rows of
  its cut. While you browse, that's your cut if you made one. The list of bookmarks and the evidence
  use the program's cut for each step's warnings.
- A reversal between any two bookmarks is found within the single values of each factor that neither of
  them fixes. If it's ordered and their bounds on it are the same, it's also found within each bookmarked
  bound, and the program's cut in the slice that they share. The list draws the first of a bookmark's
  warnings, which is on few records only if they all are, and the evidence has them all. Only tested:
  which conditions two bookmarks share and when their bounds are the same, whatever the steps' order,
  that each cut is named and tried once, that their rows get a `!`, and that none is warned about wrongly.
- Every reversal that's found for a value is true of the records, and its sentence has the right two
  sides, other factor and direction. Finding one beside a tie or a stray, where the missing value is one
  of just two large subgroups that reverse, is only tested.
- A value's row has its own counts, and has a `!` just if it has a reversal. Its line has those counts
  with the rate, the range and the mark. A factor has a warning just if one of its values does.
- Each item that's drawn in the list of factors, of values or of bookmarks is drawn with its warning,
  as are the last three steps. Where a value has several it draws one, which is on few records only if
  they all are, and `w` on that value is given them all.
- For each slice that it prints, the evidence has the sentence for every reversal that was found in each
  step's factor, and the warning of each remaining factor. But if a value that you didn't choose has two
  or more reversals on few records, it has a count of those, with the right number. Only tested: which
  factors a count names, that it replaces their sentences, and how the words are laid out on the page.

**Files**
- Adding or removing a bookmark keeps all those of other slices that the file held at that moment, and
  one is only removed on `b` or `d`. The proof stops at the list that's encoded, which reads back the same.
- Adding never gives a slice a second bookmark, and removing takes all its spellings. Picking one bookmark
  for each saved slice loses no slice and repeats none. That it's the first spelling, and that `l` and `p`
  read the file again and use just those, is only tested.
- The bookmarks' file is the only one that's ever replaced, and no file is removed.
- Printing never changes the bookmarks' file. There's evidence to print just if some bookmark can be
  counted. That the others change nothing in it but its last line, so that it never names their
  values, is only tested.

## What's only tested
Besides the parts that are named above:
- The arithmetic of rates and ranges, and that each option has its effect.
- That the screens and the evidence put the right name, figures and warning together, and which
  factors a factor's warning names. They're compared with a model on made-up records.
- The counts and marks in a warning's table, and that `w` on a factor lists each comparison once.
- Saving bookmarks and evidence from several windows at once and on a full disk, and a power cut while
  bookmarks are saved.

## What's checked as it runs
A separation that isn't a number, a count that overflows or a row that doesn't exist would cause a
panic, and not a wrong figure.
