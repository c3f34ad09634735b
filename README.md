# Where the Rejects Cluster
This terminal program helps a quality engineer find out where rejected parts come from. It reads a
file of inspection records, and ranks factors such as cavity, shift and lot by how sharply they divide
passes from rejects. You choose a value, and it ranks the other factors again within that slice of the
records. It warns when a comparison reverses inside its subgroups, and it prints the slices that you
bookmark as evidence for a supplier.

## From a file to printed evidence
Run these commands in this folder. They build the program, make up 6,000 records of door handles, and
open them.

    stet build -o tmp/rejects
    python3 examples/handles.py > tmp/handles.csv
    tmp/rejects tmp/handles.csv

1. Press Enter to open cavity, the sharpest factor, and Enter again to go into the worst one, cavity 3.
2. Press Enter twice more to go into that cavity's worst lot.
3. Press `b` to bookmark the slice, `p` to print it and `q` to quit.

The evidence is now in handles.csv.evidence-1.txt. After an introduction, it begins like this:

    Slice 1: cavity = 3 and lot = L-2207
    ====================================
                        Rejects    Rate    95% range   No result
    All records        417/5976    7.0%     6.3-7.7%          24
    cavity = 3          163/746   21.8%   19.0-25.0%           2
    and lot = L-2207     53/141   37.6%   30.0-45.9%           1

The bookmark is saved, so this command sends the same evidence to standard output, where you can pipe
it to a printer:

    tmp/rejects tmp/handles.csv --print

## Your records
The file is CSV in UTF-8, with a header and a row for each part. The column `result` says pass,
passed, ok, good, accept or accepted, or else fail, failed, reject, rejected, nok, ng, bad or scrap.
Every other column is a factor, and a blank cell is a missing value. The example's file begins like this:

    serial,cavity,shift,lot,press,finish,result
    H000000,2,night,L-2205,old,satin,pass

| Option | What it's for |
|-|-|
| `--min-size N` | Groups with fewer results don't count in the ranking. The default is 30 |
| `--result COLUMN` | Another name for the result's column |
| `--pass WORD`, `--reject WORD` | More words for a result. Use `--pass ""` if a blank means a pass |
| `--missing WORD` | A word for a missing value or result, such as n/a |
| `--ignore COLUMN` | Leaves out a column, such as a defect code that only rejects have |
| `--ordered COLUMN` | Says that a factor has numbers or dates, to be cut in two. It may be repeated |

## Keys
| Key | What it does |
|-|-|
| Up, Down, Page Up, Page Down, Home, End | Move |
| Enter or Right | Open a factor, or go into a value's slice |
| Esc, Left or Backspace | Go back |
| `w` | Show the counts behind the selected row's warnings |
| `c` | Say where to cut the selected ordered factor |
| `b` | Bookmark the selected value, or the current slice if no factor is open. Again removes it |
| `l` | List the bookmarks. There, Enter opens one and `d` deletes it |
| `p` | Print the bookmarked slices to a new file, such as handles.csv.evidence-1.txt |
| `q` | Quit |

## Reading the figures
- **Rejects** are out of the records that have a result. Those without one are under **No result**.
- **The range** is a 95% Wilson interval. On a wide enough screen it's drawn too, with a dotted line
  at the slice's own rate.
- **Separation** runs from 0 to 100, where 100 would tell every reject from every pass. It's the
  information that a factor's large groups give about the result (the G statistic), less what chance
  would reach one time in twenty. A factor that doesn't get past that "could be chance", and one
  without two large groups is "not ranked". Factors that tie keep the file's order.
- **Values** are listed worst first, with the small ones last.
- **A `!`** marks a value whose comparison with another value, or with all the rest, reverses within
  every value of another factor. In a warning's table, it also marks a subgroup whose own comparison
  reverses again. Open that subgroup's slice to see why. In the list of bookmarks and on paper, it
  also marks a slice whose comparison with another bookmark reverses.
- **A count,** such as "! 4 reversals within finish (on few records).", is only on paper. It replaces
  the warnings on few records of a value that wasn't chosen, if there are two or more. On the screen,
  `w` shows them all.

To see a warning in the example, go down to `press` on the first screen, and ask why with `w`:

    ! new looks worse than old, but is better within every finish they share.
                          Rejects    Rate    95% range   No result
    Overall: new         225/3005    7.5%     6.5-8.5% !        12
    Overall: old         192/2971    6.5%     5.6-7.5% !        12
    Within chrome: new   211/2422    8.7%    7.6-10.0%          11
    Within chrome: old     49/278   17.6%   13.5-22.6%           2
    Within satin: new      14/583    2.4%     1.4-4.0%           1
    Within satin: old    143/2693    5.3%     4.5-6.3%          10

## Since when, and above what
Numbers and dates are values like any other, unless you name their column with `--ordered`. Missing
values apart, an ordered column has to be all numbers or all dates.
- A number is an optional sign, digits, and optionally a point and more digits, such as -2 or 9.50.
  So .5, 1e3 and 1,5 aren't numbers.
- A date is a real one, such as 2026-10-19, optionally followed by a space or T and 14:05 or 14:05:30.
  A bare date is midnight, and there are no time zones.

Any other cell stops the program with exit code 1, and the message names its line, column and cell. So
does a column that isn't a factor. Equal values, like 9.5 and 9.50, are one value, spelled as the file
first has it. A number or date that equals a `--missing` word is missing, so `--missing -999` covers
-999.0 too. In other columns it doesn't.

In each slice, the factor is cut at one of that slice's values:

    1. date (cut at 2026-10-19): separation 12.7
      worst: >= 2026-10-19     791/8468    9.3%    8.7-10.0%
      best: < 2026-10-19      157/16468    1.0%     0.8-1.2%

Of the cuts that leave the minimum size on both sides, that's the one that gives the most information
about the result, or the lowest on a tie. With no such cut, the factor lists its single values. Inside
a side it's cut afresh, so you can close in on a bad week. Its separation allows for having tried every
cut. Other factors' comparisons are checked within its single values, and also within the rows of its
cut, which a warning calls "date range".

## Saying where to cut
With an ordered factor selected or open, `c` asks "Cut date at:". Type a value as that column's cells
may be written. Backspace corrects it, Enter accepts it and Esc gives up. It needn't be in the records,
but it's refused, with the reason, unless this slice has a record on each side of it.

The heading then reads "date (cut by hand at 2026-10-15)", with the file's spelling if it has that
value. You named one cut, so the factor is ranked like a plain one with those rows, and a side below
the minimum size doesn't count. In other factors' warnings, "date range" now means those rows.

Each ordered factor may have a cut of yours, which is for this slice alone. It's still there when you
go deeper and come back. It ends when you go back out of the slice or open a bookmark, and `c` and Enter
with nothing typed restores the program's choice. It isn't saved, so it reaches the list and the paper
only through a bookmarked side. To print a warning within it, bookmark a side and both of the values.

## Bookmarks
Bookmarks are saved at once, in a file such as handles.csv.bookmarks.json. That and the evidence go in
the folder that you run the program from.

Files of the same name share their bookmarks, so that they follow a new export. The evidence leaves out
any bookmark that can't be counted, because the records lack its slice, an option hides it or it needs
`--ordered`. It numbers the others from 1, and its last line and the notice after `p` say how many were
left out. `l` still lists them all, with the reason. If none can be counted, the program says so and
prints nothing, and `--print` exits with 1.

Several windows may be open at once. `l` and `p` use the bookmarks that are saved at that moment, or say
why they can't be read. A slice has one bookmark, so of n >= 2.5 and n >= 2.50, the first one stays.

A bookmark keeps its bounds, wherever a new export's best cut lies and however small its sides are. On
paper and on going back, each step shows the bookmark's own cut. Close the factor and open it again to
see the best one. A bookmark with a bound can only be counted with `--ordered` for its column.

Any two bookmarks are compared within the single values of each factor that neither fixes. A bound
doesn't fix its factor. If that factor is ordered, they're also checked within the rows of cuts, unless
their bounds on it differ. The cuts are every bound on that factor in any bookmark that can be counted,
and the program's cut in the slice of the conditions that the two share. The warning names the cut, as
in "n range (cut at 3)".

## Speed
Ten thousand records with eight ordinary factors open in under a second. Finding reversals compares
every pair of values, so a column with thousands of repeated values is slow: with 5,000 lots in
100,000 records it takes 15 to 20 seconds. `--ignore` leaves such a column out. In 200,000 records,
ordering 120 dates and 100,000 different measurements adds two or three seconds. A cut by hand works
the slice out again, so it takes about as long as opening that slice did. Listing 16 bookmarks of two
steps each takes up to twice as long as opening the file, and more or deeper ones take longer. After
that, listing them again or deleting one is quick. Opening or printing a bookmark ranks each slice on
the way to it, which takes about a second for each at that size.

## Limits
- A warning within the program's cut doesn't outlast a cut by hand while you browse. It comes back
  when that cut does.
- Beside a tie or blanks that don't reverse, a warning takes two real values that do. One alone would
  give too many chance warnings.
- A bookmark doesn't remember options, so other ones may give it other counts.
- A row of blanks is never a record, even with `--pass ""`. A line of only spaces is a row of the wrong
  length.
- A quoted cell may span lines, so two bare ditto marks join their rows.
- Values that only look alike stay apart, such as two encodings of ü.
- Many columns of measurements are slow to open, and a 14-by-40 screen may hide a row's figures.

## What's proved
`stet prove` shows that the statements below hold for every input. The proofs stop at the text that's
handed to the terminal or made for printing, and they take the comparison of two numbers or dates as
given. They don't rule out a crash: an overflowing count, for example, is caught as the program runs.
- If a file is accepted, each row that isn't blank becomes one record, with its own values and result.
- A slice counts exactly the records within its values and bounds. A factor's rows count each of those
  once, and a missing value has its own row. A row's line has its counts beside its rate and range.
- Factors are ranked sharpest first, by their groups of the minimum size or more and the sizes of any
  cuts that were tried. A cut that the program chooses leaves the minimum size on both sides.
- A cut by hand is exactly at the value given, and changes no other slice. A refused one changes no slice.
- If a value's comparison with another, or with the rest, reverses within every value of another factor
  or every row of its cut, that's found. Blanks, ties and one small stray subgroup can't hide a reversal
  in two large real ones. Each reversal that's found for a value is true of the records.
- In the list of values, one with a reversal has a `!` and a warning, and in the ranking its factor has a
  warning. For each printed step, every reversal is there in full, or in a count if it's on few records.
- A reversal between two bookmarks is found within the values and cuts that they're checked in. The
  evidence has all of those warnings, and the list draws each bookmark's first.
- A bookmark opens the slice that it names. If a record is in that slice, the list and the evidence count
  it, unless an option hides it or a bound's column isn't ordered by that kind of value.
- Adding or removing a bookmark keeps those of other slices in the list that's saved, and printing never
  changes it. The program replaces no file but the bookmarks', and removes none.

## What's only tested
`stet test --scripts` checks the rest on examples, and often against a slow model on made-up records.
- Tests check which files are accepted, what each option does, and how numbers and dates are compared
  and spelled, in bookmarks too.
- They check the arithmetic of rates, ranges and separations, and that the program finds the best cut.
- They check which cuts two bookmarks are compared within, and that no bookmark is warned about wrongly.
- They check what each key does, the tables behind `w`, and that the screen and the paper put the right
  names, figures and warnings together.
- They check that the evidence never names a value from a bookmark that it leaves out.
- They check several windows at once, a full disk, a power cut while bookmarks are saved, and the speed
  of the list of bookmarks.
