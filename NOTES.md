# Notes

## Open questions about the spec
- **Does a needless bound make two bookmarks' bounds differ?** It does, since a slice's name keeps it. So
  "n >= 2 and n >= 3 and press = new" and "n >= 3 and press = old" are checked within the single values
  of n, and not within its ranges.

## Rules that must always hold
1. Every reject rate is shown with its exact counts, and with a range of uncertainty.
2. No record is lost or counted twice. Those with a missing value get their own row, and those with
   no result are counted apart, never as passes or rejects.
3. Groups below the minimum size never drive the ranking.
4. A comparison that reverses within every value of another factor always carries a warning, on the
   screen and on paper. On paper it's in full or in its value's count, and one that isn't on few
   records is always in full. For an ordered factor, that goes for its single values and for the rows
   of its cut. While I browse, that's my cut if I made one. My cut isn't saved, so it reaches the list
   and the paper only through a bookmarked side. There, whatever their steps' order, two bookmarks are
   checked within these cuts of each ordered factor that neither fixes, unless their bounds on it differ:
   - every bound on that factor in any countable bookmark
   - the program's cut in the slice of the conditions that they share (all records, if none).
5. A slice holds exactly the records within every bound and value that I chose. A cut puts each record
   in just one row, and a missing value on neither side.
6. A bookmark stays until I remove it, so printing never removes one. Neither my records nor evidence
   that I printed earlier is ever overwritten.
7. The evidence never names a value from a bookmark that it can't count, unless these records show
   that value anyway. Its head still repeats every option's words.
8. The program never chooses a cut with a side below the minimum size.
9. My cut is exactly where I typed it, and changes no other slice.
10. A value that's refused or given up changes nothing.
11. Blanks, ties and one small stray, even together, never hide a reversal in two large real subgroups.
12. Saving or removing one slice's bookmark keeps all others.

## Other rules
- A comparison is between values of one factor in one slice, or between any two bookmarks. Bookmarks
  are checked within the cuts of rule 4, and the single values of each factor that neither of them
  fixes. A bound doesn't fix its factor. Rows of different factors, such as the worst cavity and the
  worst shift, are compared only if both are bookmarked.
- Between two bookmarks, each cut is tried once, however it's spelled, and the sentence names it, as
  "n range (cut at 3)". It's spelled as the file has it, or else as the first bookmark with it does.
- An ordered factor's rows or values aren't checked within that same factor. With no cut in a slice,
  it has no "range" there.
- A warning within the program's cut doesn't outlast a cut by hand while I browse. It comes back when
  that cut does.
- A subgroup in which only one side has results is passed over, and the warning depends on the rest.
- The other factor's missing value can bear a reversal out, but it can't hide one, since those records
  are a mix of all the values. If they alone don't reverse, and two or more real values do, the
  warning says "within every known" value.
- Nor can a tie or one stray subgroup hide a reversal. There's a warning if the comparison reverses in
  at least two subgroups where both sides reach the minimum size, and holds in no more than one
  subgroup, which is smaller than that. If nothing else gives a warning, that's tried again on the real
  values alone, and the warning then says "within any known" value.
- Beside a tie or blanks that don't reverse, it takes two real values that do. One alone gives too many
  chance warnings.
- The minimum size is 30 records with a result, unless the user chooses another.
- The records with a missing value count in the ranking as one more group, since rejects that gather
  where nobody wrote the lot down are worth finding.
- Rates that tie overall have no direction, so they can't reverse.
- A warning says "on few records" if no subgroup that reverses has the minimum size on both sides.
- A count of warnings on few records comes after the value's other warnings, and names each factor
  once, in the file's order. "Chosen" goes by the table, so a value that another bookmark chose may
  still have a count there.
- A result word that isn't known, a row of the wrong length or a repeated column name stops the
  program, since a guess would change the counts.
- Cells are trimmed. Column names and result words match whatever their case, but values don't, so
  "Night" and "night" are two rows. Without `--ordered`, numbers and dates are values like any other.
- Values that only look alike stay apart, such as two encodings of ü.
- An ordered column's first value says whether it has numbers or dates. Numbers are compared exactly,
  however long they are. A time runs from 00:00 to 23:59:59.
- In an ordered column, a number or date that equals a `--missing` word is missing, however it's
  spelled, so it doesn't say which kind the column has.
- A cut may be at a value whose records all lack a result. Two cuts tie if their information differs
  by no more than rounding could explain.
- What I type for a cut is trimmed like a cell, so spaces alone are nothing typed. It's never read as a
  `--missing` word. A refusal ends the question, and the selection can't move while it's asked.
- A cut by hand may leave a small side, or one whose records all lack a result. If the factor is open,
  its first row is then selected.
- An empty line isn't a record, nor is a row of the right length whose cells are all blank, even with
  `--pass ""`. A line of only spaces is a row of the wrong length. A column with no name is called
  "column N".
- A quoted cell may span lines, so two bare ditto marks join their rows.
- A result that's a `--missing` word is no result, even if `--pass ""` makes a blank one a pass.
- The separator may be a comma, a semicolon, a tab or a bar.
- What chance would reach comes from the chi-squared formula if every large group expects ten rejects
  and ten passes. Otherwise it comes from 399 shuffles of the results, which are always the same ones.
  A cut that was the best of several always goes by 999 shuffles, and each of them gets its own best cut.
- Values are listed worst first, with the small ones last. Factors that tie keep the file's order.
- A range is rounded outward, and a rate that would round to 0% or 100% is "<0.1%" or ">99.9%".
- A bookmark holds columns, values and bounds, not counts. If the records no longer have its slice,
  it's kept, and the list says so. If an option hides its column or value, or it needs `--ordered` for
  a column that the file has, the list says that instead.
- A bookmark doesn't remember options.
- A slice's name keeps every bound that was chosen, even one that a later bound makes needless.
- In an ordered column, a bookmark of 9.50 is one of 9.5, even if no record has that value. If one
  does, it's shown as the file spells it. A bookmark of "(missing)" has no cut of its own, so it's shown
  beside the slice's best cut.
- A bookmark's own cut stays only while its factor is open, and until `c` sets or restores a cut. An
  empty side of it gets no row, and if that's the bookmarked side, it's "not in these records".
- A slice whose records all lack a result can still be counted, and prints as 0/0.
- A slice has one bookmark, and its first spelling stays. If two were saved, they're listed and printed
  once, and removed together. Two spellings of a bound are one even without `--ordered`.
- `b` goes by the `*` that this window shows, which follows another window's changes after `b`, `d`, `l`
  or `p`.
- A damaged bookmarks file keeps the program from starting, and is always left as it is.
- Many columns of measurements may be slow to open, and a 14-by-40 screen may hide a row's figures.
- The exit code is 1 if a file or the terminal can't be used, 2 for a wrong option and 130 for Ctrl-C.
