# Notes

## Rules that must always hold
1. Every reject rate is shown with its exact counts, and with a range of uncertainty.
2. No record is lost or counted twice. Those with a missing value get their own row, and those with
   no result are counted apart, never as passes or rejects.
3. Groups below the minimum size never drive the ranking, and the program never chooses a cut with a
   side below that size.
4. A comparison that reverses within every value of another factor always carries a warning, on the
   screen and on paper. Blanks, ties and one small stray, even together, never hide a reversal in two
   large real subgroups. On paper a warning is in full or in its value's count, and one that isn't on
   few records is always in full.
5. For an ordered factor, rule 4 goes for its single values and for the rows of its cut. While I
   browse, that's my cut if I made one. My cut isn't saved, so it reaches the list and the paper only
   through a bookmarked side. There, whatever their steps' order, two bookmarks are checked within
   these cuts of each ordered factor that neither fixes, unless their bounds on it differ:
   - every bound on that factor in any countable bookmark
   - the program's cut in the slice of the conditions that they share (all records, if none).
6. A slice holds exactly the records within every bound and value that I chose. A cut puts each record
   in just one row, and a missing value on neither side.
7. My cut is exactly where I typed it, and changes no other slice. A value that's refused or given up
   changes nothing.
8. A bookmark stays until I remove it, so printing keeps it, and so does saving or removing another
   slice's. Neither my records nor evidence that I printed earlier is ever overwritten.
9. The evidence never names a value from a bookmark that it can't count, unless these records show
   that value anyway. Its head still repeats every option's words.

## Other rules
These are the ones that neither SPEC.md nor README.md gives.

**Reading the file**
- The separator may be a comma, a semicolon, a tab or a bar. An empty line isn't a record, and a column
  with no name is called "column N".
- A result word that isn't known, a row of the wrong length or a repeated column name stops the
  program, since a guess would change the counts.
- Cells are trimmed. Column names and result words match whatever their case, but values don't, so
  "Night" and "night" are two rows.
- A result that's a `--missing` word is no result, even if `--pass ""` makes a blank one a pass.
- An ordered column's first value that isn't missing says whether it has numbers or dates. Numbers are
  compared exactly, however long they are. A time runs from 00:00 to 23:59:59.

**Figures and ranking**
- A range is rounded outward, and a rate that would round to 0% or 100% is "<0.1%" or ">99.9%".
- Separation's scale goes by the whole slice, so it has no effect on the factors' order.
- The records with a missing value count in the ranking as one more group, since rejects that gather
  where nobody wrote the lot down are worth finding.
- What chance would reach comes from the chi-squared formula if every large group expects ten rejects
  and ten passes. Otherwise it comes from 399 shuffles of the results, which are always the same ones.
  A cut that was the best of several always goes by 999 shuffles, and each of them gets its own best cut.

**Cuts**
- A cut may be at a value whose records all lack a result, and a cut by hand may leave a whole side
  like that. Two cuts tie if their information differs by no more than rounding could explain.
- What I type for a cut is trimmed like a cell, so spaces alone are nothing typed. It's never read as a
  `--missing` word. The selection can't move while it's asked, and a refusal ends the question. After a
  cut its factor stays selected, and if it was open it stays open, at its first row.
- A bookmark's own cut gives way when `c` sets or restores one. An empty side of it gets no row. A
  bookmark of "(missing)" has no cut of its own, so it's shown beside the program's.

**Warnings**
- A comparison is between values of one factor in one slice, or between any two bookmarks. So rows of
  different factors, such as the worst cavity and the worst shift, are compared only if both are
  bookmarked.
- An ordered factor's rows or values aren't checked within that same factor. With no cut in a slice,
  it has no "range" there.
- Rates that tie overall can't reverse, and a subgroup in which only one side has results is passed
  over. A subgroup is large if both sides reach the minimum size. Blanks can bear a reversal out but
  can't hide one, since they're a mix of all the values. So the first of these that fits gives the
  warning, which says "on few records" if none of the subgroups that it rests on is large:
  1. "within every": it reverses in every subgroup.
  2. "within any": it reverses in two or more large ones, and holds in one small one at most.
  3. "within every known": it reverses in every real value, and there are two or more.
  4. "within any known": the second is true of the real values alone.
- Where a value or a bookmark has several warnings, the screen draws one, which is on few records only
  if they all are. The last three steps to a slice are drawn with theirs.
- On paper, a count of warnings on few records comes after the value's other warnings, and names each
  factor once, in the file's order. "Chosen" goes by the table, so a value that another bookmark chose
  may still have a count there.

**Bookmarks**
- A slice's name keeps every bound that was chosen, even a needless one, and that makes two bookmarks'
  bounds differ. So "n >= 2 and n >= 3 and press = new" and "n >= 3 and press = old" are checked within
  the single values of n, and not within its ranges.
- Spellings such as 9.5 and 9.50 are one in a bound, even without `--ordered`, and in a value of an
  ordered column, even if no record has it. If a slice was saved under two, they're listed and printed
  once, as the first, and removed together. Between two bookmarks, each cut is tried once. Both a counted
  slice and a cut are shown as the file spells them, or else as the first bookmark with them does.
- A bookmark holds columns, values and bounds, not counts. It's "not in these records" if its slice is
  empty. A slice whose records all lack a result can still be counted, and prints as 0/0.
- `b` goes by the `*` that this window shows, which follows another window's changes after `b`, `d`, `l`
  or `p`.
- A damaged bookmarks file keeps the program from starting, and is always left as it is.

**Keys and exit codes**
- Going back out of a slice selects that slice's row.
- The exit code is 1 if a file or the terminal can't be used, 2 for a wrong option and 130 for Ctrl-C.
