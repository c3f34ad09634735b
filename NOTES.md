# Notes

## Open questions about the spec
- **What if two values can't be compared within some value of the other factor,** because one of
  them has no records there? That subgroup is passed over, and the warning depends on the rest.
- **What if one stray record, or a tie, spoils a reversal that's plain everywhere else?** The spec
  asks for no warning then. The program gives one anyway, if the comparison reverses in at least two
  subgroups where both sides reach the minimum size, and holds in no more than one subgroup, which is
  smaller than that.
- **What's the minimum size?** The spec gives none. It's 30 records with a result, unless the user
  chooses another.
- **Do the records with a missing value count in the ranking?** Yes, as one more group, since
  rejects that gather where nobody wrote the lot down are worth finding.

## Rules that must always hold
1. Every reject rate is shown with its exact counts, and with a range of uncertainty.
2. No record is lost or counted twice. Those with a missing value get their own row, and those with
   no result are counted apart, never as passes or rejects.
3. Groups below the minimum size never drive the ranking.
4. A comparison that reverses within every value of another factor always carries a warning, on the
   screen and on paper.
5. A slice holds exactly the records that have every value I chose.
6. A bookmark stays until I remove it, and neither my records nor evidence that I printed earlier is
   ever overwritten.
