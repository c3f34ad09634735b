import ./samples { paradox, repeated }

// The sentences of the first factor's warnings, each followed by its table's names and counts.
fn explained(lines: [Text]) -> List<Text> {
  dataset = samples.dataset("press,finish", lines)
  analysis = slices.analyze(dataset, [], 30)
  breakdown = analysis.ranking.first_where(each_one => each_one.factor == 0) else panic("no press")
  of_factor(breakdown).flat_map(
    warning => [warning.sentence(dataset, breakdown)][..]
      + warning.table(breakdown, 30).map(row => "{row.title()} {row.tally.figures()[0]}")
  )
}

test "a warning shows both sides in each subgroup, and its rows add up" {
  expect explained(paradox() + [repeated("new,matte", 2, 3)]) == [
    "! new looks worse than old, but is better within every finish they share.",
    "Overall: new 79/355",
    "Overall: old 61/350",
    "Within chrome: new 71/263",
    "Within chrome: old 25/80",
    "Within satin: new 6/87",
    "Within satin: old 36/270",
    "Elsewhere: new (small) 2/5",
  ]
}

test "a warning claims no more than its counts show" {
  expect explained(paradox() + ["old,,pass\nnew,,fail\n"])[0]
    == "! new looks worse than old, but isn't within any finish where both have enough records."

  few = [repeated("A,x", 0, 1), repeated("A,y", 3, 1), repeated("B,x", 1, 3), repeated("B,y", 1, 0)]
  expect explained(few)[0]
    == "! A looks worse than B, but is better within every finish they share (on few records)."
}

test "the rest is every other value together" {
  lines = explained(paradox() + [repeated("spare,satin", 4, 26)])
  start = lines.find(
    "! new looks worse than the rest, but is better within every finish they share."
  ) else panic("no such warning")
  expect lines[start + 2] == "Overall: the rest 65/380"
  expect lines[start + 6] == "Within satin: the rest 40/300"
}
