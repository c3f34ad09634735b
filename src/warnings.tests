import random
import ./samples { Part, Value, breakdown_of, repeated }

// The sentences of the first factor's warnings, each followed by its table's names and counts.
fn explained(lines: [Text]) -> List<Text> {
  dataset = samples.dataset("press,finish", lines)
  analysis = slices.analyze(dataset, [], 30)
  breakdown = breakdown_of(analysis, 0)
  of_factor(breakdown).flat_map(
    warning => [warning.sentence(dataset, breakdown)][..]
      + warning.table(analysis, breakdown, 30).map(row => "{row.title()} {row.tally.figures()[0]}")
  )
}

test "a warning shows both sides in each subgroup, and its rows add up" {
  expect explained(samples.paradox() + [repeated("new,matte", 2, 3)]) == [
    "! new looks worse than old, but is better within every finish they share.",
    "Overall: new 79/355",
    "Overall: old 61/350",
    "Within chrome: new 71/263",
    "Within chrome: old 25/80",
    "Within satin: new 6/87",
    "Within satin: old 36/270",
    "Elsewhere: new (small) 2/5",
  ]
}

test "a warning claims no more than its counts show" {
  expect explained(samples.paradox() + ["old,,pass\nnew,,fail\n"])[0]
    == "! new looks worse than old, but isn't within any finish where both have enough records."

  few = [repeated("A,x", 0, 1), repeated("A,y", 3, 1), repeated("B,x", 1, 3), repeated("B,y", 1, 0)]
  expect explained(few)[0]
    == "! A looks worse than B, but is better within every finish they share (on few records)."
}

test "a tie alone and blanks alone each have their own words, and two strays leave no warning" {
  blanks = repeated("new,", 8, 27) + repeated("old,", 6, 29)
  expect explained(samples.two_finishes() + ["new,matte,pass\nold,matte,pass\n"])[0]
    == "! new looks worse than old, but isn't within any finish where both have enough records."
  expect explained(samples.two_finishes() + [blanks])[0]
    == "! new looks worse than old, but is better within every known finish they share."

  strays = "new,matte,fail\nold,matte,pass\nnew,gloss,fail\nold,gloss,pass\n"
  expect explained(samples.two_finishes() + [blanks, strays]).is_empty()
}

test "the rest is every other value together" {
  lines = explained(samples.paradox() + [repeated("spare,satin", 4, 26)])
  start = lines.find(
    "! new looks worse than the rest, but is better within every finish they share."
  ) else panic("no such warning")
  expect lines[start + 2] == "Overall: the rest 65/380"
  expect lines[start + 6] == "Within satin: the rest 40/300"
}

// The counts that a warning's table should list, worked out from the parts.
fn table_by_model(parts: [Part], breakdown: Breakdown, warning: Warning) -> List<Tally> {
  (factor, within) = (breakdown.factor, warning.reversal.within.factor)
  own = parts.filter(part => part.value(factor) == breakdown.groups[warning.row].value)
  theirs = parts.filter(part => match warning.reversal.rival {
    :group(row) => part.value(factor) == breakdown.groups[row].value
    :rest => not own.has(part)
  })

  shared_values = [Value.blank, :a, :b, :c].filter(value => [own, theirs].all(side => {
    side.any(part => part.values[within] == value and part.rejects + part.passes > 0)
  }))

  var counts: List<Tally> = [samples.count(own), samples.count(theirs)]
  for value in shared_values {
    for side in [own, theirs] {
      counts.push(samples.count(side.filter(part => part.values[within] == value)))
    }
  }

  for side in [own, theirs] {
    counts.push(samples.count(side.filter(part => not shared_values.has(part.values[within]))))
  }

  counts.filter(tally => tally != Tally {})
}

test "each reversal is explained once for its factor, with the counts of a slow model" {
  var rng = random.new(2), checked = 0
  for _ in 0..200 {
    parts = samples.tangled_parts(edit rng)
    analysis = slices.analyze(samples.of_parts(parts), [], 3)
    for breakdown in analysis.ranking {
      listed = of_factor(breakdown)
      for row in 0..breakdown.groups.size {
        for warning in of_group(breakdown, row) {
          expect warning.table(analysis, breakdown, 3).map(line => line.tally)
            == table_by_model(parts, breakdown, warning)
          expect listed.count(other => is_same_comparison(other, warning)) == 1
          checked += 1
        }
      }
    }
  }

  expect checked > 100
}

fn is_same_comparison(first: Warning, second: Warning) -> Bool {
  is_mirrored =
    first.reversal.rival == :group(second.row) and second.reversal.rival == :group(first.row)
  first == second or (is_mirrored and first.reversal.within == second.reversal.within)
}

test "a subgroup's comparison is marked if it reverses again within a third factor" {
  // On chrome the new press has the lower rate, and yet the higher one in each shift.
  dataset = samples.dataset("press,finish,shift", [
    repeated("new,chrome,day", 36, 234),
    repeated("new,chrome,night", 25, 55),
    repeated("old,chrome,day", 6, 81),
    repeated("old,chrome,night", 71, 192),
    repeated("new,satin,day", 1, 99),
    repeated("old,satin,day", 20, 980),
  ])
  analysis = slices.analyze(dataset, [], 30)
  breakdown = breakdown_of(analysis, 0)
  warning = of_factor(breakdown).first_where(found => found.reversal.within.factor == 1)
    else panic("no warning")
  expect warning.table(analysis, breakdown, 30).filter(row => row.is_warned).map(row => row.name)
    == ["Overall: new", "Overall: old", "Within chrome: new", "Within chrome: old"]
}

// Whether the slice of one subgroup, if it were opened, would warn about these two values.
fn is_warned_inside(
  dataset: Dataset,
  subgroup: slices.Choice,
  factor: Size,
  own: Str,
  rival: Str,
) -> Bool {
  inner = slices.analyze(dataset, [subgroup], 3)
  breakdown = breakdown_of(inner, factor)
  row = breakdown.groups.find_where(group => group.value == own) else return false
  breakdown.reversals[row].any(
    found => found.rival is :group(other) and breakdown.groups[other].value == rival
  )
}

test "a subgroup's rows are marked just if its own slice warns about them" {
  var rng = random.new(5), marked = 0
  for _ in 0..300 {
    dataset = samples.of_parts(samples.tangled_parts(edit rng) + samples.tangled_parts(edit rng))
    analysis = slices.analyze(dataset, [], 3)
    for breakdown in analysis.ranking {
      for warning in of_factor(breakdown) {
        :group(rival_row) = warning.reversal.rival else continue
        (own, rival) = (breakdown.groups[warning.row].value, breakdown.groups[rival_row].value)
        table_rows = warning.table(analysis, breakdown, 3)
        for value in Value.all {
          subgroup = slices.Choice { factor: warning.reversal.within.factor, value: value.text }
          is_due = is_warned_inside(dataset, subgroup, breakdown.factor, own, rival)
          place = "Within {rows.value_name(value.text)}:"
          expect table_rows.count(row => row.name.starts_with(place) and row.is_warned)
            == 2 * Int(is_due)
          marked += Int(is_due)
        }
      }
    }
  }

  expect marked > 0
}

test "a range is named just after its factor" {
  lines = samples.paradox().map(text => text.replace("chrome", "221,D1").replace("satin", "201,D2"))
  dataset = samples.dataset("press,temp,die", lines, ["temp"])
  breakdown = slices.analyze(dataset, [], 30).ranking[2]
  expect summary(dataset, breakdown)
    == "! A comparison reverses within temp, and within temp range, and within die."
}

// The file as the user would have to rewrite it to do without --ordered. The shown factor's column
// has its rows, and each other factor that's cut has a column of its rows just after it.
fn written_out(dataset: Dataset, analysis: Analysis, shown: Size) -> Dataset {
  var plain = Dataset { factors: [], records: [] }
  var cells = List.filled(dataset.records.size, List<Text>())
  for factor, name in dataset.factors {
    cut = breakdown_of(analysis, factor).cut
    if cut is none or factor != shown {
      plain.factors.push(name)
      for at, record in dataset.records { cells[at].push(record.values[factor]) }
    }

    limit = (cut else continue).to_int() else panic("the readings are whole")
    plain.factors.push(if factor == shown { name } else { "{name} range" })
    for at, record in dataset.records {
      cells[at].push(match record.values[factor].to_int() {
        some(reading) => if reading < limit { "< {limit}" } else { ">= {limit}" }
        none => ""
      })
    }
  }

  for at, record in dataset.records {
    plain.records.push(Frozen.of(Record { values: cells[at], outcome: record.outcome }))
  }

  plain
}

// Each row of a factor, and then each of its warnings' sentences and tables.
fn all_about(dataset: Dataset, analysis: Analysis, name: Str) -> List<Text> {
  breakdown = breakdown_of(analysis, dataset.factors.find(name) else panic("it's a factor"))
  var lines = List<Text>()
  for position, row in rows.of_breakdown(breakdown, 3) {
    lines.push("{row}")
    for warning in of_group(breakdown, position) {
      lines.push(warning.sentence(dataset, breakdown))
      lines += warning.table(analysis, breakdown, 3).map(line => "{line}")
    }
  }

  lines
}

test "a cut's rows get the warnings and tables that a column of them would" {
  var rng = random.new(12), range_count = 0, side_count = 0
  for _ in 0..300 {
    dataset = samples.tangled_readings(edit rng)
    analysis = slices.analyze(dataset, [], 3)
    for factor, name in dataset.factors {
      lines = all_about(dataset, analysis, name)
      plain = written_out(dataset, analysis, factor)
      expect lines == all_about(plain, slices.analyze(plain, [], 3), name)
      range_count += lines.count(line => line.contains(" range "))
      side_count += lines.count(line => line.starts_with("! >= "))
    }
  }

  expect range_count > 100 and side_count > 100
}
