import random
import ./samples { repeated }

fn ranked_names(dataset: Dataset, choices: [Choice], min_size: MinSize) -> List<Text> {
  analyze(dataset, choices, min_size).ranking.map(breakdown => dataset.factors[breakdown.factor])
}

test "the remaining factors are ranked again within a slice" {
  dataset = samples.handles()
  expect ranked_names(dataset, [], 30) == ["cavity", "lot", "shift"]

  bad_cavity = [Choice { factor: 1, value: "3" }]
  expect ranked_names(dataset, bad_cavity, 30) == ["lot", "shift"]
  expect analyze(dataset, bad_cavity, 30).total == Tally { rejects: 100, passes: 300 }

  good_cavity = [Choice { factor: 1, value: "1" }]
  expect ranked_names(dataset, good_cavity, 30) == ["shift", "lot"]
}

test "a small group of nothing but rejects doesn't lift its factor" {
  lines = [
    repeated("rare,day", 29, 0),
    repeated("A,day", 0, 200),
    repeated("B,day", 0, 200),
    repeated("A,night", 30, 170),
    repeated("B,night", 30, 170),
  ]
  dataset = samples.dataset("lot,shift", lines)
  expect ranked_names(dataset, [], 30) == ["shift", "lot"]
  expect ranked_names(dataset, [], 29) == ["lot", "shift"]
}

test "whatever a new small group holds, the ranking stays as it was" (
  parts: List<samples.Part>,
  strays: [records.Outcome; 4],
) {
  dataset = samples.of_parts(parts)
  var more = copy dataset
  for outcome in strays {
    more.records.push(Frozen.of(Record { values: ["x", "x", "x"], outcome }))
  }

  expect analyze(more, [], 5).ranking.map(breakdown => (breakdown.factor, breakdown.separation))
    == analyze(dataset, [], 5).ranking.map(breakdown => (breakdown.factor, breakdown.separation))
}

test "factors that tie keep the file's order" {
  dataset = samples.dataset("z,none,a", [repeated("1,x,1", 9, 31), repeated("2,x,2", 0, 40)])
  expect ranked_names(dataset, [], 30) == ["z", "a", "none"]
}

test "a serial number, which predicts every result, is ranked last" {
  lines = List.filled_by(100, n => "{n},{n % 2},{if n % 5 == 0 { "fail" } else { "pass" }}\n")
  expect ranked_names(samples.dataset("serial,shift", lines), [], 30) == ["shift", "serial"]
}

test "every factor's rows count each record of the slice once" (parts: List<samples.Part>) {
  dataset = samples.of_parts(parts)
  chosen = each("a", "")
  analysis = analyze(dataset, [Choice { factor: 0, value: chosen }], 2)
  expect analysis.ranking.map(breakdown => breakdown.factor).sorted() == [1, 2]

  inside = parts.filter(part => part.value(0) == chosen)
  expect analysis.total == samples.count(inside)
  for breakdown in analysis.ranking {
    expect breakdown.groups.sum(group => group.records.size) == inside.sum(part => part.size())
    for group in breakdown.groups {
      matching = inside.filter(part => part.value(breakdown.factor) == group.value)
      expect group.tally == samples.count(matching)
    }
  }
}

test "one bad lot among many is ranked first, however rare rejects are elsewhere" {
  var lines: List<Text> = [repeated("day,bad", 15, 0), repeated("night,bad", 15, 0)]
  for lot in 1..200 {
    lines += [repeated("day,{lot}", 0, 15), repeated("night,{lot}", 0, 15)]
  }

  dataset = samples.dataset("shift,lot", lines)
  expect ranked_names(dataset, [], 30) == ["lot", "shift"]

  analysis = analyze(dataset, [], 30)
  expect analysis.ranking[0].separation.describe(analysis.total).starts_with("separation ")
}

test "one big lot doesn't make one bad lot among many look like chance" {
  var lines: List<Text> = [repeated("L1", 30, 0), repeated("bulk", 0, 6000)]
  for lot in 2..=200 { lines.push(repeated("L{lot}", 0, 30)) }

  analysis = analyze(samples.dataset("lot", lines), [], 30)
  expect analysis.ranking[0].separation.describe(analysis.total) == "separation 77.1"
}

test "an ordered column that's unrelated to the results could nearly always be chance" {
  set_time_limit(120s)
  var rng = random.new(11), chance_count = 0
  for _ in 0..400 {
    var lines = List<Text>()
    for part in 0..1000 {
      lines.push("{part / 10},{if rng.below(10) == 0 { "fail" } else { "pass" }}\n")
    }

    analysis = analyze(samples.dataset("n", lines, ["n"]), [], 30)
    chance_count += Int(
      analysis.ranking[0].separation.describe(analysis.total) == "could be chance"
    )
  }

  expect chance_count >= 360
}

test "a factor with one possible cut has the separation of a plain one" {
  lines = [repeated("1", 30, 70), repeated("2", 10, 90), repeated("", 50, 50)]
  cut = analyze(samples.dataset("n", lines, ["n"]), [], 30).ranking[0]
  expect cut.cut == "2"
  expect cut.separation == analyze(samples.dataset("n", lines), [], 30).ranking[0].separation
}

// The same records, with the first factor a plain one that says which side of the cut they're on.
fn with_sides(dataset: Dataset, cut: Int) -> Dataset {
  var plain = copy dataset
  _ = plain.scales.swap_remove(0)
  for edit record in plain.records {
    reading = record.values[0].to_int() else continue
    record.edit_value(own => own.values[0] = if reading < cut { "<" } else { ">=" })
  }

  plain
}

test "a cut by hand has the rows, the place and the warnings of a plain factor" {
  var rng = random.new(17), warned_count = 0
  for _ in 0..200 {
    (dataset, cut) = (samples.tangled_readings(edit rng), rng.between(0, 10))
    by_hand = analyze(dataset, [], 10, Map.of_pairs([(0, "{cut}")]))
    plain = analyze(with_sides(dataset, cut), [], 10)
    (singly, by_side) = (Division { factor: 0 }, Division { factor: 0, cut: "{cut}" })
    for rank, breakdown in by_hand.ranking {
      model = plain.ranking[rank]
      expect breakdown.factor == model.factor and breakdown.separation == model.separation
      expect breakdown.groups.map(group => (group.value, group.tally))
        == model.groups.map(group => (group.value, group.tally))

      // The plain factor has no single readings to be checked within.
      for row, listed in breakdown.reversals {
        expect listed.filter(found => found.within != singly) == model.reversals[row].map(found => {
          if found.within == singly { Reversal { ..found, within: by_side } } else { found }
        })

        warned_count += listed.count(found => found.within == by_side)
      }
    }
  }

  expect warned_count >= 10
}
