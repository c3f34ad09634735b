import ./samples { Few, repeated }

fn cut_of(lines: [Text], min_size: Int = 30) -> Text? {
  sharpest(possible(samples.dataset("n", lines).records, 0, min_size))?.value
}

test "the cut is as sharp as the minimum size allows" {
  lines = List.filled_by(100, at => "{at + 1},{if at >= 95 { "fail" } else { "pass" }}\n")
  expect cut_of(lines) == "71"
  expect cut_of(lines, 5) == "96"
  expect cut_of(lines, 50) == "51"
  expect cut_of(lines, 51) is none
}

test "of two cuts that tie, the lower is taken" {
  expect cut_of([repeated("3", 0, 30), repeated("2", 15, 15), repeated("1", 0, 30)]) == "2"
}

test "rounding doesn't break a tie" {
  (rejects, passes) = each((1, 9), (3, 4), (1, 2), (0, 10), (7, 300))
  lines = List.filled_by(60, n => repeated("{n}", rejects, passes))
  expect cut_of(lines, 3 * (rejects + passes)) == "3"
}

test "neither a missing value nor a missing result helps a side to the minimum size" {
  lines = [repeated("1", 29, 0), "1,\n", repeated("", 5, 5), repeated("2", 0, 30)]
  expect cut_of(lines) is none and cut_of(lines, 29) == "2"
}

type Reading = Int where -3 <= it <= 11
data Batch { n: Reading?, rejects: Few, passes: Few }

fn count(batches: [Batch], is_inside: fn(Int) -> Bool) -> Tally {
  inside = batches.filter(batch => batch.n is some(n) and is_inside(n))
  Tally {
    rejects: inside.sum(batch => Int(batch.rejects)),
    passes: inside.sum(batch => Int(batch.passes)),
    no_result: inside.size,
  }
}

test "the cuts and the sharpest of them are those of a slow model" (batches: List<Batch>) {
  min_size = each(1, 4, 12)
  var lines: List<Text> = [",pass\n"], expected = List<Cut>()
  for batch in batches {
    cell: Text = if batch.n is some(n) { "{n}" } else { "" }
    lines.push(repeated(cell, batch.rejects, batch.passes) + "{cell},\n")
  }

  for limit in -3..=11 {
    (below, above) = (count(batches, n => n < limit), count(batches, n => n >= limit))
    if batches.any(batch => batch.n == limit)
        and min(below.inspected(), above.inspected()) >= min_size {
      expected.push(Cut { value: "{limit}", below, above })
    }
  }

  expect possible(samples.dataset("n", lines).records, 0, min_size) == expected
  gains = expected.map(cut => samples.g_by_model([cut.below, cut.above]))
  best = gains.find_where(gain => gains.all(other => other < gain + 1e-10))
  expect sharpest(expected) == best.map(at => expected[at])
}

// The column has these cells, in records that have no result.
fn typed_among(cells: [Str], typed: Str) -> Text {
  dataset = samples.dataset("n,lot", cells.map(cell => "{cell},A,\n"), ["n"])
  by_hand(dataset.records, 0, dataset.scales.get(0) else panic("it's ordered"), typed)
}

test "a cut by hand is spelled as the file has it, or else as it was typed" {
  expect typed_among(["-2", "9.50", "9.5"], "+9.5") == "9.50"
  expect typed_among(["-2", "10"], "9.50") == "9.50"
  expect typed_among(["2026-03-10", "2026-03-11"], "2026-03-11T00:00") == "2026-03-11"
  expect typed_among(["2026-03-10", "2026-03-11"], "2026-03-10 00:00:01") == "2026-03-10 00:00:01"
}

test "a cut by hand needs the column's form, and a record with a value on each side" {
  expect typed_among(["0", "2"], each(".5", "1,5", "1e0", "2026-03-11")) fails :wrong_form(:number)
  expect typed_among(["2026-02-01", "2026-03-11"], each("17", "2026-02-30")) fails :wrong_form(
    :date
  )
  expect typed_among(["", "1", "2"], "1.0") fails :empty_side(:below)
  expect typed_among(["", "1", "2"], "2.000000000000000000001") fails :empty_side(:at_least)
  expect typed_among([""], "1") fails :no_values
}
