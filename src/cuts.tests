import ./samples { Few, repeated }

fn cut_of(lines: [Text], min_size: Int = 30) -> Text? {
  sharpest(possible(samples.dataset("n", lines).records, 0, min_size))?.value
}

test "the cut is as sharp as the minimum size allows" {
  lines = List.filled_by(100, at => "{at + 1},{if at >= 95 { "fail" } else { "pass" }}\n")
  expect cut_of(lines) == "71"
  expect cut_of(lines, 5) == "96"
  expect cut_of(lines, 50) == "51"
  expect cut_of(lines, 51) is none
}

test "of two cuts that tie, the lower is taken" {
  expect cut_of([repeated("3", 0, 30), repeated("2", 15, 15), repeated("1", 0, 30)]) == "2"
}

test "rounding doesn't break a tie" {
  (rejects, passes) = each((1, 9), (3, 4), (1, 2), (0, 10), (7, 300))
  lines = List.filled_by(60, n => repeated("{n}", rejects, passes))
  expect cut_of(lines, 3 * (rejects + passes)) == "3"
}

test "neither a missing value nor a missing result helps a side to the minimum size" {
  lines = [repeated("1", 29, 0), "1,\n", repeated("", 5, 5), repeated("2", 0, 30)]
  expect cut_of(lines) is none and cut_of(lines, 29) == "2"
}

type Reading = Int where -3 <= it <= 11
data Batch { n: Reading?, rejects: Few, passes: Few }

fn count(batches: [Batch], is_inside: fn(Int) -> Bool) -> Tally {
  inside = batches.filter(batch => batch.n is some(n) and is_inside(n))
  Tally {
    rejects: inside.sum(batch => Int(batch.rejects)),
    passes: inside.sum(batch => Int(batch.passes)),
    no_result: inside.size,
  }
}

test "the cuts and the sharpest of them are those of a slow model" (batches: List<Batch>) {
  min_size = each(1, 4, 12)
  var lines: List<Text> = [",pass\n"], expected = List<Cut>()
  for batch in batches {
    cell: Text = if batch.n is some(n) { "{n}" } else { "" }
    lines.push(repeated(cell, batch.rejects, batch.passes) + "{cell},\n")
  }

  for limit in -3..=11 {
    (below, above) = (count(batches, n => n < limit), count(batches, n => n >= limit))
    if batches.any(batch => batch.n == limit)
        and min(below.inspected(), above.inspected()) >= min_size {
      expected.push(Cut { value: "{limit}", below, above })
    }
  }

  expect possible(samples.dataset("n", lines).records, 0, min_size) == expected
  gains = expected.map(cut => samples.g_by_model([cut.below, cut.above]))
  best = gains.find_where(gain => gains.all(other => other < gain + 1e-10))
  expect sharpest(expected) == best.map(at => expected[at])
}
