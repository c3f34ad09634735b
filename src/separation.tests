import random
import ./samples { g_by_model }

fn counts(rejects: Size, inspected: Size) -> Tally {
  Tally { rejects, passes: inspected - rejects }
}

fn gain_of(tallies: [Tally]) -> F64 {
  :measured(gain) = measure(tallies, 30) else panic("it wasn't measured")
  gain
}

test "the gain is G less the allowance for chance" {
  // G is 12.972, the percentile is taken as 3.747, and Williams's correction is 1.013.
  expect (gain_of([counts(30, 100), counts(10, 100)]) - 9.1756).abs() < 0.001
}

test "a sharper division gains more" {
  expect gain_of([counts(40, 100), counts(0, 100)]) > gain_of([counts(30, 100), counts(10, 100)])
  expect gain_of([counts(20, 100), counts(20, 100)]) < 0.0
}

test "it takes two large groups, and both kinds of result" {
  expect measure([counts(0, 30), counts(30, 30)], 30) is :measured(_)
  expect measure([counts(0, 30), counts(29, 29)], 30) is :too_few_groups
  expect measure([counts(0, 30), Tally { rejects: 29, no_result: 9 }], 30) is :too_few_groups
  expect measure([counts(0, 30), counts(0, 30), counts(29, 29)], 30) is :all_alike
}

test "a factor that makes no difference seldom seems to, however many values it has" {
  group_count = each(2, 8, 100)
  var rng = random.new(7), false_alarms = 0
  for _ in 0..100 {
    var tallies = List<Tally>()
    for _ in 0..group_count {
      var rejects = 0
      for _ in 0..40 {
        if rng.below(100) < 3 { rejects += 1 }
      }

      tallies.push(counts(rejects, 40))
    }

    if measure(tallies, 30) is :measured(gain) and gain > 0.0 { false_alarms += 1 }
  }

  expect false_alarms <= 10
}

test "a perfect division scores nearly 100" {
  halves = [counts(500, 500), counts(0, 500)]
  expect measure(halves, 30).describe(counts(500, 1000)) == "separation 99.7"
}

// Groups of these sizes, where each record is as likely as any other to be one of the rejects.
fn by_chance(sizes: [Int], rejects: Int, edit rng: random.Rng) -> List<Tally> {
  var records_left = sizes.sum(), rejects_left = rejects, tallies = List<Tally>()
  for size in sizes {
    var tally = Tally {}
    for _ in 0..size {
      is_reject = rng.below(records_left) < rejects_left
      tally.add(if is_reject { :reject } else { :pass })
      rejects_left -= Int(is_reject)
      records_left -= 1
    }

    tallies.push(tally)
  }

  tallies
}

// Too high an allowance hides a real cause, and too low a one blames an innocent factor.
test "chance reaches the allowance about one time in twenty, whatever the groups and the rate" {
  group_count = each(2, 5, 40, 200)
  per_thousand = each(1, 5, 20, 60, 400, 995)
  var rng = random.new(8), sizes = List<Int>()
  largest = each(30, 30 + 4000 / group_count)
  for _ in 0..group_count { sizes.push(rng.between(30, largest)) }
  rejects = (sizes.sum() * per_thousand / 1000).clamp(1, sizes.sum() - 1)

  sample = by_chance(sizes, rejects, edit rng)
  allowance = g_by_model(sample) - gain_of(sample)
  var reached = 0, passed = 0
  for _ in 0..1000 {
    g = g_by_model(by_chance(sizes, rejects, edit rng))
    reached += Int(g > allowance - 0.0001)
    passed += Int(g > allowance + 0.0001)
  }

  // The two differ where few rejects leave G only a few values.
  expect reached >= 20 and passed <= 90
}

fn together(tallies: [Tally]) -> Tally {
  counts(tallies.sum(tally => tally.rejects), tallies.sum(tally => tally.inspected()))
}

// The rows of the best cut between these stretches. The last tally is the missing value's.
fn best_rows(tallies: [Tally]) -> List<Tally> {
  last = tallies.size - 1
  ways: List<List<Tally>> = List.filled_by(last - 1, at => {
    [together(tallies[..at + 1]), together(tallies[at + 1..last]), tallies[last]]
  })

  ways.max_by(rows => g_by_model(rows)) else panic("there's a cut")
}

test "the best of many cuts reaches its allowance about one time in twenty" {
  stretch_count = each(3, 40)
  per_thousand = each(3, 60, 500, 980)
  var rng = random.new(10), sizes = List<Int>()
  for _ in 0..stretch_count { sizes.push(rng.between(30, 90)) }
  tried = List.filled_by(stretch_count - 1, at => Sides {
    below: sizes[..at + 1].sum(),
    above: sizes[at + 1..].sum(),
  })

  sizes.push(each(0, 500))
  rejects = max(sizes.sum() * per_thousand / 1000, 1)

  sample = best_rows(by_chance(sizes, rejects, edit rng))
  :measured(gain) = measure(sample, 30, tried) else panic("it wasn't measured")
  allowance = g_by_model(sample) - gain
  var reached = 0, passed = 0
  for _ in 0..1000 {
    g = g_by_model(best_rows(by_chance(sizes, rejects, edit rng)))
    reached += Int(g > allowance - 0.0001)
    passed += Int(g > allowance + 0.0001)
  }

  expect reached >= 20 and passed <= 90
}

test "a small group of missing values has no effect on a cut's separation" (rejects: samples.Few) {
  sides: List<Tally> = [counts(20, 40), counts(3, 80)]
  tried = [Sides { below: 40, above: 80 }, Sides { below: 80, above: 40 }]
  expect measure(sides + [counts(rejects, 29)], 30, tried) == measure(sides, 30, tried)
}

test "a result that chance always gives is put down to chance, wherever it falls" {
  var tallies = List.filled(each(2, 7, 50), counts(0, 30))
  for position in 0..tallies.size {
    tallies[position] = counts(1, 30)
    expect gain_of(tallies) <= 0.0
    tallies[position] = counts(0, 30)
  }
}
