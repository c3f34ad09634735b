import random

fn counts(rejects: Size, inspected: Size) -> Tally {
  Tally { rejects, passes: inspected - rejects }
}

fn gain_of(tallies: [Tally]) -> F64 {
  :measured(gain) = measure(tallies, 30) else panic("it wasn't measured")
  gain
}

test "the gain is G less the allowance for chance" {
  // G is 12.972, the percentile is taken as 3.747, and Williams's correction is 1.013.
  expect (gain_of([counts(30, 100), counts(10, 100)]) - 9.1756).abs() < 0.001
}

test "a sharper division gains more" {
  expect gain_of([counts(40, 100), counts(0, 100)]) > gain_of([counts(30, 100), counts(10, 100)])
  expect gain_of([counts(20, 100), counts(20, 100)]) < 0.0
}

test "it takes two large groups, and both kinds of result" {
  expect measure([counts(0, 30), counts(30, 30)], 30) is :measured(_)
  expect measure([counts(0, 30), counts(29, 29)], 30) is :too_few_groups
  expect measure([counts(0, 30), Tally { rejects: 29, no_result: 9 }], 30) is :too_few_groups
  expect measure([counts(0, 30), counts(0, 30), counts(29, 29)], 30) is :all_alike
}

test "a factor that makes no difference seldom seems to, however many values it has" {
  group_count = each(2, 8, 100)
  var rng = random.new(7), false_alarms = 0
  for _ in 0..100 {
    var tallies = List<Tally>()
    for _ in 0..group_count {
      var rejects = 0
      for _ in 0..40 {
        if rng.below(100) < 3 { rejects += 1 }
      }

      tallies.push(counts(rejects, 40))
    }

    if measure(tallies, 30) is :measured(gain) and gain > 0.0 { false_alarms += 1 }
  }

  expect false_alarms <= 10
}

test "a perfect division scores nearly 100" {
  halves = [counts(500, 500), counts(0, 500)]
  expect measure(halves, 30).describe(counts(500, 1000)) == "separation 99.7"
}
