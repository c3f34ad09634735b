import random
import ./order { Bound }
import ./samples

// Some of these can't be counted, or can't follow the steps before them.
fn any_condition(edit rng: random.Rng) -> Condition {
  column = ["temp", "TEMP", "gap", "gap", "press", "mold"][rng.below(6)]
  value = ["", "0", "1", "2", "9", "10", "2026-03-01"][rng.below(7)]
  bounds: List<Bound?> = [none, none, :below, :at_least]
  Condition { column, value, bound: bounds[rng.below(4)] }
}

// Only temp and gap take bounds, a value uses its factor up, and some record has to be left.
fn can_be_counted(dataset: Dataset, bookmark: Bookmark) -> Bool {
  var inside = copy dataset.records, fixed = Set<Int>()
  for condition in bookmark.conditions {
    factor = dataset.factors.find(condition.column.lower_ascii()) else return false
    if fixed.has(factor) or (factor == 1 and condition.bound is not none) { return false }
    if condition.bound is none { fixed.add(factor) }
    inside.retain(record => samples.is_met(condition, record.values[factor]))
  }

  not inside.is_empty()
}

test "an outline has the counts, steps and warnings that opening its bookmark shows" {
  var rng = random.new(25), deep_count = 0, warned_count = 0
  for _ in 0..40 {
    start = Trail.new(Frozen.of(samples.tangled_readings(edit rng)), 3)
    var survey = Survey.new(start)
    for _ in 0..40 {
      var bookmark = Bookmark { conditions: [] }
      for _ in 0..rng.below(4) { bookmark.conditions.push(any_condition(edit rng)) }

      found = survey.look_up(bookmark)
      expect (found is not none) == can_be_counted(start.dataset.value, bookmark)
      choices = found else continue
      (outline, way) = (survey.outline(choices), start.follow(choices))
      expect outline.choices == way.current.choices
      expect outline.total == way.current.total
      for depth, step in way.steps {
        fork = outline.forks[depth]
        expect fork.value_row == step.value_row and fork.breakdown.cut == step.breakdown().cut
        expect fork.breakdown.groups == step.breakdown().groups
        expect fork.breakdown.reversals == step.breakdown().reversals
        deep_count += Int(depth > 0)
        warned_count += Int(not fork.breakdown.reversals[fork.value_row].is_empty())
      }
    }
  }

  expect deep_count > 50 and warned_count > 50
}
