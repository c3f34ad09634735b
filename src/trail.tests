import random
import ./bookmarks { Bookmark, Condition }
import ./order { Bound }
import ./samples { Part, Value }
import ./survey { Survey }
import ./tally { Tally }

// The counts of the slice that a bookmark opens, if it opens one.
fn Trail.total_at(self, conditions: [Condition]) -> Tally? {
  var survey = Survey.new(self)
  @follow(try survey.look_up(Bookmark { conditions })).current.total
}

type Position = Int where 0 <= it < 3

test "a bookmark opens the records that have its values, or nothing if there are none" (
  parts: List<Part>,
  values: [Value; 3],
  first: Position,
) {
  // It starts from inside another slice, as it does when the list is opened from there.
  var start = Trail.new(Frozen.of(samples.of_parts(parts)), 2)
  if start.current.ranking[0].groups.is_empty() { return }  // An empty file is refused.
  start.descend(0, 0)

  factors = List.filled_by(each(0..=3), step => (first + step) % 3)
  conditions = factors.map(factor => Condition {
    column: ["LOT", "shift", "Cavity"][factor],
    value: values[factor].text,
  })

  inside = parts.filter(
    part => part.size() > 0 and factors.all(factor => part.values[factor] == values[factor])
  )
  total = start.total_at(conditions)
  expect total == if inside.is_empty() { none } else { samples.count(inside) }
}

test "a bookmark opens the records within all its bounds, or nothing if there are none" {
  var rng = random.new(13), opened_count = 0
  for _ in 0..300 {
    var conditions = List<Condition>()
    for _ in 0..rng.between(1, 3) {
      column = ["temp", "gap"][rng.below(2)]
      conditions.push(Condition {
        column,
        value: "{rng.between(-2, 11)}",
        bound: Bound.all[rng.below(2)],
      })
    }

    if rng.below(2) == 0 {
      conditions.push(Condition { column: "temp", value: ["", "9"][rng.below(2)] })
    }

    dataset = samples.tangled_readings(edit rng)
    inside = dataset.records.filter(record => conditions.all(condition => {
      samples.is_met(condition, record.values[if condition.column == "temp" { 0 } else { 2 }])
    }))

    total = Trail.new(Frozen.of(dataset), 10).total_at(conditions)
    expect total == if inside.is_empty() { none } else { Tally.of(inside) }
    opened_count += Int(total is not none)
  }

  expect 100 < opened_count < 250
}

test "a bound can't be counted in a column that isn't ordered, or is of another kind" {
  (value, ordered) = each(("2026-03-13", List<Text>()), ("17", ["date"]), ("", ["date"]))
  start = Trail.new(Frozen.of(samples.dataset("date", samples.march(13), ordered)), 30)
  condition = Condition { column: "date", value, bound: each(Bound.all) }
  expect start.total_at([condition]) is none
}

test "each slice keeps its own cuts by hand, whatever is typed and wherever I go" {
  var rng = random.new(19), made_count = 0, refused_count = 0
  for _ in 0..30 {
    dataset = samples.tangled_readings(edit rng)
    var way = Trail.new(Frozen.of(dataset), 10)
    var levels: List<Map<Size, Text>> = [Map()]
    for _ in 0..30 {
      factor: Size = [0, 2][rng.below(2)]
      match rng.below(8) {
        0 | 1 => if not way.current.ranking.is_empty() {
          way.descend(rng.below(way.current.ranking.size), 0)
          levels.push(Map())
        }
        2 | 3 => if way.ascend() is not none { _ = levels.pop() }
        4 => {
          way.cut(factor, "")
          _ = levels[levels.size - 1].swap_remove(factor)
        }
        else => {
          limit = rng.between(-2, 11)
          readings = slices.members_of(dataset, way.current.choices)
            .filter_map(record => record.values[factor].to_int())
          if readings.any(own => own < limit) and readings.any(own => own >= limit) {
            way.cut(factor, "{limit}")
            levels[levels.size - 1][factor] = "{limit}"
            made_count += 1
          } else {
            expect way.cut(factor, "{limit}") fails :empty_side(_)
            refused_count += 1
          }
        }
      }

      by_program = slices.analyze(dataset, way.current.choices, 10)
      for breakdown in by_program.ranking {
        expected: Text? = levels[levels.size - 1].get(breakdown.factor) else breakdown.cut
        expect samples.breakdown_of(way.current.value, breakdown.factor).cut == expected
      }
    }
  }

  expect made_count > 100 and refused_count > 100
}
