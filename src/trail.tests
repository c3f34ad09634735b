import random
import ./order { Bound }
import ./samples { Part, Value }
import ./tally { Tally }

type Position = Int where 0 <= it < 3

test "a bookmark opens the records that have its values, or nothing if there are none" (
  parts: List<Part>,
  values: [Value; 3],
  first: Position,
) {
  // It starts from inside another slice, as it does when the list is opened from there.
  var start = Trail.new(Frozen.of(samples.of_parts(parts)), 2)
  if start.current.ranking[0].groups.is_empty() { return }  // An empty file is refused.
  start.descend(0, 0)

  factors = List.filled_by(each(0..=3), step => (first + step) % 3)
  conditions = factors.map(factor => Condition {
    column: ["LOT", "shift", "Cavity"][factor],
    value: values[factor].text,
  })

  inside = parts.filter(
    part => part.size() > 0 and factors.all(factor => part.values[factor] == values[factor])
  )
  total = start.follow(Bookmark { conditions })?.current.total
  expect total == if inside.is_empty() { none } else { samples.count(inside) }
}

fn is_met(condition: Condition, cell: Str) -> Bool {
  bound = condition.bound else return cell == condition.value
  (some(reading), some(limit)) = (cell.to_int(), condition.value.to_int()) else return false
  if bound is :below { reading < limit } else { reading >= limit }
}

test "a bookmark opens the records within all its bounds, or nothing if there are none" {
  var rng = random.new(13), opened_count = 0
  for _ in 0..300 {
    var conditions = List<Condition>()
    for _ in 0..rng.between(1, 3) {
      column = ["temp", "gap"][rng.below(2)]
      conditions.push(Condition {
        column,
        value: "{rng.between(-2, 11)}",
        bound: Bound.all[rng.below(2)],
      })
    }

    if rng.below(2) == 0 {
      conditions.push(Condition { column: "temp", value: ["", "9"][rng.below(2)] })
    }

    dataset = samples.tangled_readings(edit rng)
    inside = dataset.records.filter(record => conditions.all(condition => {
      is_met(condition, record.values[if condition.column == "temp" { 0 } else { 2 }])
    }))

    total = Trail.new(Frozen.of(dataset), 10).follow(Bookmark { conditions })?.current.total
    expect total == if inside.is_empty() { none } else { Tally.of(inside) }
    opened_count += Int(total is not none)
  }

  expect 100 < opened_count < 250
}

test "a bound can't be counted in a column that isn't ordered, or is of another kind" {
  (value, ordered) = each(("2026-03-13", List<Text>()), ("17", ["date"]), ("", ["date"]))
  start = Trail.new(Frozen.of(samples.dataset("date", samples.march(13), ordered)), 30)
  condition = Condition { column: "date", value, bound: each(Bound.all) }
  expect start.follow(Bookmark { conditions: [condition] }) is none
}
