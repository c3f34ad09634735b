import ./samples { Part, Value }

type Position = Int where 0 <= it < 3

test "a bookmark opens the records that have its values, or nothing if there are none" (
  parts: List<Part>,
  values: [Value; 3],
  first: Position,
) {
  // It starts from inside another slice, as it does when the list is opened from there.
  var start = Trail.new(Frozen.of(samples.of_parts(parts)), 2)
  if start.current.ranking[0].groups.is_empty() { return }  // An empty file is refused.
  start.descend(0, 0)

  factors = List.filled_by(each(0..=3), step => (first + step) % 3)
  conditions = factors.map(factor => Condition {
    column: ["LOT", "shift", "Cavity"][factor],
    value: values[factor].text,
  })

  inside = parts.filter(
    part => part.size() > 0 and factors.all(factor => part.values[factor] == values[factor])
  )
  total = start.follow(Bookmark { conditions })?.current.total
  expect total == if inside.is_empty() { none } else { samples.count(inside) }
}
