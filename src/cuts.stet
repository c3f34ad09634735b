// Finds where to cut an ordered factor in two, and checks a cut that the user asks for.
import ./groups { Division, has_enough, has_value, is_large, with_value }
import ./order { Bound, Kind, Point, Scale }
import ./paradox { inspected }
import ./records { Record, Records, missing }
import ./separation { Sides, deviance }
import ./tally { Tally }

// Rounding moves a deviance by less than this for each record.
const rounding_per_record = 4e-15

// `above` counts the records at `value` too.
pub data Cut { value: Text, below: Tally, above: Tally }

pub fn Cut.sides(self) -> Sides {
  Sides { below: @below.inspected(), above: @above.inspected() }
}

// The value is one of the records', and a cut there leaves the minimum size on both sides.
pub spec fn is_possible(
  records: [Frozen<Record>],
  factor: Size,
  value: Text,
  min_size: Int,
) -> Bool {
  opaque
  value != missing
    and (any record in records { has_value(record.value, Division { factor }, value) })
    and inspected(with_value(records, Division { factor, cut: value }, "<")) >= min_size
    and inspected(with_value(records, Division { factor, cut: value }, ">=")) >= min_size
}

spec fn value_in(record: Frozen<Record>, factor: Int) -> Str {
  record.values.get(factor) else missing
}

// `known` has the records that have a value, lowest first.
spec fn are_in_order(known: [Frozen<Record>], records: [Frozen<Record>], factor: Int) -> Bool {
  is_permutation(known, records.filter(record => value_in(record, factor) != missing))
    and every later in 0..known.size {
      every earlier in 0..later {
        not order.is_below(value_in(known[later], factor), value_in(known[earlier], factor))
      }
    }
}

// A cut at a value's first record has the records before it on one side, and the rest on the other.
proof fn splits_at(
  known: [Frozen<Record>],
  records: [Frozen<Record>],
  factor: Size,
  at: Int,
  min_size: Int,
) {
  require are_in_order(known, records, factor), 0 < at < known.size
  require order.is_below(value_in(known[at - 1], factor), value_in(known[at], factor))
  require inspected(known[..at]) >= min_size, inspected(known[at..]) >= min_size
  claim is_possible(records, factor, value_in(known[at], factor), min_size)

  spec value = value_in(known[at], factor)
  spec division = Division { factor, cut: value }
  prove every record in known { value_in(record, factor) != missing }
  prove every earlier in 0..at { order.is_below(value_in(known[earlier], factor), value) } by {
    order.is_an_order(value_in(known[at - 1], factor), value_in(known[earlier], factor), value)
  }

  order.is_an_order(value, value, value)
  prove every later in at..known.size { not order.is_below(value_in(known[later], factor), value) }
  filter_parts(
    known,
    at,
    record => has_value(record.value, division, "<"),
    record => has_value(record.value, division, ">="),
  )
  same_results(known, records, factor, record => has_value(record.value, division, "<"))
  same_results(known, records, factor, record => has_value(record.value, division, ">="))
  prove any record in records { has_value(record.value, Division { factor }, value) }
}

proof fn filter_parts<T: Exact>(items: [T], at: Int, front: fn(T) -> Bool, back: fn(T) -> Bool) {
  require 0 <= at <= items.size
  require every position, item in items {
    front(item) == (position < at) and back(item) == (position >= at)
  }

  claim identical(items.filter(front), items[..at]) and identical(items.filter(back), items[at..])
}

proof fn same_results(
  known: [Frozen<Record>],
  records: [Frozen<Record>],
  factor: Int,
  is_inside: fn(Frozen<Record>) -> Bool,
) {
  require is_permutation(known, records.filter(record => value_in(record, factor) != missing))
  require every record in records {
    if is_inside(record) { value_in(record, factor) != missing }
  }

  claim inspected(known.filter(is_inside)) == inspected(records.filter(is_inside))

  groups.filter_twice(records, record => value_in(record, factor) != missing, is_inside, is_inside)
}

fn in_order(records: [Frozen<Record>], factor: Size) -> Records {
  claim are_in_order(result, records, factor)

  // Each value is parsed once, and not for every comparison.
  known = records.filter(record => record.values[factor] != missing)
  var placed = known.map(record => (Point.of(record.values[factor]), record))
  spec unsorted = placed
  prove identical(placed.map(pair => pair.1), known)
  placed.sort_with((first, second) => first.0.is_below(second.0))
  prove is_permutation(placed.map(pair => pair.1), unsorted.map(pair => pair.1))
  placed.map(pair => pair.1)
}

// Every cut that leaves the minimum size on both sides, lowest first.
pub fn possible(records: [Frozen<Record>], factor: Size, min_size: Int) -> List<Cut> {
  proved require min_size >= 1
  claim every cut in result {
    is_possible(records, factor, cut.value, min_size)
      and has_enough(cut.below, min_size)
      and has_enough(cut.above, min_size)
  }

  known = in_order(records, factor)
  total = Tally.of(known)
  var found = List<Cut>(), below = Tally {}
  for at, record in known {
    invariant tally.counts(below, known[..at])
    invariant every cut in found {
      is_possible(records, factor, cut.value, min_size)
        and has_enough(cut.below, min_size)
        and has_enough(cut.above, min_size)
    }

    value = record.values[factor]
    above = total.without(below)
    is_new = at > 0 and order.is_below(known[at - 1].values[factor], value)
    if is_new and is_large(below, min_size) and is_large(above, min_size) {
      proof splits_at(known, records, factor, at, min_size)
      found.push(Cut { value, below, above })
    }

    below.add(record.outcome)
  }

  found
}

// The cut whose sides give the most information about the result, or the first of those that tie.
pub fn sharpest(tried: [Cut]) -> Cut? {
  claim if result is some(cut) { tried.has(cut) } else { tried.is_empty() }

  unexplained = tried.map(cut => deviance(cut.below) + deviance(cut.above))
  least = try unexplained.min()
  margin = rounding_per_record * F64(tried[0].below.inspected() + tried[0].above.inspected())
  tried[
    unexplained.find_where(left => left <= least + margin) else panic("the least is among them")
  ]
}

// Why a factor can't be cut where the user said.
pub type Refusal =
  | no_values  // All of the column's cells are missing.
  | wrong_form(expected: Kind)
  | empty_side(Bound)

// The text is written like the column's values, and some record is on each side of it.
pub spec fn is_allowed(records: [Frozen<Record>], factor: Size, scale: Scale, typed: Str) -> Bool {
  scale.can_place(typed)
    and (any record in records {
      value_in(record, factor) != missing and order.is_below(value_in(record, factor), typed)
    })
    and any record in records {
      value_in(record, factor) != missing and not order.is_below(value_in(record, factor), typed)
    }
}

// The value to cut at, which is spelled as the file has it, if it does. A side may be small.
pub fn by_hand(records: [Frozen<Record>], factor: Size, scale: Scale, typed: Str) -> Text {
  claim succeeds == is_allowed(records, factor, scale, typed)
  claim if succeeds { order.is_equal(result, typed) }

  kind = scale.kind else fail Refusal.no_values
  if not scale.can_place(typed) { fail Refusal.wrong_form(kind) }

  division = Division { factor, cut: typed }
  for side in Bound.all {
    if not records.any(record => division.value_of(record.value) == side.sign) {
      fail Refusal.empty_side(side)
    }
  }

  scale.spelling(typed) else typed
}
