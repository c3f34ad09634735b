// Divides records by the value that they have for one factor, or by their side of a cut in it.
import ./order { Bound }
import ./records { Record, Records, missing }
import ./tally { Tally, counts, is_worse }

// `factor` is a position in each record's values. With a cut, it's as if the factor had just three
// values: the sign of each bound, and the missing one.
pub data Division { factor: Size, cut: Text? = none }

// They differ at most in how their cut is spelled.
pub spec fn divide_alike(first: Division, second: Division) -> Bool {
  (some(cut), some(other)) = (first.cut, second.cut) else return first == second
  first.factor == second.factor and order.is_equal(cut, other)
}

pub data Group { value: Text, records: Records, tally: Tally }

pub spec fn has_value(record: Record, division: Division, value: Str) -> Bool {
  own = record.values.get(division.factor) else return false
  cut = division.cut else return own == value
  if own == missing { return value == missing }
  value == if order.is_below(own, cut) { "<" } else { ">=" }
}

pub fn Division.value_of(self, record: Record) -> Str {
  claim every value: Text { has_value(record, self, value) == (result == value) }

  own = record.values[@factor]
  cut = @cut else return own
  if own == missing { return missing }
  if order.is_below(own, cut) { Bound.below.sign } else { Bound.at_least.sign }
}

pub spec fn with_value(
  records: [Frozen<Record>],
  division: Division,
  value: Str,
) -> [Frozen<Record>] {
  records.filter(record => has_value(record.value, division, value))
}

pub spec fn are_distinct(groups: [Group]) -> Bool {
  every i, first in groups {
    every j, second in groups { i == j or first.value != second.value }
  }
}

pub spec fn is_exact(group: Group, records: [Frozen<Record>], division: Division) -> Bool {
  identical(group.records[..], with_value(records, division, group.value))
    and counts(group.tally, group.records)
}

// No two groups have one value, none is empty, each counts just its own records, and every record
// has a group.
pub spec fn is_partition(groups: [Group], records: [Frozen<Record>], division: Division) -> Bool {
  are_distinct(groups)
    and (every group in groups {
      not group.records.is_empty() and is_exact(group, records, division)
    })
    and every record in records {
      any group in groups { has_value(record.value, division, group.value) }
    }
}

// Returns a group for each value that occurs, the missing one included.
pub fn split(records: [Frozen<Record>], division: Division) -> List<Group> {
  claim is_partition(result, records, division)

  by_value = records.group_by(record => division.value_of(record.value))
  var found = List<Group>()
  for value, members in by_value {
    invariant every key, _ in by_value {
      _rest.has(key) or any group in found { group.value == key }
    }

    invariant are_distinct(found)

    prove identical(members[..], records.filter(record => division.value_of(record.value) == value))
    proof filter_same(
      records,
      record => division.value_of(record.value) == value,
      record => has_value(record.value, division, value),
    )
    found.push(Group { value, records: members, tally: Tally.of(members) })
  }

  found
}

pub fn is_large(tally: Tally, min_size: Int) -> Bool { tally.inspected() >= min_size }

pub spec fn has_enough(tally: Tally, min_size: Int) -> Bool {
  tally.rejects + tally.passes >= min_size
}

// No small group is above a large one, and within each kind, no group is above a worse one.
pub spec fn are_worst_first(groups: [Group], min_size: Int) -> Bool {
  every below in 0..groups.size {
    every above in 0..below {
      if has_enough(groups[above].tally, min_size) == has_enough(groups[below].tally, min_size) {
        not is_worse(groups[below].tally, groups[above].tally)
      } else {
        has_enough(groups[above].tally, min_size)
      }
    }
  }
}

pub proof fn large_ones_lead(groups: [Group], min_size: Int) {
  require are_worst_first(groups, min_size)

  spec large_count = groups.count(group => has_enough(group.tally, min_size))
  claim every position, group in groups {
    has_enough(group.tally, min_size) == (position < large_count)
  }
}

// Of two groups with the same rate, the one with more results comes first.
fn comes_before(first: Group, second: Group, min_size: Int) -> Bool {
  if is_large(first.tally, min_size) != is_large(second.tally, min_size) {
    return is_large(first.tally, min_size)
  }

  if first.tally.is_worse_than(second.tally) { return true }
  if second.tally.is_worse_than(first.tally) { return false }
  if first.tally.inspected() != second.tally.inspected() {
    return first.tally.inspected() > second.tally.inspected()
  }

  first.value < second.value
}

// Puts the worst reject rate first, except that small groups come after all the large ones.
pub fn sort_worst_first(edit groups: List<Group>, min_size: Int) {
  claim is_permutation(groups, old groups)
  claim are_worst_first(groups, min_size)

  groups.sort_with((first, second) => comes_before(first, second, min_size))
}

pub proof fn filter_twice<T: Exact>(
  items: [T],
  first: fn(T) -> Bool,
  second: fn(T) -> Bool,
  both: fn(T) -> Bool,
) {
  require every item in items { both(item) == (first(item) and second(item)) }
  claim identical(items.filter(both), items.filter(first).filter(second))
}
