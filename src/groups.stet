// Divides records by the value that they have for one factor.
import ./records { Record, Records }
import ./tally { Tally, counts }

pub data Group { value: Text, records: Records, tally: Tally }

pub spec fn has_value(record: Record, factor: Int, value: Str) -> Bool {
  record.values.get(factor) == value
}

pub spec fn with_value(records: [Frozen<Record>], factor: Int, value: Str) -> [Frozen<Record>] {
  records.filter(record => has_value(record.value, factor, value))
}

pub spec fn are_distinct(groups: [Group]) -> Bool {
  every i, first in groups {
    every j, second in groups { i == j or first.value != second.value }
  }
}

pub spec fn is_exact(group: Group, records: [Frozen<Record>], factor: Int) -> Bool {
  identical(group.records[..], with_value(records, factor, group.value))
    and counts(group.tally, group.records)
}

// No two groups have one value, each counts just its own records, and every record has a group.
pub spec fn divide(groups: [Group], records: [Frozen<Record>], factor: Int) -> Bool {
  are_distinct(groups)
    and (every group in groups { is_exact(group, records, factor) })
    and every record in records {
      any group in groups { has_value(record.value, factor, group.value) }
    }
}

// Returns a group for each value that occurs, the missing one included. `factor` is a position in
// each record's values.
pub fn split(records: [Frozen<Record>], factor: Size) -> List<Group> {
  claim divide(result, records, factor)

  by_value = records.group_by(record => record.values[factor])
  var found = List<Group>()
  for value, members in by_value {
    invariant every key, _ in by_value {
      _rest.has(key) or any group in found { group.value == key }
    }

    invariant are_distinct(found)

    prove identical(members[..], records.filter(record => record.values[factor] == value))
    proof filter_same(
      records,
      record => record.values[factor] == value,
      record => has_value(record.value, factor, value),
    )
    found.push(Group { value, records: members, tally: Tally.of(members) })
  }

  found
}

pub fn is_large(tally: Tally, min_size: Int) -> Bool { tally.inspected() >= min_size }

// Puts the worst reject rate first, except that small groups come after all the large ones.
pub fn sort_worst_first(edit groups: List<Group>, min_size: Int) {
  claim is_permutation(groups, old groups)

  groups.sort_by(
    group => (
      not is_large(group.tally, min_size),
      -(group.tally.estimate()?.rate else -1.0),
      -group.tally.inspected(),
      group.value[..],
    )
  )
}
