// Divides records by the value that they have for one factor.
import ./records { Record, Records }
import ./tally { Tally }

pub data Group { value: Text, records: Records, tally: Tally }

// Returns a group for each value that occurs, the missing one included. `factor` is a position in
// each record's values.
pub fn split(records: [Frozen<Record>], factor: Size) -> List<Group> {
  records
    .group_by(record => record.values[factor])
    .map((value, members) => Group { value, records: members, tally: Tally.of(members) })
}

pub fn is_large(tally: Tally, min_size: Int) -> Bool { tally.inspected() >= min_size }

// Puts the worst reject rate first, except that small groups come after all the large ones.
pub fn sort_worst_first(edit groups: List<Group>, min_size: Int) {
  groups.sort_by(
    group => (
      not is_large(group.tally, min_size),
      -(group.tally.estimate()?.rate else -1.0),
      -group.tally.inspected(),
      group.value[..],
    )
  )
}
