// Counts one side of a comparison, so that comparing it again needn't go through its records.
import ./groups { Division, with_value }
import ./paradox
import ./records { Record }
import ./tally { Tally }

// One side of a comparison, counted as a whole and by the values of another factor.
pub data Side { total: Tally, parts: Map<Text, Tally> }

pub spec fn matches(tally: Tally, records: [Frozen<Record>]) -> Bool {
  tally.rejects == paradox.rejects(records) and tally.passes == paradox.passes(records)
}

pub spec fn matches_part(
  side: Side,
  records: [Frozen<Record>],
  within: Division,
  value: Str,
) -> Bool {
  if side.parts.get(value) is some(tally) {
    matches(tally, with_value(records, within, value))
  } else {
    paradox.inspected(with_value(records, within, value)) == 0
  }
}

pub spec fn describes(side: Side, records: [Frozen<Record>], within: Division) -> Bool {
  matches(side.total, records) and every value: Text { matches_part(side, records, within, value) }
}

// The same, but only for the subgroups that `own` has.
pub spec fn describes_beside(
  side: Side,
  records: [Frozen<Record>],
  within: Division,
  own: Side,
) -> Bool {
  matches(side.total, records) and every value: Text {
    if own.parts.has(value) { matches_part(side, records, within, value) }
  }
}

pub fn Side.of(records: [Frozen<Record>], within: Division) -> Side {
  claim describes(result, records, within)

  var parts = Map<Text, Tally>()
  for at, record in records {
    invariant every value: Text {
      matches_part(Side { total: Tally {}, parts }, records[..at], within, value)
    }

    proof paradox.count_one_more(records, at, within)
    parts.get_or_insert(within.value_of(record.value), Tally {}).add(record.outcome)
  }

  Side { total: Tally.of(records), parts }
}

pub fn Side.part(self, value: Str) -> Tally { @parts.get(value) else Tally {} }

// What's left of this side without `own`. It has only the subgroups that `own` has, since the two
// can't be compared in any other.
pub fn Side.without(self, own: Side) -> Side {
  claim result.total == @total.without(own.total)
  claim every value: Text {
    if own.parts.get(value) is some(tally) {
      result.parts.get(value) == @part(value).without(tally)
    } else {
      not result.parts.has(value)
    }
  }

  var parts = Map<Text, Tally>()
  for value, tally in own.parts { parts[value] = @part(value).without(tally) }
  Side { total: @total.without(own.total), parts }
}

pub fn are_comparable(first: Tally, second: Tally) -> Bool {
  first.inspected() > 0 and second.inspected() > 0
}
