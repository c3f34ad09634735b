// What it means for a comparison to reverse, in the spec's terms and straight from the records.
// Only claims use this, and it shares no code with the search that it judges.
import ./groups { Division, has_value, with_value }
import ./records { Record, missing }

pub spec fn rejects(records: [Frozen<Record>]) -> Int {
  records.count(record => record.outcome is :reject)
}

pub spec fn passes(records: [Frozen<Record>]) -> Int {
  records.count(record => record.outcome is :pass)
}

pub spec fn inspected(records: [Frozen<Record>]) -> Int { rejects(records) + passes(records) }

pub spec fn has_higher_rate(first: [Frozen<Record>], second: [Frozen<Record>]) -> Bool {
  rejects(first) * inspected(second) > rejects(second) * inspected(first)
}

// Both sides have a result among their records with this value.
pub spec fn meet(
  first: [Frozen<Record>],
  second: [Frozen<Record>],
  within: Division,
  value: Str,
) -> Bool {
  inspected(with_value(first, within, value)) > 0
    and inspected(with_value(second, within, value)) > 0
}

// `worse` has the higher reject rate overall, and the lower one wherever the two can be compared.
pub spec fn reverses(worse: [Frozen<Record>], better: [Frozen<Record>], within: Division) -> Bool {
  has_higher_rate(worse, better)
    and (any value: Text { meet(worse, better, within, value) })
    and every value: Text {
      if meet(worse, better, within, value) {
        has_higher_rate(with_value(better, within, value), with_value(worse, within, value))
      }
    }
}

// The same, but for the records that have no value, which are a mix of them all. Since they're set
// aside, it takes two real values in which the sides can be compared.
pub spec fn reverses_where_known(
  worse: [Frozen<Record>],
  better: [Frozen<Record>],
  within: Division,
) -> Bool {
  has_higher_rate(worse, better)
    and (any one: Text {
      any other: Text {
        one != other
          and one != missing
          and other != missing
          and is_higher_at(better, worse, within, one)
          and is_higher_at(better, worse, within, other)
      }
    })
    and every value: Text {
      if value != missing and meet(worse, better, within, value) {
        is_higher_at(better, worse, within, value)
      }
    }
}

pub spec fn reverses_either_way(
  first: [Frozen<Record>],
  second: [Frozen<Record>],
  within: Division,
) -> Bool {
  reverses(first, second, within)
    or reverses(second, first, within)
    or reverses_where_known(first, second, within)
    or reverses_where_known(second, first, within)
}

// The comparison has to carry a warning. Blanks, ties and one small stray can't take that away.
pub spec fn needs_warning(
  first: [Frozen<Record>],
  second: [Frozen<Record>],
  within: Division,
  min_size: Int,
) -> Bool {
  reverses_either_way(first, second, within)
    or nearly_reverses_where_known(first, second, within, min_size)
    or nearly_reverses_where_known(second, first, within, min_size)
}

// `first` has the higher rate among the records with this value.
pub spec fn is_higher_at(
  first: [Frozen<Record>],
  second: [Frozen<Record>],
  within: Division,
  value: Str,
) -> Bool {
  has_higher_rate(with_value(first, within, value), with_value(second, within, value))
}

// Both sides have the minimum number of results among their records with this value.
pub spec fn are_large_at(
  first: [Frozen<Record>],
  second: [Frozen<Record>],
  within: Division,
  value: Str,
  min_size: Int,
) -> Bool {
  meet(first, second, within, value)
    and inspected(with_value(first, within, value)) >= min_size
    and inspected(with_value(second, within, value)) >= min_size
}

// `worse` has the higher reject rate overall, and the lower one in two large subgroups. It has the
// higher one in one subgroup at most, which is small.
pub spec fn nearly_reverses(
  worse: [Frozen<Record>],
  better: [Frozen<Record>],
  within: Division,
  min_size: Int,
) -> Bool {
  has_higher_rate(worse, better)
    and (any one: Text {
      any other: Text {
        one != other
          and are_large_at(worse, better, within, one, min_size)
          and is_higher_at(better, worse, within, one)
          and are_large_at(worse, better, within, other, min_size)
          and is_higher_at(better, worse, within, other)
      }
    })
    and every stray: Text {
      if is_higher_at(worse, better, within, stray) {
        not are_large_at(worse, better, within, stray, min_size) and every other: Text {
          other == stray or not is_higher_at(worse, better, within, other)
        }
      }
    }
}

// The same, but for the records that have no value.
pub spec fn nearly_reverses_where_known(
  worse: [Frozen<Record>],
  better: [Frozen<Record>],
  within: Division,
  min_size: Int,
) -> Bool {
  has_higher_rate(worse, better)
    and (any one: Text {
      any other: Text {
        one != other
          and one != missing
          and other != missing
          and are_large_at(worse, better, within, one, min_size)
          and is_higher_at(better, worse, within, one)
          and are_large_at(worse, better, within, other, min_size)
          and is_higher_at(better, worse, within, other)
      }
    })
    and every stray: Text {
      if stray != missing and is_higher_at(worse, better, within, stray) {
        not are_large_at(worse, better, within, stray, min_size) and every other: Text {
          other == stray or other == missing or not is_higher_at(worse, better, within, other)
        }
      }
    }
}

pub spec fn without_value(
  records: [Frozen<Record>],
  division: Division,
  value: Str,
) -> [Frozen<Record>] {
  records.filter(record => not has_value(record.value, division, value))
}

// Each side of a reversal is the worse one somewhere and the better one somewhere else.
pub proof fn both_sides_are_mixed(
  first: [Frozen<Record>],
  second: [Frozen<Record>],
  within: Division,
  min_size: Int,
) {
  claim if needs_warning(first, second, within, min_size) {
    rejects(first) > 0 and passes(first) > 0 and rejects(second) > 0 and passes(second) > 0
  }

  prove every value: Text {
    rejects(with_value(first, within, value)) <= rejects(first)
      and passes(with_value(first, within, value)) <= passes(first)
      and rejects(with_value(second, within, value)) <= rejects(second)
      and passes(with_value(second, within, value)) <= passes(second)
  }
}

pub proof fn spelling_is_ignored(
  first: [Frozen<Record>],
  second: [Frozen<Record>],
  within: Division,
  min_size: Int,
) {
  claim every other: Division {
    if groups.divide_alike(within, other) and needs_warning(first, second, other, min_size) {
      needs_warning(first, second, within, min_size)
    }
  } by {
    have_same_groups(first, within, other)
    have_same_groups(second, within, other)
  }
}

proof fn have_same_groups(records: [Frozen<Record>], one: Division, other: Division) {
  require groups.divide_alike(one, other)
  claim every value: Text {
    identical(with_value(records, one, value), with_value(records, other, value))
  }
}

// A group and the rest add up to the whole, overall and in each subgroup.
pub proof fn rest_adds_up(
  records: [Frozen<Record>],
  division: Division,
  value: Str,
  within: Division,
  part: Str,
) {
  spec own = with_value(records, division, value)
  spec rest = without_value(records, division, value)
  claim rejects(own) + rejects(rest) == rejects(records)
  claim passes(own) + passes(rest) == passes(records)
  claim rejects(with_value(own, within, part)) + rejects(with_value(rest, within, part))
    == rejects(with_value(records, within, part))
  claim passes(with_value(own, within, part)) + passes(with_value(rest, within, part))
    == passes(with_value(records, within, part))
}

pub proof fn count_one_more(records: [Frozen<Record>], at: Int, within: Division) {
  require 0 <= at < records.size
  claim every value: Text {
    rejects(with_value(records[..at + 1], within, value))
        == rejects(with_value(records[..at], within, value))
          + Int(has_value(records[at].value, within, value) and records[at].outcome is :reject)
      and passes(with_value(records[..at + 1], within, value))
        == passes(with_value(records[..at], within, value))
          + Int(has_value(records[at].value, within, value) and records[at].outcome is :pass)
  }
}
