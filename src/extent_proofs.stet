// Only proofs use this. It says what paradox.stet does, but of sides that have been counted, and
// then shows that the two agree.
part of extents

spec fn is_worse_at(first: Side, second: Side, value: Str) -> Bool {
  first.parts.get(value) is some(own)
    and second.parts.get(value) is some(other)
    and is_worse(own, other)
}

spec fn is_worse_where_large(first: Side, second: Side, value: Str, min_size: Int) -> Bool {
  first.parts.get(value) is some(own)
    and second.parts.get(value) is some(other)
    and is_worse(own, other)
    and has_enough(own, min_size)
    and has_enough(other, min_size)
}

spec fn is_tied_at(first: Side, second: Side, value: Str) -> Bool {
  first.parts.get(value) is some(own)
    and second.parts.get(value) is some(other)
    and has_enough(own, 1)
    and has_enough(other, 1)
    and not is_worse(own, other)
    and not is_worse(other, own)
}

// `paradox.reverses`, for records that have been counted.
spec fn sides_reverse(worse: Side, better: Side) -> Bool {
  is_worse(worse.total, better.total)
    and (any value, tally in worse.parts {
      better.parts.get(value) is some(other) and is_worse(other, tally)
    })
    and every value, tally in worse.parts {
      if better.parts.get(value) is some(other)
          and tally.rejects + tally.passes > 0
          and other.rejects + other.passes > 0 {
        is_worse(other, tally)
      }
    }
}

// `paradox.reverses_where_known`, for records that have been counted.
spec fn sides_reverse_where_known(worse: Side, better: Side) -> Bool {
  is_worse(worse.total, better.total)
    and (any one: Text {
      any other: Text {
        one != other
          and one != missing
          and other != missing
          and is_worse_at(better, worse, one)
          and is_worse_at(better, worse, other)
      }
    })
    and every value, tally in worse.parts {
      if value != missing
          and better.parts.get(value) is some(other)
          and tally.rejects + tally.passes > 0
          and other.rejects + other.passes > 0 {
        is_worse(other, tally)
      }
    }
}

// `paradox.nearly_reverses`, for records that have been counted.
spec fn sides_nearly_reverse(worse: Side, better: Side, min_size: Int) -> Bool {
  is_worse(worse.total, better.total)
    and (any one: Text {
      any other: Text {
        one != other
          and is_worse_where_large(better, worse, one, min_size)
          and is_worse_where_large(better, worse, other, min_size)
      }
    })
    and every stray: Text {
      if is_worse_at(worse, better, stray) {
        not is_worse_where_large(worse, better, stray, min_size)
          and every other: Text { other == stray or not is_worse_at(worse, better, other) }
      }
    }
}

// `paradox.nearly_reverses_where_known`, for records that have been counted.
spec fn sides_nearly_reverse_where_known(worse: Side, better: Side, min_size: Int) -> Bool {
  is_worse(worse.total, better.total)
    and (any one: Text {
      any other: Text {
        one != other
          and one != missing
          and other != missing
          and is_worse_where_large(better, worse, one, min_size)
          and is_worse_where_large(better, worse, other, min_size)
      }
    })
    and every stray: Text {
      if stray != missing and is_worse_at(worse, better, stray) {
        not is_worse_where_large(worse, better, stray, min_size) and every other: Text {
          other == stray or other == missing or not is_worse_at(worse, better, other)
        }
      }
    }
}

// Sides that count real records are large if any of their subgroups is.
spec fn are_large_overall(first: Side, second: Side, min_size: Int) -> Bool {
  has_enough(first.total, min_size) and has_enough(second.total, min_size)
}

spec fn sides_need_warning(worse: Side, better: Side, min_size: Int) -> Bool {
  sides_reverse(worse, better)
    or sides_reverse_where_known(worse, better)
    or (sides_nearly_reverse_where_known(worse, better, min_size)
      and are_large_overall(worse, better, min_size))
}

// `has_extent`, for records that have been counted.
spec fn sides_have_extent(worse: Side, better: Side, extent: Extent, min_size: Int) -> Bool {
  has_large = any value: Text { is_worse_where_large(better, worse, value, min_size) }
  has_large_known = any value: Text {
    value != missing and is_worse_where_large(better, worse, value, min_size)
  }

  match extent {
    :everywhere => sides_reverse(worse, better) and has_large
    :where_known => sides_reverse_where_known(worse, better) and has_large_known
    :where_large => sides_nearly_reverse(worse, better, min_size)
    :where_large_known => sides_nearly_reverse_where_known(worse, better, min_size)
    :everywhere_thin => sides_reverse(worse, better) and not has_large
    :where_known_thin => sides_reverse_where_known(worse, better) and not has_large_known
  }
}

spec fn sides_show(found: Finding?, own: Side, rival: Side, min_size: Int) -> Bool {
  opaque
  match found {
    some(shown) if shown.looks_worse => sides_have_extent(own, rival, shown.extent, min_size)
    some(shown) => sides_have_extent(rival, own, shown.extent, min_size)
    none =>
      not sides_need_warning(own, rival, min_size) and not sides_need_warning(rival, own, min_size)
  }
}

// The rules only ask whether a count is none, one or more.
spec fn counts_to_two(count: Int, is_counted: fn(Str) -> Bool) -> Bool {
  (count >= 1) == (any one: Text { is_counted(one) })
    and (count >= 2) == any one: Text {
      any other: Text { one != other and is_counted(one) and is_counted(other) }
    }
}

// `found` counts the subgroups whose values have been seen.
spec fn counts_seen(
  found: Subgroups,
  worse: Side,
  better: Side,
  min_size: Int,
  is_seen: fn(Str) -> Bool,
) -> Bool {
  counts_to_two(found.reversed, value => is_seen(value) and is_worse_at(better, worse, value))
    and counts_to_two(found.tied, value => is_seen(value) and is_tied_at(worse, better, value))
    and counts_to_two(found.held, value => is_seen(value) and is_worse_at(worse, better, value))
    and counts_to_two(
      found.large_reversed,
      value => is_seen(value) and is_worse_where_large(better, worse, value, min_size),
    )
    and counts_to_two(
      found.large_held,
      value => is_seen(value) and is_worse_where_large(worse, better, value, min_size),
    )
}

spec fn counts_known(found: Subgroups, worse: Side, better: Side, min_size: Int) -> Bool {
  opaque
  counts_seen(found, worse, better, min_size, value => value != missing)
}

spec fn counts_all(found: Subgroups, worse: Side, better: Side, min_size: Int) -> Bool {
  opaque
  counts_seen(found, worse, better, min_size, _ => true)
}

proof fn count_missing_too(count: Size, is_counted: fn(Str) -> Bool) {
  require counts_to_two(count, value => value != missing and is_counted(value))
  claim counts_to_two(count + Int(is_counted(missing)), is_counted)
}

// The first two rules of `extent_of` are exact.
proof fn all_decide(all: Subgroups, worse: Side, better: Side, min_size: Int) {
  require is_worse(worse.total, better.total), counts_all(all, worse, better, min_size)
  claim (all.all_reverse() and all.reversed >= 1) == sides_reverse(worse, better)
  claim all.nearly_all_reverse() == sides_nearly_reverse(worse, better, min_size)
  claim (all.large_reversed > 0)
    == any value: Text { is_worse_where_large(better, worse, value, min_size) }
}

// So are the last two.
proof fn known_decide(known: Subgroups, worse: Side, better: Side, min_size: Int) {
  require is_worse(worse.total, better.total), counts_known(known, worse, better, min_size)
  claim (known.all_reverse() and known.reversed >= 2) == sides_reverse_where_known(worse, better)
  claim known.nearly_all_reverse() == sides_nearly_reverse_where_known(worse, better, min_size)
  claim (known.large_reversed > 0) == any value: Text {
    value != missing and is_worse_where_large(better, worse, value, min_size)
  }
}

// The two sides count these records, at least in each subgroup where both have results.
spec fn are_counted(
  first: Side,
  first_records: [Frozen<Record>],
  second: Side,
  second_records: [Frozen<Record>],
  within: Division,
) -> Bool {
  matches(first.total, first_records)
    and matches(second.total, second_records)
    and every value: Text {
      if first.parts.get(value) is some(own) and second.parts.get(value) is some(other) {
        matches(own, with_value(first_records, within, value))
          and matches(other, with_value(second_records, within, value))
      } else {
        not paradox.meet(first_records, second_records, within, value)
      }
    }
}

// In each subgroup, the counts compare as the records do.
proof fn counts_compare(
  worse: Side,
  worse_records: [Frozen<Record>],
  better: Side,
  better_records: [Frozen<Record>],
  within: Division,
  min_size: Int,
) {
  require are_counted(worse, worse_records, better, better_records, within)
  claim every value: Text {
    is_worse_at(worse, better, value)
        == paradox.is_higher_at(worse_records, better_records, within, value)
      and is_worse_at(better, worse, value)
        == paradox.is_higher_at(better_records, worse_records, within, value)
  }

  claim every value: Text {
    is_worse_where_large(worse, better, value, min_size)
        == (is_worse_at(worse, better, value)
          and paradox.are_large_at(worse_records, better_records, within, value, min_size))
      and is_worse_where_large(better, worse, value, min_size)
        == (is_worse_at(better, worse, value)
          and paradox.are_large_at(worse_records, better_records, within, value, min_size))
  }

  claim every value: Text {
    paradox.inspected(with_value(worse_records, within, value)) <= paradox.inspected(worse_records)
      and paradox.inspected(with_value(better_records, within, value))
        <= paradox.inspected(better_records)
  }
}

proof fn counts_show_near_reversal(
  worse: Side,
  worse_records: [Frozen<Record>],
  better: Side,
  better_records: [Frozen<Record>],
  within: Division,
  min_size: Int,
) {
  require are_counted(worse, worse_records, better, better_records, within)
  claim sides_nearly_reverse_where_known(worse, better, min_size)
    == paradox.nearly_reverses_where_known(worse_records, better_records, within, min_size)
  claim if sides_nearly_reverse_where_known(worse, better, min_size) {
    are_large_overall(worse, better, min_size)
  }

  counts_compare(worse, worse_records, better, better_records, within, min_size)
}

proof fn counts_show_extent(
  worse: Side,
  worse_records: [Frozen<Record>],
  better: Side,
  better_records: [Frozen<Record>],
  within: Division,
  extent: Extent,
  min_size: Int,
) {
  require are_counted(worse, worse_records, better, better_records, within)
  require sides_have_extent(worse, better, extent, min_size)
  claim has_extent(worse_records, better_records, within, extent, min_size)

  counts_compare(worse, worse_records, better, better_records, within, min_size)
  prove if sides_reverse(worse, better) { paradox.reverses(worse_records, better_records, within) }
  prove if sides_reverse_where_known(worse, better) {
    paradox.reverses_where_known(worse_records, better_records, within)
  }

  prove if sides_nearly_reverse(worse, better, min_size) {
    paradox.nearly_reverses(worse_records, better_records, within, min_size)
  }

  counts_show_near_reversal(worse, worse_records, better, better_records, within, min_size)
}

proof fn counts_show_reversal(
  own: Side,
  own_records: [Frozen<Record>],
  rival: Side,
  rival_records: [Frozen<Record>],
  within: Division,
  min_size: Int,
) {
  require describes(own, own_records, within), describes_beside(rival, rival_records, within, own)
  claim if needs_warning(own_records, rival_records, within, min_size) {
    sides_need_warning(own, rival, min_size) or sides_need_warning(rival, own, min_size)
  }

  prove if paradox.reverses(own_records, rival_records, within) { sides_reverse(own, rival) }
  prove if paradox.reverses(rival_records, own_records, within) { sides_reverse(rival, own) }
  prove if paradox.reverses_where_known(own_records, rival_records, within) {
    sides_reverse_where_known(own, rival)
  }

  prove if paradox.reverses_where_known(rival_records, own_records, within) {
    sides_reverse_where_known(rival, own)
  }

  counts_show_near_reversal(own, own_records, rival, rival_records, within, min_size)
  counts_show_near_reversal(rival, rival_records, own, own_records, within, min_size)
}

// What `compare` says of two sides is true of the records that they count.
pub proof fn counts_bear_out(
  found: Finding?,
  own: Side,
  own_records: [Frozen<Record>],
  rival: Side,
  rival_records: [Frozen<Record>],
  within: Division,
  min_size: Int,
) {
  require describes(own, own_records, within), describes_beside(rival, rival_records, within, own)
  require sides_show(found, own, rival, min_size)
  claim if needs_warning(own_records, rival_records, within, min_size) { found is not none }
  claim if found is some(shown) {
    holds_between(shown, own_records, rival_records, within, min_size)
  }

  counts_show_reversal(own, own_records, rival, rival_records, within, min_size)
  if found is some(shown) {
    if shown.looks_worse {
      counts_show_extent(own, own_records, rival, rival_records, within, shown.extent, min_size)
    } else {
      counts_show_extent(rival, rival_records, own, own_records, within, shown.extent, min_size)
    }
  }
}
