// Finds comparisons that reverse inside their subgroups, which is Simpson's paradox.
//
// A table invites two kinds of comparison: one value with another, and one value with the slice as
// a whole. The second always points the same way as that value against all the rest.
import ./groups { Division, Group, has_enough, is_exact, is_large, with_value }
import ./paradox { needs_warning, without_value }
import ./records { Record, missing }
import ./tally { Tally, is_worse }

// `group` is a position among the same factor's groups.
pub type Rival = group(Size) | rest

// Only the subgroups in which both sides have results count. A subgroup is large if both sides are.
pub type Extent =
  | everywhere         // It reverses in every subgroup, and at least one is large.
  | where_known        // It reverses in all but the missing one: two or more, and one is large.
  | where_large        // It reverses in two or more large ones, and holds in one small one at most.
  | where_large_known  // The same, but only if the missing one is set aside.
  | everywhere_thin    // It reverses in every subgroup, but they're all small.
  | where_known_thin   // It reverses in all but the missing one: two or more, but all small.

pub fn Extent.is_thin(self) -> Bool { self is :everywhere_thin | :where_known_thin }

// A group's comparison with `rival` reverses within the values of `within`.
// `looks_worse` says that the group has the higher rate overall.
pub data Reversal { rival: Rival, within: Division, looks_worse: Bool, extent: Extent }

// What each extent says about the records on the two sides.
pub spec fn has_extent(
  worse: [Frozen<Record>],
  better: [Frozen<Record>],
  within: Division,
  extent: Extent,
  min_size: Int,
) -> Bool {
  opaque
  has_large = any value: Text { paradox.are_large_at(worse, better, within, value, min_size) }
  has_large_known = any value: Text {
    value != missing and paradox.are_large_at(worse, better, within, value, min_size)
  }

  match extent {
    :everywhere => paradox.reverses(worse, better, within) and has_large
    :where_known => paradox.reverses_where_known(worse, better, within) and has_large_known
    :where_large => paradox.nearly_reverses(worse, better, within, min_size)
    :where_large_known => paradox.nearly_reverses_where_known(worse, better, within, min_size)
    :everywhere_thin => paradox.reverses(worse, better, within) and not has_large
    :where_known_thin => paradox.reverses_where_known(worse, better, within) and not has_large_known
  }
}

pub spec fn holds_between(
  found: Reversal,
  own: [Frozen<Record>],
  rival: [Frozen<Record>],
  min_size: Int,
) -> Bool {
  if found.looks_worse {
    has_extent(own, rival, found.within, found.extent, min_size)
  } else {
    has_extent(rival, own, found.within, found.extent, min_size)
  }
}

// The records bear out all that `found` says about `group`.
pub spec fn is_true(
  found: Reversal,
  group: Group,
  groups: [Group],
  records: [Frozen<Record>],
  division: Division,
  min_size: Int,
) -> Bool {
  opaque
  match found.rival {
    :group(row) =>
      row < groups.size and holds_between(found, group.records, groups[row].records, min_size)
    :rest =>
      holds_between(found, group.records, without_value(records, division, group.value), min_size)
  }
}

// `listed` has a list for each of `groups`, and all that it says of that group is true.
pub spec fn are_true(
  listed: [List<Reversal>],
  groups: [Group],
  records: [Frozen<Record>],
  division: Division,
  min_size: Int,
) -> Bool {
  listed.size == groups.size and every row, group in groups {
    every found in listed[row] { is_true(found, group, groups, records, division, min_size) }
  }
}

// One side of a comparison, counted as a whole and by the values of another factor.
pub data Side { total: Tally, parts: Map<Text, Tally> }

spec fn matches(tally: Tally, records: [Frozen<Record>]) -> Bool {
  tally.rejects == paradox.rejects(records) and tally.passes == paradox.passes(records)
}

spec fn matches_part(side: Side, records: [Frozen<Record>], within: Division, value: Str) -> Bool {
  if side.parts.get(value) is some(tally) {
    matches(tally, with_value(records, within, value))
  } else {
    paradox.inspected(with_value(records, within, value)) == 0
  }
}

pub spec fn describes(side: Side, records: [Frozen<Record>], within: Division) -> Bool {
  matches(side.total, records) and every value: Text { matches_part(side, records, within, value) }
}

// The same, but only for the subgroups that `own` has.
spec fn describes_beside(
  side: Side,
  records: [Frozen<Record>],
  within: Division,
  own: Side,
) -> Bool {
  matches(side.total, records) and every value: Text {
    if own.parts.has(value) { matches_part(side, records, within, value) }
  }
}

pub fn Side.of(records: [Frozen<Record>], within: Division) -> Side {
  claim describes(result, records, within)

  var parts = Map<Text, Tally>()
  for at, record in records {
    invariant every value: Text {
      matches_part(Side { total: Tally {}, parts }, records[..at], within, value)
    }

    proof paradox.count_one_more(records, at, within)
    parts.get_or_insert(within.value_of(record.value), Tally {}).add(record.outcome)
  }

  Side { total: Tally.of(records), parts }
}

pub fn Side.part(self, value: Str) -> Tally { @parts.get(value) else Tally {} }

// What's left of this side without `own`. It has only the subgroups that `own` has, since the two
// can't be compared in any other.
pub fn Side.without(self, own: Side) -> Side {
  claim result.total == @total.without(own.total)
  claim every value: Text {
    if own.parts.get(value) is some(tally) {
      result.parts.get(value) == @part(value).without(tally)
    } else {
      not result.parts.has(value)
    }
  }

  var parts = Map<Text, Tally>()
  for value, tally in own.parts { parts[value] = @part(value).without(tally) }
  Side { total: @total.without(own.total), parts }
}

pub fn are_comparable(first: Tally, second: Tally) -> Bool {
  first.inspected() > 0 and second.inspected() > 0
}

fn reverses_everywhere(worse: Side, better: Side) -> Bool {
  worse.parts.all((value, tally) => {
    other = better.part(value)
    other.is_worse_than(tally) or not are_comparable(tally, other)
  }) and worse.parts.any((value, tally) => better.part(value).is_worse_than(tally))
}

fn reverses_where_known(worse: Side, better: Side) -> Bool {
  claim if is_worse(worse.total, better.total) {
    result == sides_reverse_where_known(worse, better)
  }

  worse.parts.all((value, tally) => {
    other = better.part(value)
    value == missing or other.is_worse_than(tally) or not are_comparable(tally, other)
  })
    and worse.parts.count(
      (value, tally) => value != missing and better.part(value).is_worse_than(tally)
    ) >= 2
}

// Counts the large subgroups in which the first side has the worse rate.
fn count_worse_where_large(first: Side, second: Side, min_size: Int, counts_missing: Bool) -> Size {
  claim if result > 0 {
    any value: Text {
      (counts_missing or value != missing) and is_worse_where_large(first, second, value, min_size)
    }
  }

  claim (result >= 2)
    == (has_enough(first.total, min_size) and has_enough(second.total, min_size) and any one: Text {
      any other: Text {
        one != other
          and (counts_missing or (one != missing and other != missing))
          and is_worse_where_large(first, second, one, min_size)
          and is_worse_where_large(first, second, other, min_size)
      }
    })

  claim if result == 0
      and has_enough(first.total, min_size)
      and has_enough(second.total, min_size) {
    every value: Text {
      if counts_missing or value != missing {
        not is_worse_where_large(first, second, value, min_size)
      }
    }
  }

  if not is_large(first.total, min_size) or not is_large(second.total, min_size) { return 0 }
  first.parts.count((value, tally) => {
    is_large(tally, min_size)
      and (counts_missing or value != missing)
      and is_large(second.part(value), min_size)
      and tally.is_worse_than(second.part(value))
  })
}

// Counts the subgroups of any size in which the first side has the worse rate.
fn count_worse(first: Side, second: Side, counts_missing: Bool) -> Size {
  claim (result <= 1) == every one: Text {
    every other: Text {
      if (counts_missing or (one != missing and other != missing))
          and is_worse_at(first, second, one)
          and is_worse_at(first, second, other) {
        one == other
      }
    }
  }

  first.parts.count((value, tally) => {
    (counts_missing or value != missing) and tally.is_worse_than(second.part(value))
  })
}

fn extent_of(worse: Side, better: Side, min_size: Int) -> Extent? {
  proved require is_worse(worse.total, better.total)
  claim if sides_need_warning(worse, better, min_size) { result is not none }
  claim if result is some(extent) { sides_have_extent(worse, better, extent, min_size) }

  large_reversed = count_worse_where_large(better, worse, min_size, counts_missing: true)
  if reverses_everywhere(worse, better) {
    return if large_reversed > 0 { :everywhere } else { :everywhere_thin }
  }

  is_reversed = large_reversed >= 2
    and count_worse_where_large(worse, better, min_size, counts_missing: true) == 0
    and count_worse(worse, better, counts_missing: true) <= 1
  if is_reversed { return :where_large }

  // Most pairs have no missing subgroup to set aside, and this saves going through them again.
  if not worse.parts.has(missing) { return none }
  if not reverses_where_known(worse, better) {
    is_reversed_where_known = large_reversed >= 2
      and count_worse_where_large(worse, better, min_size, counts_missing: false) == 0
      and count_worse_where_large(better, worse, min_size, counts_missing: false) >= 2
      and count_worse(worse, better, counts_missing: false) <= 1
    return if is_reversed_where_known { :where_large_known } else { none }
  }

  has_large = worse.parts.any((value, tally) => {
    value != missing and is_large(tally, min_size) and is_large(better.part(value), min_size)
  })

  if has_large { :where_known } else { :where_known_thin }
}

spec fn is_worse_at(first: Side, second: Side, value: Str) -> Bool {
  first.parts.get(value) is some(own)
    and second.parts.get(value) is some(other)
    and is_worse(own, other)
}

spec fn is_worse_where_large(first: Side, second: Side, value: Str, min_size: Int) -> Bool {
  first.parts.get(value) is some(own)
    and second.parts.get(value) is some(other)
    and is_worse(own, other)
    and has_enough(own, min_size)
    and has_enough(other, min_size)
}

// `paradox.reverses`, for records that have been counted.
spec fn sides_reverse(worse: Side, better: Side) -> Bool {
  is_worse(worse.total, better.total)
    and (any value, tally in worse.parts {
      better.parts.get(value) is some(other) and is_worse(other, tally)
    })
    and every value, tally in worse.parts {
      if better.parts.get(value) is some(other)
          and tally.rejects + tally.passes > 0
          and other.rejects + other.passes > 0 {
        is_worse(other, tally)
      }
    }
}

// `paradox.reverses_where_known`, for records that have been counted.
spec fn sides_reverse_where_known(worse: Side, better: Side) -> Bool {
  is_worse(worse.total, better.total)
    and (any one: Text {
      any other: Text {
        one != other
          and one != missing
          and other != missing
          and is_worse_at(better, worse, one)
          and is_worse_at(better, worse, other)
      }
    })
    and every value, tally in worse.parts {
      if value != missing
          and better.parts.get(value) is some(other)
          and tally.rejects + tally.passes > 0
          and other.rejects + other.passes > 0 {
        is_worse(other, tally)
      }
    }
}

// `paradox.nearly_reverses_where_known`, for records that have been counted.
spec fn sides_nearly_reverse_where_known(worse: Side, better: Side, min_size: Int) -> Bool {
  is_worse(worse.total, better.total)
    and has_enough(worse.total, min_size)
    and has_enough(better.total, min_size)
    and (any one: Text {
      any other: Text {
        one != other
          and one != missing
          and other != missing
          and is_worse_where_large(better, worse, one, min_size)
          and is_worse_where_large(better, worse, other, min_size)
      }
    })
    and every stray: Text {
      if stray != missing and is_worse_at(worse, better, stray) {
        not is_worse_where_large(worse, better, stray, min_size) and every other: Text {
          other == stray or other == missing or not is_worse_at(worse, better, other)
        }
      }
    }
}

spec fn sides_need_warning(worse: Side, better: Side, min_size: Int) -> Bool {
  sides_reverse(worse, better)
    or sides_reverse_where_known(worse, better)
    or sides_nearly_reverse_where_known(worse, better, min_size)
}

proof fn counts_show_reversal(
  own: Side,
  own_records: [Frozen<Record>],
  rival: Side,
  rival_records: [Frozen<Record>],
  within: Division,
  min_size: Int,
) {
  require describes(own, own_records, within), describes_beside(rival, rival_records, within, own)
  claim if needs_warning(own_records, rival_records, within, min_size) {
    sides_need_warning(own, rival, min_size) or sides_need_warning(rival, own, min_size)
  }

  prove if paradox.reverses(own_records, rival_records, within) { sides_reverse(own, rival) }
  prove if paradox.reverses(rival_records, own_records, within) { sides_reverse(rival, own) }
  prove if paradox.reverses_where_known(own_records, rival_records, within) {
    sides_reverse_where_known(own, rival)
  }

  prove if paradox.reverses_where_known(rival_records, own_records, within) {
    sides_reverse_where_known(rival, own)
  }

  counts_show_near_reversal(own, own_records, rival, rival_records, within, min_size)
  counts_show_near_reversal(rival, rival_records, own, own_records, within, min_size)
}

// `paradox.nearly_reverses`, for records that have been counted.
spec fn sides_nearly_reverse(worse: Side, better: Side, min_size: Int) -> Bool {
  is_worse(worse.total, better.total)
    and (any one: Text {
      any other: Text {
        one != other
          and is_worse_where_large(better, worse, one, min_size)
          and is_worse_where_large(better, worse, other, min_size)
      }
    })
    and every stray: Text {
      if is_worse_at(worse, better, stray) {
        not is_worse_where_large(worse, better, stray, min_size)
          and every other: Text { other == stray or not is_worse_at(worse, better, other) }
      }
    }
}

// `has_extent`, for records that have been counted.
spec fn sides_have_extent(worse: Side, better: Side, extent: Extent, min_size: Int) -> Bool {
  has_large = any value: Text { is_worse_where_large(better, worse, value, min_size) }
  has_large_known = any value: Text {
    value != missing and is_worse_where_large(better, worse, value, min_size)
  }

  are_large = has_enough(worse.total, min_size) and has_enough(better.total, min_size)
  match extent {
    :everywhere => sides_reverse(worse, better) and has_large
    :where_known => sides_reverse_where_known(worse, better) and has_large_known
    :where_large => sides_nearly_reverse(worse, better, min_size)
    :where_large_known => sides_nearly_reverse_where_known(worse, better, min_size)
    :everywhere_thin => sides_reverse(worse, better) and not (has_large and are_large)
    :where_known_thin => sides_reverse_where_known(worse, better) and not has_large_known
  }
}

spec fn sides_show(found: Reversal, own: Side, rival: Side, min_size: Int) -> Bool {
  opaque
  if found.looks_worse {
    sides_have_extent(own, rival, found.extent, min_size)
  } else {
    sides_have_extent(rival, own, found.extent, min_size)
  }
}

// The two sides count these records, at least in each subgroup where both have results.
spec fn are_counted(
  first: Side,
  first_records: [Frozen<Record>],
  second: Side,
  second_records: [Frozen<Record>],
  within: Division,
) -> Bool {
  matches(first.total, first_records)
    and matches(second.total, second_records)
    and every value: Text {
      if first.parts.get(value) is some(own) and second.parts.get(value) is some(other) {
        matches(own, with_value(first_records, within, value))
          and matches(other, with_value(second_records, within, value))
      } else {
        not paradox.meet(first_records, second_records, within, value)
      }
    }
}

// In each subgroup, the counts compare as the records do.
proof fn counts_compare(
  worse: Side,
  worse_records: [Frozen<Record>],
  better: Side,
  better_records: [Frozen<Record>],
  within: Division,
  min_size: Int,
) {
  require are_counted(worse, worse_records, better, better_records, within)
  claim every value: Text {
    is_worse_at(worse, better, value)
        == paradox.is_higher_at(worse_records, better_records, within, value)
      and is_worse_at(better, worse, value)
        == paradox.is_higher_at(better_records, worse_records, within, value)
  }

  claim every value: Text {
    is_worse_where_large(worse, better, value, min_size)
        == (is_worse_at(worse, better, value)
          and paradox.are_large_at(worse_records, better_records, within, value, min_size))
      and is_worse_where_large(better, worse, value, min_size)
        == (is_worse_at(better, worse, value)
          and paradox.are_large_at(worse_records, better_records, within, value, min_size))
  }

  claim every value: Text {
    paradox.inspected(with_value(worse_records, within, value)) <= paradox.inspected(worse_records)
      and paradox.inspected(with_value(better_records, within, value))
        <= paradox.inspected(better_records)
  }
}

proof fn counts_show_near_reversal(
  worse: Side,
  worse_records: [Frozen<Record>],
  better: Side,
  better_records: [Frozen<Record>],
  within: Division,
  min_size: Int,
) {
  require are_counted(worse, worse_records, better, better_records, within)
  claim sides_nearly_reverse_where_known(worse, better, min_size)
    == paradox.nearly_reverses_where_known(worse_records, better_records, within, min_size)

  counts_compare(worse, worse_records, better, better_records, within, min_size)
}

proof fn counts_show_extent(
  worse: Side,
  worse_records: [Frozen<Record>],
  better: Side,
  better_records: [Frozen<Record>],
  within: Division,
  extent: Extent,
  min_size: Int,
) {
  require are_counted(worse, worse_records, better, better_records, within)
  require sides_have_extent(worse, better, extent, min_size)
  claim has_extent(worse_records, better_records, within, extent, min_size)

  counts_compare(worse, worse_records, better, better_records, within, min_size)
  prove if sides_reverse(worse, better) { paradox.reverses(worse_records, better_records, within) }
  prove if sides_reverse_where_known(worse, better) {
    paradox.reverses_where_known(worse_records, better_records, within)
  }

  prove if sides_nearly_reverse(worse, better, min_size) {
    paradox.nearly_reverses(worse_records, better_records, within, min_size)
  }

  counts_show_near_reversal(worse, worse_records, better, better_records, within, min_size)
}

proof fn counts_bear_out(
  found: Reversal,
  own: Side,
  own_records: [Frozen<Record>],
  rival: Side,
  rival_records: [Frozen<Record>],
  min_size: Int,
) {
  require describes(own, own_records, found.within),
    describes_beside(rival, rival_records, found.within, own)
  require sides_show(found, own, rival, min_size)
  claim holds_between(found, own_records, rival_records, min_size)

  if found.looks_worse {
    counts_show_extent(own, own_records, rival, rival_records, found.within, found.extent, min_size)
  } else {
    counts_show_extent(rival, rival_records, own, own_records, found.within, found.extent, min_size)
  }
}

// Returns none if the comparison doesn't reverse. A tie has no direction to reverse.
fn compare(own: Side, theirs: Side, rival: Rival, within: Division, min_size: Int) -> Reversal? {
  claim if sides_need_warning(own, theirs, min_size) or sides_need_warning(theirs, own, min_size) {
    result is not none
  }

  claim if result is some(found) {
    found.rival == rival and found.within == within and sides_show(found, own, theirs, min_size)
  }

  looks_worse = own.total.is_worse_than(theirs.total)
  if not looks_worse and not theirs.total.is_worse_than(own.total) { return none }
  extent = try if looks_worse {
    extent_of(own, theirs, min_size)
  } else {
    extent_of(theirs, own, min_size)
  }

  Reversal { rival, within, looks_worse, extent }
}

// Compares any two sets of records that have been counted. Only the claims need the records.
pub fn between(
  own: Side,
  own_records: [Frozen<Record>],
  theirs: Side,
  their_records: [Frozen<Record>],
  rival: Rival,
  within: Division,
  min_size: Int,
) -> Reversal? {
  proved require describes(own, own_records, within) and describes(theirs, their_records, within)
  claim if needs_warning(own_records, their_records, within, min_size) { result is not none }
  claim if result is some(found) {
    found.within == within and holds_between(found, own_records, their_records, min_size)
  }

  proof counts_show_reversal(own, own_records, theirs, their_records, within, min_size)
  found = try compare(own, theirs, rival, within, min_size)
  proof counts_bear_out(found, own, own_records, theirs, their_records, min_size)
  found
}

// Whether the comparison of any two sets of records deserves a warning, on account of one factor.
pub fn is_reversed_within(
  own: [Frozen<Record>],
  rival: [Frozen<Record>],
  within: Division,
  min_size: Int,
) -> Bool {
  claim if needs_warning(own, rival, within, min_size) { result }
  claim if result {
    any found: Reversal {
      found.within == within and holds_between(found, own, rival, min_size)
    }
  }

  between(Side.of(own, within), own, Side.of(rival, within), rival, :rest, within, min_size)
    is not none
}

// Each side of a reversal is the worse one somewhere and the better one somewhere else, so it has
// both a reject and a pass. Passing over the other groups keeps a column of serial numbers cheap.
pub fn is_mixed(tally: Tally) -> Bool { tally.rejects > 0 and tally.passes > 0 }

// A division within which comparisons are checked, and the whole slice as it divides it.
pub data Divider { within: Division, whole: Side }

pub fn Divider.of(records: [Frozen<Record>], within: Division) -> Divider {
  Divider { within, whole: Side.of(records, within) }
}

spec fn has_rest(listed: [Reversal], within: Division) -> Bool {
  any found in listed { found.rival is :rest and found.within == within }
}

spec fn has_group(listed: [Reversal], row: Int, within: Division) -> Bool {
  any found in listed {
    found.rival is :group(rival) and rival == row and found.within == within
  }
}

// `listed` has every reversal of `group`, against each of `groups` and against the rest.
pub spec fn is_complete(
  listed: [Reversal],
  group: Group,
  groups: [Group],
  records: [Frozen<Record>],
  division: Division,
  within: Division,
  min_size: Int,
) -> Bool {
  (every row, rival in groups {
    if needs_warning(group.records, rival.records, within, min_size) {
      has_group(listed, row, within)
    }
  })
    and if groups.size > 2
        and needs_warning(
          group.records,
          without_value(records, division, group.value),
          within,
          min_size,
        ) {
          has_rest(listed, within)
        }
}

// A group that may be one side of a reversal.
data Candidate { row: Size, side: Side }

spec fn are_candidates(candidates: [Candidate], groups: [Group], within: Division) -> Bool {
  (every candidate in candidates {
    candidate.row < groups.size and describes(candidate.side, groups[candidate.row].records, within)
  })
    and every row, group in groups {
      if group.tally.rejects > 0 and group.tally.passes > 0 {
        any candidate in candidates { candidate.row == row }
      }
    }
}

fn candidates_of(groups: [Group], within: Division) -> List<Candidate> {
  claim are_candidates(result, groups, within)

  var found = List<Candidate>()
  for row, group in groups {
    if is_mixed(group.tally) {
      found.push(Candidate { row, side: Side.of(group.records, within) })
    }
  }

  found
}

// `own`'s reversals against each of `candidates`.
fn against_each(
  own: Side,
  candidates: [Candidate],
  within: Division,
  min_size: Int,
) -> List<Reversal> {
  claim every rival in candidates {
    if sides_need_warning(own, rival.side, min_size)
        or sides_need_warning(rival.side, own, min_size) {
      has_group(result, rival.row, within)
    }
  }

  claim every found in result {
    found.within == within and any rival in candidates {
      found.rival is :group(row)
        and row == rival.row
        and sides_show(found, own, rival.side, min_size)
    }
  }

  candidates.filter_map(rival => compare(own, rival.side, :group(rival.row), within, min_size))
}

// Returns the reversals of each of `groups` within one other factor.
fn find_within(
  groups: [Group],
  records: [Frozen<Record>],
  division: Division,
  divider: Divider,
  min_size: Int,
) -> List<List<Reversal>> {
  proved require every group in groups { is_exact(group, records, division) }
  proved require describes(divider.whole, records, divider.within)
  claim are_true(result, groups, records, division, min_size)
  claim every row, group in groups {
    is_complete(result[row], group, groups, records, division, divider.within, min_size)
  }

  within = divider.within
  candidates = candidates_of(groups, within)
  var found = List.filled(groups.size, List<Reversal>())
  prove every row, group in groups {
    if not is_mixed(group.tally) {
      is_complete(found[row], group, groups, records, division, within, min_size)
    }
  } by {
    unmixed_has_none(group, groups, records, division, within, min_size)
  }

  for done, own in candidates {
    invariant are_true(found, groups, records, division, min_size)
    invariant every row, group in groups {
      if not is_mixed(group.tally) or any earlier in candidates[..done] { earlier.row == row } {
        is_complete(found[row], group, groups, records, division, within, min_size)
      }
    }

    spec group = groups[own.row]
    var listed = against_each(own.side, candidates, within, min_size)
    prove every rival in candidates {
      if needs_warning(group.records, groups[rival.row].records, within, min_size) {
        has_group(listed, rival.row, within)
      }
    } by {
      counts_show_reversal(
        own.side,
        group.records,
        rival.side,
        groups[rival.row].records,
        within,
        min_size,
      )
    }

    prove every row, rival in groups {
      if needs_warning(group.records, rival.records, within, min_size) {
        has_group(listed, row, within)
      }
    } by {
      paradox.both_sides_are_mixed(group.records, rival.records, within, min_size)
    }

    prove every reversal in listed {
      is_true(reversal, group, groups, records, division, min_size)
    } by {
      if reversal.rival is :group(row) {
        prove every rival in candidates {
          if rival.row == row and sides_show(reversal, own.side, rival.side, min_size) {
            holds_between(reversal, group.records, groups[row].records, min_size)
          }
        } by {
          counts_bear_out(
            reversal,
            own.side,
            group.records,
            rival.side,
            groups[row].records,
            min_size,
          )
        }
      }
    }

    // With two groups, the rest is the other one.
    if groups.size > 2 {
      rest = divider.whole.without(own.side)
      spec rest_records = without_value(records, division, group.value)
      proof paradox.rest_adds_up(records, division, group.value, within, "")
      prove every value: Text {
        if own.side.parts.has(value) { matches_part(rest, rest_records, within, value) }
      } by {
        paradox.rest_adds_up(records, division, group.value, within, value)
      }

      proof counts_show_reversal(own.side, group.records, rest, rest_records, within, min_size)
      if compare(own.side, rest, :rest, within, min_size) is some(reversal) {
        proof counts_bear_out(reversal, own.side, group.records, rest, rest_records, min_size)
        listed.push(reversal)
      }
    }

    prove is_complete(listed, group, groups, records, division, within, min_size)
    found[own.row] = listed
  }

  found
}

proof fn unmixed_has_none(
  group: Group,
  groups: [Group],
  records: [Frozen<Record>],
  division: Division,
  within: Division,
  min_size: Int,
) {
  claim if paradox.rejects(group.records) == 0 or paradox.passes(group.records) == 0 {
    is_complete([], group, groups, records, division, within, min_size)
  }

  paradox.both_sides_are_mixed(
    group.records,
    without_value(records, division, group.value),
    within,
    min_size,
  )
  prove every rival in groups {
    if needs_warning(group.records, rival.records, within, min_size) {
      paradox.rejects(group.records) > 0 and paradox.passes(group.records) > 0
    }
  } by {
    paradox.both_sides_are_mixed(group.records, rival.records, within, min_size)
  }
}

// Returns the reversals of each of `groups`, which divide `records` by `division`.
pub fn find(
  groups: [Group],
  records: [Frozen<Record>],
  division: Division,
  dividers: [Divider],
  min_size: Int,
) -> List<List<Reversal>> {
  proved require every group in groups { is_exact(group, records, division) }
  proved require every divider in dividers { describes(divider.whole, records, divider.within) }
  claim are_true(result, groups, records, division, min_size)
  claim every divider in dividers {
    every row, group in groups {
      divider.within.factor == division.factor
        or is_complete(result[row], group, groups, records, division, divider.within, min_size)
    }
  }

  var found = List.filled(groups.size, List<Reversal>())
  for done, divider in dividers {
    invariant are_true(found, groups, records, division, min_size)
    invariant every earlier in dividers[..done] {
      every row, group in groups {
        earlier.within.factor == division.factor
          or is_complete(found[row], group, groups, records, division, earlier.within, min_size)
      }
    }

    if divider.within.factor == division.factor { continue }
    more = find_within(groups, records, division, divider, min_size)
    found = List.filled_by(groups.size, row => found[row] + more[row])
  }

  found
}
