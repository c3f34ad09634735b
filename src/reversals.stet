// Finds comparisons that reverse inside their subgroups, which is Simpson's paradox.
//
// A table invites two kinds of comparison: one value with another, and one value with the slice as
// a whole. The second always points the same way as that value against all the rest.
import ./extents {
  Extent, counts_show_extent, counts_show_reversal, extent_of, has_extent, sides_have_extent,
  sides_need_warning,
}
import ./groups { Division, Group, is_exact }
import ./paradox { needs_warning, without_value }
import ./records { Record }
import ./sides { Side, describes, describes_beside, matches_part }
import ./tally { Tally }

// `group` is a position among the same factor's groups.
pub type Rival = group(Size) | rest

// A group's comparison with `rival` reverses within the values of `within`.
// `looks_worse` says that the group has the higher rate overall.
pub data Reversal { rival: Rival, within: Division, looks_worse: Bool, extent: Extent }

pub spec fn holds_between(
  found: Reversal,
  own: [Frozen<Record>],
  rival: [Frozen<Record>],
  min_size: Int,
) -> Bool {
  if found.looks_worse {
    has_extent(own, rival, found.within, found.extent, min_size)
  } else {
    has_extent(rival, own, found.within, found.extent, min_size)
  }
}

// The records bear out all that `found` says about `group`.
pub spec fn is_true(
  found: Reversal,
  group: Group,
  groups: [Group],
  records: [Frozen<Record>],
  division: Division,
  min_size: Int,
) -> Bool {
  opaque
  match found.rival {
    :group(row) =>
      row < groups.size and holds_between(found, group.records, groups[row].records, min_size)
    :rest =>
      holds_between(found, group.records, without_value(records, division, group.value), min_size)
  }
}

// `listed` has a list for each of `groups`, and all that it says of that group is true.
pub spec fn are_true(
  listed: [List<Reversal>],
  groups: [Group],
  records: [Frozen<Record>],
  division: Division,
  min_size: Int,
) -> Bool {
  listed.size == groups.size and every row, group in groups {
    every found in listed[row] { is_true(found, group, groups, records, division, min_size) }
  }
}

spec fn sides_show(found: Reversal, own: Side, rival: Side, min_size: Int) -> Bool {
  opaque
  if found.looks_worse {
    sides_have_extent(own, rival, found.extent, min_size)
  } else {
    sides_have_extent(rival, own, found.extent, min_size)
  }
}

proof fn counts_bear_out(
  found: Reversal,
  own: Side,
  own_records: [Frozen<Record>],
  rival: Side,
  rival_records: [Frozen<Record>],
  min_size: Int,
) {
  require describes(own, own_records, found.within),
    describes_beside(rival, rival_records, found.within, own)
  require sides_show(found, own, rival, min_size)
  claim holds_between(found, own_records, rival_records, min_size)

  if found.looks_worse {
    counts_show_extent(own, own_records, rival, rival_records, found.within, found.extent, min_size)
  } else {
    counts_show_extent(rival, rival_records, own, own_records, found.within, found.extent, min_size)
  }
}

// Returns none if the comparison doesn't reverse. A tie has no direction to reverse.
fn compare(own: Side, theirs: Side, rival: Rival, within: Division, min_size: Int) -> Reversal? {
  claim if sides_need_warning(own, theirs, min_size) or sides_need_warning(theirs, own, min_size) {
    result is not none
  }

  claim if result is some(found) {
    found.rival == rival and found.within == within and sides_show(found, own, theirs, min_size)
  }

  looks_worse = own.total.is_worse_than(theirs.total)
  if not looks_worse and not theirs.total.is_worse_than(own.total) { return none }
  extent = try if looks_worse {
    extent_of(own, theirs, min_size)
  } else {
    extent_of(theirs, own, min_size)
  }

  Reversal { rival, within, looks_worse, extent }
}

// Compares any two sets of records that have been counted. Only the claims need the records.
pub fn between(
  own: Side,
  own_records: [Frozen<Record>],
  theirs: Side,
  their_records: [Frozen<Record>],
  rival: Rival,
  within: Division,
  min_size: Int,
) -> Reversal? {
  proved require describes(own, own_records, within) and describes(theirs, their_records, within)
  claim if needs_warning(own_records, their_records, within, min_size) { result is not none }
  claim if result is some(found) {
    found.within == within and holds_between(found, own_records, their_records, min_size)
  }

  proof counts_show_reversal(own, own_records, theirs, their_records, within, min_size)
  found = try compare(own, theirs, rival, within, min_size)
  proof counts_bear_out(found, own, own_records, theirs, their_records, min_size)
  found
}

// Whether the comparison of any two sets of records deserves a warning, on account of one factor.
pub fn is_reversed_within(
  own: [Frozen<Record>],
  rival: [Frozen<Record>],
  within: Division,
  min_size: Int,
) -> Bool {
  claim if needs_warning(own, rival, within, min_size) { result }
  claim if result {
    any found: Reversal {
      found.within == within and holds_between(found, own, rival, min_size)
    }
  }

  between(Side.of(own, within), own, Side.of(rival, within), rival, :rest, within, min_size)
    is not none
}

// Each side of a reversal is the worse one somewhere and the better one somewhere else, so it has
// both a reject and a pass. Passing over the other groups keeps a column of serial numbers cheap.
pub fn is_mixed(tally: Tally) -> Bool { tally.rejects > 0 and tally.passes > 0 }

// A division within which comparisons are checked, and the whole slice as it divides it.
pub data Divider { within: Division, whole: Side }

pub fn Divider.of(records: [Frozen<Record>], within: Division) -> Divider {
  Divider { within, whole: Side.of(records, within) }
}

spec fn has_rest(listed: [Reversal], within: Division) -> Bool {
  any found in listed { found.rival is :rest and found.within == within }
}

spec fn has_group(listed: [Reversal], row: Int, within: Division) -> Bool {
  any found in listed {
    found.rival is :group(rival) and rival == row and found.within == within
  }
}

// `listed` has every reversal of `group`, against each of `groups` and against the rest.
pub spec fn is_complete(
  listed: [Reversal],
  group: Group,
  groups: [Group],
  records: [Frozen<Record>],
  division: Division,
  within: Division,
  min_size: Int,
) -> Bool {
  (every row, rival in groups {
    if needs_warning(group.records, rival.records, within, min_size) {
      has_group(listed, row, within)
    }
  })
    and if groups.size > 2
        and needs_warning(
          group.records,
          without_value(records, division, group.value),
          within,
          min_size,
        ) {
          has_rest(listed, within)
        }
}

// A group that may be one side of a reversal.
data Candidate { row: Size, side: Side }

spec fn are_candidates(candidates: [Candidate], groups: [Group], within: Division) -> Bool {
  (every candidate in candidates {
    candidate.row < groups.size and describes(candidate.side, groups[candidate.row].records, within)
  })
    and every row, group in groups {
      if group.tally.rejects > 0 and group.tally.passes > 0 {
        any candidate in candidates { candidate.row == row }
      }
    }
}

fn candidates_of(groups: [Group], within: Division) -> List<Candidate> {
  claim are_candidates(result, groups, within)

  var found = List<Candidate>()
  for row, group in groups {
    if is_mixed(group.tally) {
      found.push(Candidate { row, side: Side.of(group.records, within) })
    }
  }

  found
}

// `own`'s reversals against each of `candidates`.
fn against_each(
  own: Side,
  candidates: [Candidate],
  within: Division,
  min_size: Int,
) -> List<Reversal> {
  claim every rival in candidates {
    if sides_need_warning(own, rival.side, min_size)
        or sides_need_warning(rival.side, own, min_size) {
      has_group(result, rival.row, within)
    }
  }

  claim every found in result {
    found.within == within and any rival in candidates {
      found.rival is :group(row)
        and row == rival.row
        and sides_show(found, own, rival.side, min_size)
    }
  }

  candidates.filter_map(rival => compare(own, rival.side, :group(rival.row), within, min_size))
}

// Returns the reversals of each of `groups` within one other factor.
fn find_within(
  groups: [Group],
  records: [Frozen<Record>],
  division: Division,
  divider: Divider,
  min_size: Int,
) -> List<List<Reversal>> {
  proved require every group in groups { is_exact(group, records, division) }
  proved require describes(divider.whole, records, divider.within)
  claim are_true(result, groups, records, division, min_size)
  claim every row, group in groups {
    is_complete(result[row], group, groups, records, division, divider.within, min_size)
  }

  within = divider.within
  candidates = candidates_of(groups, within)
  var found = List.filled(groups.size, List<Reversal>())
  prove every row, group in groups {
    if not is_mixed(group.tally) {
      is_complete(found[row], group, groups, records, division, within, min_size)
    }
  } by {
    unmixed_has_none(group, groups, records, division, within, min_size)
  }

  for done, own in candidates {
    invariant are_true(found, groups, records, division, min_size)
    invariant every row, group in groups {
      if not is_mixed(group.tally) or any earlier in candidates[..done] { earlier.row == row } {
        is_complete(found[row], group, groups, records, division, within, min_size)
      }
    }

    spec group = groups[own.row]
    var listed = against_each(own.side, candidates, within, min_size)
    prove every rival in candidates {
      if needs_warning(group.records, groups[rival.row].records, within, min_size) {
        has_group(listed, rival.row, within)
      }
    } by {
      counts_show_reversal(
        own.side,
        group.records,
        rival.side,
        groups[rival.row].records,
        within,
        min_size,
      )
    }

    prove every row, rival in groups {
      if needs_warning(group.records, rival.records, within, min_size) {
        has_group(listed, row, within)
      }
    } by {
      paradox.both_sides_are_mixed(group.records, rival.records, within, min_size)
    }

    prove every reversal in listed {
      is_true(reversal, group, groups, records, division, min_size)
    } by {
      if reversal.rival is :group(row) {
        prove every rival in candidates {
          if rival.row == row and sides_show(reversal, own.side, rival.side, min_size) {
            holds_between(reversal, group.records, groups[row].records, min_size)
          }
        } by {
          counts_bear_out(
            reversal,
            own.side,
            group.records,
            rival.side,
            groups[row].records,
            min_size,
          )
        }
      }
    }

    // With two groups, the rest is the other one.
    if groups.size > 2 {
      rest = divider.whole.without(own.side)
      spec rest_records = without_value(records, division, group.value)
      proof paradox.rest_adds_up(records, division, group.value, within, "")
      prove every value: Text {
        if own.side.parts.has(value) { matches_part(rest, rest_records, within, value) }
      } by {
        paradox.rest_adds_up(records, division, group.value, within, value)
      }

      proof counts_show_reversal(own.side, group.records, rest, rest_records, within, min_size)
      if compare(own.side, rest, :rest, within, min_size) is some(reversal) {
        proof counts_bear_out(reversal, own.side, group.records, rest, rest_records, min_size)
        listed.push(reversal)
      }
    }

    prove is_complete(listed, group, groups, records, division, within, min_size)
    found[own.row] = listed
  }

  found
}

proof fn unmixed_has_none(
  group: Group,
  groups: [Group],
  records: [Frozen<Record>],
  division: Division,
  within: Division,
  min_size: Int,
) {
  claim if paradox.rejects(group.records) == 0 or paradox.passes(group.records) == 0 {
    is_complete([], group, groups, records, division, within, min_size)
  }

  paradox.both_sides_are_mixed(
    group.records,
    without_value(records, division, group.value),
    within,
    min_size,
  )
  prove every rival in groups {
    if needs_warning(group.records, rival.records, within, min_size) {
      paradox.rejects(group.records) > 0 and paradox.passes(group.records) > 0
    }
  } by {
    paradox.both_sides_are_mixed(group.records, rival.records, within, min_size)
  }
}

// Returns the reversals of each of `groups`, which divide `records` by `division`.
pub fn find(
  groups: [Group],
  records: [Frozen<Record>],
  division: Division,
  dividers: [Divider],
  min_size: Int,
) -> List<List<Reversal>> {
  proved require every group in groups { is_exact(group, records, division) }
  proved require every divider in dividers { describes(divider.whole, records, divider.within) }
  claim are_true(result, groups, records, division, min_size)
  claim every divider in dividers {
    every row, group in groups {
      divider.within.factor == division.factor
        or is_complete(result[row], group, groups, records, division, divider.within, min_size)
    }
  }

  var found = List.filled(groups.size, List<Reversal>())
  for done, divider in dividers {
    invariant are_true(found, groups, records, division, min_size)
    invariant every earlier in dividers[..done] {
      every row, group in groups {
        earlier.within.factor == division.factor
          or is_complete(found[row], group, groups, records, division, earlier.within, min_size)
      }
    }

    if divider.within.factor == division.factor { continue }
    more = find_within(groups, records, division, divider, min_size)
    found = List.filled_by(groups.size, row => found[row] + more[row])
  }

  found
}
