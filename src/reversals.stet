// Searches a factor's groups for comparisons that reverse inside their subgroups, which is
// Simpson's paradox.
//
// A table invites two kinds of comparison: one value with another, and one value with the slice as
// a whole. The second always points the same way as that value against all the rest.
import ./extents { Extent, Finding, holds_between }
import ./groups { Division, Group, is_exact }
import ./paradox { needs_warning, without_value }
import ./records { Record }
import ./sides { Side, describes, describes_beside }
import ./tally { Tally }

// `group` is a position among the same factor's groups.
pub type Rival = group(Size) | rest

// A group's comparison with `rival` reverses within the values of `within`.
// `looks_worse` says that the group has the higher rate overall.
pub data Reversal { rival: Rival, within: Division, looks_worse: Bool, extent: Extent }

fn Reversal.of(found: Finding, rival: Rival, within: Division) -> Reversal {
  Reversal { rival, within, looks_worse: found.looks_worse, extent: found.extent }
}

pub fn Reversal.finding(self) -> Finding { Finding { looks_worse: @looks_worse, extent: @extent } }

// The records bear out all that `found` says about `group`.
pub spec fn is_true(
  found: Reversal,
  group: Group,
  groups: [Group],
  records: [Frozen<Record>],
  division: Division,
  min_size: Int,
) -> Bool {
  opaque
  rest = without_value(records, division, group.value)
  match found.rival {
    :group(row) => row < groups.size
      and holds_between(found.finding(), group.records, groups[row].records, found.within, min_size)
    :rest => holds_between(found.finding(), group.records, rest, found.within, min_size)
  }
}

// `listed` has a list for each of `groups`, and all that it says of that group is true.
pub spec fn are_true(
  listed: [List<Reversal>],
  groups: [Group],
  records: [Frozen<Record>],
  division: Division,
  min_size: Int,
) -> Bool {
  listed.size == groups.size and every row, group in groups {
    every found in listed[row] { is_true(found, group, groups, records, division, min_size) }
  }
}

spec fn has_rest(listed: [Reversal], within: Division) -> Bool {
  any found in listed { found.rival is :rest and found.within == within }
}

spec fn has_group(listed: [Reversal], row: Int, within: Division) -> Bool {
  any found in listed {
    found.rival is :group(rival) and rival == row and found.within == within
  }
}

// `listed` has every reversal of `group`, against each of `groups` and against the rest.
pub spec fn is_complete(
  listed: [Reversal],
  group: Group,
  groups: [Group],
  records: [Frozen<Record>],
  division: Division,
  within: Division,
  min_size: Int,
) -> Bool {
  (every row, rival in groups {
    if needs_warning(group.records, rival.records, within, min_size) {
      has_group(listed, row, within)
    }
  })
    and if groups.size > 2
        and needs_warning(
          group.records,
          without_value(records, division, group.value),
          within,
          min_size,
        ) {
          has_rest(listed, within)
        }
}

// Each side of a reversal is the worse one somewhere and the better one somewhere else, so it has
// both a reject and a pass. Passing over the other groups keeps a column of serial numbers cheap.
pub fn is_mixed(tally: Tally) -> Bool { tally.rejects > 0 and tally.passes > 0 }

// A division within which comparisons are checked, and the whole slice as it divides it.
pub data Divider { within: Division, whole: Side }

pub fn Divider.of(records: [Frozen<Record>], within: Division) -> Divider {
  Divider { within, whole: Side.of(records, within) }
}

// A group that may be one side of a reversal.
data Candidate { row: Size, side: Side }

spec fn is_candidate(candidate: Candidate, groups: [Group], within: Division) -> Bool {
  candidate.row < groups.size and describes(candidate.side, groups[candidate.row].records, within)
}

spec fn are_candidates(candidates: [Candidate], groups: [Group], within: Division) -> Bool {
  (every candidate in candidates { is_candidate(candidate, groups, within) })
    and every row, group in groups {
      if group.tally.rejects > 0 and group.tally.passes > 0 {
        any candidate in candidates { candidate.row == row }
      }
    }
}

fn candidates_of(groups: [Group], within: Division) -> List<Candidate> {
  claim are_candidates(result, groups, within)

  var found = List<Candidate>()
  for row, group in groups {
    if is_mixed(group.tally) {
      found.push(Candidate { row, side: Side.of(group.records, within) })
    }
  }

  found
}

fn against_each(
  own: Candidate,
  candidates: [Candidate],
  groups: [Group],
  within: Division,
  min_size: Int,
) -> List<Reversal> {
  proved require is_candidate(own, groups, within) and are_candidates(candidates, groups, within)
  claim every rival in candidates {
    if needs_warning(groups[own.row].records, groups[rival.row].records, within, min_size) {
      has_group(result, rival.row, within)
    }
  }

  claim every found in result {
    found.rival is :group(row)
      and row < groups.size
      and holds_between(
        found.finding(),
        groups[own.row].records,
        groups[row].records,
        found.within,
        min_size,
      )
  }

  own_records = groups[own.row].records
  candidates.filter_map(rival => {
    their_records = groups[rival.row].records
    found = try extents.between(own.side, own_records, rival.side, their_records, within, min_size)
    Reversal.of(found, :group(rival.row), within)
  })
}

// The rest is counted by subtraction, so only the claims need its records.
fn against_rest(
  own: Side,
  group: Group,
  records: [Frozen<Record>],
  division: Division,
  divider: Divider,
  min_size: Int,
) -> Reversal? {
  proved require is_exact(group, records, division)
    and describes(own, group.records, divider.within)
    and describes(divider.whole, records, divider.within)

  spec rest_records = without_value(records, division, group.value)
  claim if result is some(found) {
    found.rival is :rest
      and found.within == divider.within
      and holds_between(found.finding(), group.records, rest_records, found.within, min_size)
  } else {
    not needs_warning(group.records, rest_records, divider.within, min_size)
  }

  rest = divider.whole.without(own)
  found = extents.compare(own, rest, min_size)
  proof {
    paradox.rest_adds_up(records, division, group.value, divider.within, "")
    prove every value: Text {
      if own.parts.has(value) {
        sides.matches_part(rest, rest_records, divider.within, value)
      }
    } by {
      paradox.rest_adds_up(records, division, group.value, divider.within, value)
    }

    extents.counts_bear_out(found, own, group.records, rest, rest_records, divider.within, min_size)
  }

  Reversal.of(try found, :rest, divider.within)
}

// One group's reversals within one other factor.
fn against_all(
  own: Candidate,
  candidates: [Candidate],
  groups: [Group],
  records: [Frozen<Record>],
  division: Division,
  divider: Divider,
  min_size: Int,
) -> List<Reversal> {
  proved require every group in groups { is_exact(group, records, division) }
  proved require describes(divider.whole, records, divider.within)
  proved require is_candidate(own, groups, divider.within)
    and are_candidates(candidates, groups, divider.within)
  claim every found in result {
    is_true(found, groups[own.row], groups, records, division, min_size)
  }

  claim is_complete(
    result,
    groups[own.row],
    groups,
    records,
    division,
    divider.within,
    min_size,
  ) by {
    rivals_are_mixed(groups[own.row], groups, divider.within, min_size)
  }

  var listed = against_each(own, candidates, groups, divider.within, min_size)

  // With two groups, the rest is the other one.
  if groups.size > 2
      and against_rest(own.side, groups[own.row], records, division, divider, min_size)
        is some(found) {
    listed.push(found)
  }

  listed
}

// Returns the reversals of each of `groups` within one other factor.
fn find_within(
  groups: [Group],
  records: [Frozen<Record>],
  division: Division,
  divider: Divider,
  min_size: Int,
) -> List<List<Reversal>> {
  proved require every group in groups { is_exact(group, records, division) }
  proved require describes(divider.whole, records, divider.within)
  claim are_true(result, groups, records, division, min_size)
  claim every row, group in groups {
    is_complete(result[row], group, groups, records, division, divider.within, min_size)
  }

  within = divider.within
  candidates = candidates_of(groups, within)
  var found = List.filled(groups.size, List<Reversal>())
  prove every row, group in groups {
    if not is_mixed(group.tally) {
      is_complete(found[row], group, groups, records, division, within, min_size)
    }
  } by {
    unmixed_has_none(group, groups, records, division, within, min_size)
  }

  for done, own in candidates {
    invariant are_true(found, groups, records, division, min_size)
    invariant every row, group in groups {
      if not is_mixed(group.tally) or any earlier in candidates[..done] { earlier.row == row } {
        is_complete(found[row], group, groups, records, division, within, min_size)
      }
    }

    found[own.row] = against_all(own, candidates, groups, records, division, divider, min_size)
  }

  found
}

// Returns the reversals of each of `groups`, which divide `records` by `division`.
pub fn find(
  groups: [Group],
  records: [Frozen<Record>],
  division: Division,
  dividers: [Divider],
  min_size: Int,
) -> List<List<Reversal>> {
  proved require every group in groups { is_exact(group, records, division) }
  proved require every divider in dividers { describes(divider.whole, records, divider.within) }
  claim are_true(result, groups, records, division, min_size)
  claim every divider in dividers {
    every row, group in groups {
      divider.within.factor == division.factor
        or is_complete(result[row], group, groups, records, division, divider.within, min_size)
    }
  }

  var found = List.filled(groups.size, List<Reversal>())
  for done, divider in dividers {
    invariant are_true(found, groups, records, division, min_size)
    invariant every earlier in dividers[..done] {
      every row, group in groups {
        earlier.within.factor == division.factor
          or is_complete(found[row], group, groups, records, division, earlier.within, min_size)
      }
    }

    if divider.within.factor == division.factor { continue }
    more = find_within(groups, records, division, divider, min_size)
    found = List.filled_by(groups.size, row => found[row] + more[row])
  }

  found
}

proof fn rivals_are_mixed(group: Group, groups: [Group], within: Division, min_size: Int) {
  claim every rival in groups {
    if needs_warning(group.records, rival.records, within, min_size) {
      paradox.rejects(group.records) > 0
        and paradox.passes(group.records) > 0
        and paradox.rejects(rival.records) > 0
        and paradox.passes(rival.records) > 0
    }
  } by {
    paradox.both_sides_are_mixed(group.records, rival.records, within, min_size)
  }
}

proof fn unmixed_has_none(
  group: Group,
  groups: [Group],
  records: [Frozen<Record>],
  division: Division,
  within: Division,
  min_size: Int,
) {
  claim if paradox.rejects(group.records) == 0 or paradox.passes(group.records) == 0 {
    is_complete([], group, groups, records, division, within, min_size)
  }

  paradox.both_sides_are_mixed(
    group.records,
    without_value(records, division, group.value),
    within,
    min_size,
  )
  rivals_are_mixed(group, groups, within, min_size)
}
