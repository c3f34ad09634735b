// Decides whether the comparison of two sides reverses inside their subgroups, and how widely.
part extent_proofs

import ./groups { Division, has_enough, is_large, with_value }
import ./paradox { needs_warning }
import ./records { Record, missing }
import ./sides { Side, are_comparable, describes, describes_beside, matches }
import ./tally { Tally, is_worse }

// Only the subgroups in which both sides have results count. A subgroup is large if both sides are.
// Warnings are listed in the order of these cases, and often only the first is drawn.
pub type Extent =
  | everywhere         // It reverses in every subgroup, and at least one is large.
  | where_known        // It reverses in all but the missing one: two or more, and one is large.
  | where_large        // It reverses in two or more large ones, and holds in one small one at most.
  | where_large_known  // The same, but only if the missing one is set aside.
  | everywhere_thin    // It reverses in every subgroup, but they're all small.
  | where_known_thin   // It reverses in all but the missing one: two or more, but all small.

pub fn Extent.is_thin(self) -> Bool { self is :everywhere_thin | :where_known_thin }

// The key that sorts warnings, so that those on few records come last.
pub fn Extent.rank(self) -> Int {
  claim every other: Extent {
    if @is_thin() and not other.is_thin() { result > Int(other) }
  }

  Int(self)
}

// How a comparison reverses. `looks_worse` says that its first side has the higher rate overall.
pub data Finding { looks_worse: Bool, extent: Extent }

// What each extent says about the records on the two sides.
spec fn has_extent(
  worse: [Frozen<Record>],
  better: [Frozen<Record>],
  within: Division,
  extent: Extent,
  min_size: Int,
) -> Bool {
  opaque
  has_large = any value: Text { paradox.are_large_at(worse, better, within, value, min_size) }
  has_large_known = any value: Text {
    value != missing and paradox.are_large_at(worse, better, within, value, min_size)
  }

  match extent {
    :everywhere => paradox.reverses(worse, better, within) and has_large
    :where_known => paradox.reverses_where_known(worse, better, within) and has_large_known
    :where_large => paradox.nearly_reverses(worse, better, within, min_size)
    :where_large_known => paradox.nearly_reverses_where_known(worse, better, within, min_size)
    :everywhere_thin => paradox.reverses(worse, better, within) and not has_large
    :where_known_thin => paradox.reverses_where_known(worse, better, within) and not has_large_known
  }
}

pub spec fn holds_between(
  found: Finding,
  own: [Frozen<Record>],
  rival: [Frozen<Record>],
  within: Division,
  min_size: Int,
) -> Bool {
  if found.looks_worse {
    has_extent(own, rival, within, found.extent, min_size)
  } else {
    has_extent(rival, own, within, found.extent, min_size)
  }
}

// In how many subgroups a comparison reverses, ties and holds, and how many of those are large.
data Subgroups {
  reversed: Size = 0,
  large_reversed: Size = 0,
  tied: Size = 0,
  held: Size = 0,
  large_held: Size = 0,
}

// `worse` is this subgroup's part of the side that's worse overall.
fn Subgroups.add(edit self, worse: Tally, better: Tally, min_size: Int) {
  are_large = is_large(worse, min_size) and is_large(better, min_size)
  if better.is_worse_than(worse) {
    @reversed += 1
    if are_large { @large_reversed += 1 }
  } else if worse.is_worse_than(better) {
    @held += 1
    if are_large { @large_held += 1 }
  } else if are_comparable(worse, better) {
    @tied += 1
  }
}

fn Subgroups.all_reverse(self) -> Bool { @tied == 0 and @held == 0 }

// A stray is a small subgroup in which the comparison holds.
fn Subgroups.has_one_stray_at_most(self) -> Bool { @held <= 1 and @large_held == 0 }

fn Subgroups.nearly_all_reverse(self) -> Bool { @large_reversed >= 2 and @has_one_stray_at_most() }

// A quick test for whether the comparison could reverse in two large subgroups.
fn has_room_for_two_large(worse: Side, better: Side, min_size: Int) -> Bool {
  claim if sides_nearly_reverse_where_known(worse, better, min_size)
      and are_large_overall(worse, better, min_size) {
    result
  }

  is_large(worse.total, min_size)
    and is_large(better.total, min_size)
    and better.parts.count((_, tally) => is_large(tally, min_size)) >= 2
}

// Counts every subgroup but the missing one. Most pairs don't reverse, so to keep a factor with
// thousands of values quick, it returns none as soon as no extent could fit.
fn known_subgroups(worse: Side, better: Side, min_size: Int) -> Subgroups? {
  claim if result is some(known) {
    counts_known(known, worse, better, min_size)
  } else {
    not sides_need_warning(worse, better, min_size)
  }

  may_stray = has_room_for_two_large(worse, better, min_size)
  var known = Subgroups {}
  for value, tally in worse.parts {
    invariant counts_seen(
      known,
      worse,
      better,
      min_size,
      seen => seen != missing and not _rest.has(seen),
    )

    if value == missing { continue }
    known.add(tally, better.part(value), min_size)
    if not known.all_reverse() and not (may_stray and known.has_one_stray_at_most()) { return none }
  }

  known
}

fn Subgroups.with_missing(self, worse: Side, better: Side, min_size: Int) -> Subgroups {
  proved require counts_known(self, worse, better, min_size)
  claim counts_all(result, worse, better, min_size) by {
    count_missing_too(@reversed, value => is_worse_at(better, worse, value))
    count_missing_too(@tied, value => is_tied_at(worse, better, value))
    count_missing_too(@held, value => is_worse_at(worse, better, value))
    count_missing_too(
      @large_reversed,
      value => is_worse_where_large(better, worse, value, min_size),
    )
    count_missing_too(@large_held, value => is_worse_where_large(worse, better, value, min_size))
  }

  var all = self
  all.add(worse.part(missing), better.part(missing), min_size)
  all
}

// The first rule that fits gives the extent.
fn extent_of(worse: Side, better: Side, min_size: Int) -> Extent? {
  proved require is_worse(worse.total, better.total)
  claim if sides_need_warning(worse, better, min_size) { result is not none }
  claim if result is some(extent) { sides_have_extent(worse, better, extent, min_size) }

  known = try known_subgroups(worse, better, min_size)
  all = known.with_missing(worse, better, min_size)
  proof known_decide(known, worse, better, min_size)
  proof all_decide(all, worse, better, min_size)

  if all.all_reverse() and all.reversed >= 1 {
    if all.large_reversed > 0 { :everywhere } else { :everywhere_thin }
  } else if all.nearly_all_reverse() {
    :where_large
  } else if known.all_reverse() and known.reversed >= 2 {
    if known.large_reversed > 0 { :where_known } else { :where_known_thin }
  } else if known.nearly_all_reverse() {
    :where_large_known
  } else {
    none
  }
}

// Returns none if the comparison doesn't reverse. A tie has no direction to reverse.
pub fn compare(own: Side, theirs: Side, min_size: Int) -> Finding? {
  claim sides_show(result, own, theirs, min_size)

  if own.total.is_worse_than(theirs.total) {
    Finding { looks_worse: true, extent: try extent_of(own, theirs, min_size) }
  } else if theirs.total.is_worse_than(own.total) {
    Finding { looks_worse: false, extent: try extent_of(theirs, own, min_size) }
  } else {
    none
  }
}

// The same, with claims about the records that were counted. Only the claims need those.
pub fn between(
  own: Side,
  own_records: [Frozen<Record>],
  theirs: Side,
  their_records: [Frozen<Record>],
  within: Division,
  min_size: Int,
) -> Finding? {
  proved require describes(own, own_records, within) and describes(theirs, their_records, within)
  claim if needs_warning(own_records, their_records, within, min_size) { result is not none }
  claim if result is some(found) {
    holds_between(found, own_records, their_records, within, min_size)
  }

  found = compare(own, theirs, min_size)
  proof counts_bear_out(found, own, own_records, theirs, their_records, within, min_size)
  found
}

// Whether the comparison of any two sets of records deserves a warning, on account of one factor.
pub fn is_reversed_within(
  own: [Frozen<Record>],
  rival: [Frozen<Record>],
  within: Division,
  min_size: Int,
) -> Bool {
  claim if needs_warning(own, rival, within, min_size) { result }
  claim if result {
    any found: Finding { holds_between(found, own, rival, within, min_size) }
  }

  between(Side.of(own, within), own, Side.of(rival, within), rival, within, min_size) is not none
}
