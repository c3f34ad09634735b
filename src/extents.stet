// Decides whether the comparison of two sides reverses inside their subgroups, and how widely.
part extent_proofs

import ./groups { Division, has_enough, is_large, with_value }
import ./paradox { needs_warning }
import ./records { Record, missing }
import ./sides { Side, are_comparable, describes, describes_beside, matches }
import ./tally { is_worse }

// Only the subgroups in which both sides have results count. A subgroup is large if both sides are.
pub type Extent =
  | everywhere         // It reverses in every subgroup, and at least one is large.
  | where_known        // It reverses in all but the missing one: two or more, and one is large.
  | where_large        // It reverses in two or more large ones, and holds in one small one at most.
  | where_large_known  // The same, but only if the missing one is set aside.
  | everywhere_thin    // It reverses in every subgroup, but they're all small.
  | where_known_thin   // It reverses in all but the missing one: two or more, but all small.

pub fn Extent.is_thin(self) -> Bool { self is :everywhere_thin | :where_known_thin }

// What each extent says about the records on the two sides.
pub spec fn has_extent(
  worse: [Frozen<Record>],
  better: [Frozen<Record>],
  within: Division,
  extent: Extent,
  min_size: Int,
) -> Bool {
  opaque
  has_large = any value: Text { paradox.are_large_at(worse, better, within, value, min_size) }
  has_large_known = any value: Text {
    value != missing and paradox.are_large_at(worse, better, within, value, min_size)
  }

  match extent {
    :everywhere => paradox.reverses(worse, better, within) and has_large
    :where_known => paradox.reverses_where_known(worse, better, within) and has_large_known
    :where_large => paradox.nearly_reverses(worse, better, within, min_size)
    :where_large_known => paradox.nearly_reverses_where_known(worse, better, within, min_size)
    :everywhere_thin => paradox.reverses(worse, better, within) and not has_large
    :where_known_thin => paradox.reverses_where_known(worse, better, within) and not has_large_known
  }
}

fn reverses_everywhere(worse: Side, better: Side) -> Bool {
  worse.parts.all((value, tally) => {
    other = better.part(value)
    other.is_worse_than(tally) or not are_comparable(tally, other)
  }) and worse.parts.any((value, tally) => better.part(value).is_worse_than(tally))
}

fn reverses_where_known(worse: Side, better: Side) -> Bool {
  claim if is_worse(worse.total, better.total) {
    result == sides_reverse_where_known(worse, better)
  }

  worse.parts.all((value, tally) => {
    other = better.part(value)
    value == missing or other.is_worse_than(tally) or not are_comparable(tally, other)
  })
    and worse.parts.count(
      (value, tally) => value != missing and better.part(value).is_worse_than(tally)
    ) >= 2
}

// Counts the large subgroups in which the first side has the worse rate.
fn count_worse_where_large(first: Side, second: Side, min_size: Int, counts_missing: Bool) -> Size {
  claim if result > 0 {
    any value: Text {
      (counts_missing or value != missing) and is_worse_where_large(first, second, value, min_size)
    }
  }

  claim (result >= 2)
    == (has_enough(first.total, min_size) and has_enough(second.total, min_size) and any one: Text {
      any other: Text {
        one != other
          and (counts_missing or (one != missing and other != missing))
          and is_worse_where_large(first, second, one, min_size)
          and is_worse_where_large(first, second, other, min_size)
      }
    })

  claim if result == 0
      and has_enough(first.total, min_size)
      and has_enough(second.total, min_size) {
    every value: Text {
      if counts_missing or value != missing {
        not is_worse_where_large(first, second, value, min_size)
      }
    }
  }

  if not is_large(first.total, min_size) or not is_large(second.total, min_size) { return 0 }
  first.parts.count((value, tally) => {
    is_large(tally, min_size)
      and (counts_missing or value != missing)
      and is_large(second.part(value), min_size)
      and tally.is_worse_than(second.part(value))
  })
}

// Counts the subgroups of any size in which the first side has the worse rate.
fn count_worse(first: Side, second: Side, counts_missing: Bool) -> Size {
  claim (result <= 1) == every one: Text {
    every other: Text {
      if (counts_missing or (one != missing and other != missing))
          and is_worse_at(first, second, one)
          and is_worse_at(first, second, other) {
        one == other
      }
    }
  }

  first.parts.count((value, tally) => {
    (counts_missing or value != missing) and tally.is_worse_than(second.part(value))
  })
}

pub fn extent_of(worse: Side, better: Side, min_size: Int) -> Extent? {
  proved require is_worse(worse.total, better.total)
  claim if sides_need_warning(worse, better, min_size) { result is not none }
  claim if result is some(extent) { sides_have_extent(worse, better, extent, min_size) }

  large_reversed = count_worse_where_large(better, worse, min_size, counts_missing: true)
  if reverses_everywhere(worse, better) {
    return if large_reversed > 0 { :everywhere } else { :everywhere_thin }
  }

  is_reversed = large_reversed >= 2
    and count_worse_where_large(worse, better, min_size, counts_missing: true) == 0
    and count_worse(worse, better, counts_missing: true) <= 1
  if is_reversed { return :where_large }

  // Most pairs have no missing subgroup to set aside, and this saves going through them again.
  if not worse.parts.has(missing) { return none }
  if not reverses_where_known(worse, better) {
    is_reversed_where_known = large_reversed >= 2
      and count_worse_where_large(worse, better, min_size, counts_missing: false) == 0
      and count_worse_where_large(better, worse, min_size, counts_missing: false) >= 2
      and count_worse(worse, better, counts_missing: false) <= 1
    return if is_reversed_where_known { :where_large_known } else { none }
  }

  has_large = worse.parts.any((value, tally) => {
    value != missing and is_large(tally, min_size) and is_large(better.part(value), min_size)
  })

  if has_large { :where_known } else { :where_known_thin }
}
