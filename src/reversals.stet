// Finds comparisons that reverse inside their subgroups, which is Simpson's paradox.
//
// A table invites two kinds of comparison: one value with another, and one value with the slice as
// a whole. The second always points the same way as that value against all the rest.
import ./groups { Group, is_large }
import ./records { Record }
import ./tally { Tally }

// `group` is a position among the same factor's groups.
pub type Rival = group(Size) | rest

// Only the subgroups in which both sides have results count. A subgroup is large if both sides are.
pub type Extent =
  | everywhere       // It reverses in every subgroup, and at least one is large.
  | where_large      // It reverses in two or more large ones, and holds in one small one at most.
  | everywhere_thin  // It reverses in every subgroup, but they're all small.

// A group's comparison with `rival` reverses within the values of the factor `within`.
pub data Reversal { rival: Rival, within: Size, extent: Extent }

// One side of a comparison, counted as a whole and by the values of another factor.
pub data Side { total: Tally, parts: Map<Text, Tally> }

pub fn Side.of(records: [Frozen<Record>], within: Size) -> Side {
  var parts = Map<Text, Tally>()
  for record in records {
    parts.get_or_insert(record.values[within], Tally {}).add(record.outcome)
  }

  Side { total: Tally.of(records), parts }
}

pub fn Side.part(self, value: Str) -> Tally { @parts.get(value) else Tally {} }

// What's left of this side without `own`. It has only the subgroups that `own` has, since the two
// can't be compared in any other.
pub fn Side.without(self, own: Side) -> Side {
  var parts = Map<Text, Tally>()
  for value, tally in own.parts { parts[value] = @part(value).without(tally) }
  Side { total: @total.without(own.total), parts }
}

pub fn are_comparable(first: Tally, second: Tally) -> Bool {
  first.inspected() > 0 and second.inspected() > 0
}

fn reverses_everywhere(worse: Side, better: Side) -> Bool {
  worse.parts.all((value, tally) => {
    other = better.part(value)
    other.is_worse_than(tally) or not are_comparable(tally, other)
  }) and worse.parts.any((value, tally) => better.part(value).is_worse_than(tally))
}

// Counts the large subgroups in which the first side has the worse rate.
fn count_worse_where_large(first: Side, second: Side, min_size: Int) -> Size {
  if not is_large(first.total, min_size) or not is_large(second.total, min_size) { return 0 }
  first.parts.count((value, tally) => {
    is_large(tally, min_size)
      and is_large(second.part(value), min_size)
      and tally.is_worse_than(second.part(value))
  })
}

fn extent_of(worse: Side, better: Side, min_size: Int) -> Extent? {
  large_reversed = count_worse_where_large(better, worse, min_size)
  if reverses_everywhere(worse, better) {
    return if large_reversed > 0 { :everywhere } else { :everywhere_thin }
  }

  is_reversed = large_reversed >= 2
    and count_worse_where_large(worse, better, min_size) == 0
    and worse.parts.count((value, tally) => tally.is_worse_than(better.part(value))) <= 1
  if is_reversed { :where_large } else { none }
}

// Returns none if the comparison doesn't reverse. A tie has no direction to reverse.
fn compare(own: Side, rival: Side, min_size: Int) -> Extent? {
  if own.total.is_worse_than(rival.total) { return extent_of(own, rival, min_size) }
  if rival.total.is_worse_than(own.total) { return extent_of(rival, own, min_size) }
  none
}

// Each side of a reversal is the worse one somewhere and the better one somewhere else, so it has
// both a reject and a pass. Passing over the other groups keeps a column of serial numbers cheap.
fn is_mixed(tally: Tally) -> Bool { tally.rejects > 0 and tally.passes > 0 }

// A factor within which comparisons are checked, and the whole slice as it divides it.
pub data Divider { factor: Size, whole: Side }

pub fn Divider.of(records: [Frozen<Record>], factor: Size) -> Divider {
  Divider { factor, whole: Side.of(records, factor) }
}

// Returns the reversals of each of `groups`, which are all of a slice's groups by `factor`.
pub fn find(
  groups: [Group],
  factor: Size,
  dividers: [Divider],
  min_size: Int,
) -> List<List<Reversal>> {
  var found = List.filled(groups.size, List<Reversal>())
  mixed = List.filled_by(groups.size, row => row).filter(row => is_mixed(groups[row].tally))
  for divider in dividers {
    within = divider.factor
    if within == factor { continue }

    sides = mixed.map(row => Side.of(groups[row].records, within))
    for position, own in sides {
      edit listed = found[mixed[position]]
      for other_position, rival in sides {
        extent = compare(own, rival, min_size) else continue
        listed.push(Reversal { rival: :group(mixed[other_position]), within, extent })
      }

      // With two groups, the rest is the other one.
      if groups.size > 2 and compare(own, divider.whole.without(own), min_size) is some(extent) {
        listed.push(Reversal { rival: :rest, within, extent })
      }
    }
  }

  found
}
