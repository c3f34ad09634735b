// Finds where to cut an ordered factor in two.
import ./groups { is_large }
import ./order
import ./records { Record, Records, missing }
import ./separation { Sides, deviance }
import ./tally { Tally }

// Rounding moves a deviance by less than this for each record.
const rounding_per_record = 4e-15

// `above` counts the records at `value` too.
pub data Cut { value: Text, below: Tally, above: Tally }

pub fn Cut.sides(self) -> Sides {
  Sides { below: @below.inspected(), above: @above.inspected() }
}

// The records that have a value, lowest first.
fn in_order(records: [Frozen<Record>], factor: Size) -> Records {
  var known = records.filter(record => record.values[factor] != missing)
  known.sort_with((first, second) => order.is_below(first.values[factor], second.values[factor]))
  known
}

// Every cut that leaves the minimum size on both sides, lowest first.
pub fn possible(records: [Frozen<Record>], factor: Size, min_size: Int) -> List<Cut> {
  known = in_order(records, factor)
  total = Tally.of(known)
  var found = List<Cut>(), below = Tally {}
  for at, record in known {
    value = record.values[factor]
    above = total.without(below)
    is_new = at > 0 and order.is_below(known[at - 1].values[factor], value)
    if is_new and is_large(below, min_size) and is_large(above, min_size) {
      found.push(Cut { value, below, above })
    }

    below.add(record.outcome)
  }

  found
}

// The cut whose sides give the most information about the result, or the first of those that tie.
pub fn sharpest(tried: [Cut]) -> Cut? {
  claim if result is some(cut) { tried.has(cut) } else { tried.is_empty() }

  unexplained = tried.map(cut => deviance(cut.below) + deviance(cut.above))
  least = try unexplained.min()
  margin = rounding_per_record * F64(tried[0].below.inspected() + tried[0].above.inspected())
  tried[
    unexplained.find_where(left => left <= least + margin) else panic("the least is among them")
  ]
}
