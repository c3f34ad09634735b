// A slice of the records, with its remaining factors ranked.
import ./cuts
import ./groups { Division, Group }
import ./order { Bound }
import ./records { Dataset, Record, Records, missing }
import ./reversals { Divider, Reversal }
import ./separation { Separation, Sides, is_sharper }
import ./tally { Tally }

pub type MinSize = Int where it >= 1

// One value of one factor, which is given by its position in the dataset. With a bound, it's all
// the values on that side of `value`.
pub data Choice { factor: Size, value: Text, bound: Bound? = none }

// A bound leaves its factor free to be cut again.
pub fn Choice.fixes(self, factor: Int) -> Bool { @factor == factor and @bound is none }

// The division that has a group for this choice.
pub fn Choice.division(self) -> Division {
  Division { factor: @factor, cut: if @bound is none { none } else { @value } }
}

// That group's value.
pub fn Choice.group_value(self) -> Str {
  if @bound is some(bound) { bound.sign } else { @value }
}

// How one factor divides a slice. The groups are in the order of `groups.sort_worst_first`, and
// `reversals` has a list for each of them.
pub data Breakdown {
  factor: Size,
  cut: Text?,
  groups: List<Group>,
  separation: Separation,
  reversals: List<List<Reversal>>,
}

pub fn Breakdown.division(self) -> Division { Division { factor: @factor, cut: @cut } }

// The choice that opens one of the groups.
pub fn Breakdown.choice(self, row: Size) -> Choice {
  value = @groups[row].value
  if @cut is some(cut) and value != missing {
    bound: Bound = if value == Bound.below.sign { :below } else { :at_least }
    Choice { factor: @factor, value: cut, bound }
  } else {
    Choice { factor: @factor, value }
  }
}

// `ranking` has each factor that `choices` leaves free, the sharpest first. Comparisons are checked
// within `divisions`, which has those factors in the file's order, each followed by any cut in it.
pub data Analysis {
  choices: List<Choice>,
  total: Tally,
  ranking: List<Breakdown>,
  divisions: List<Division>,
}

// A reversal is listed for the group in this row.
pub spec fn is_reversed(breakdown: Breakdown, row: Int) -> Bool {
  breakdown.reversals.get(row) is some(listed) and not listed.is_empty()
}

spec fn is_measured(breakdown: Breakdown, min_size: Int) -> Bool {
  identical(
    breakdown.separation,
    separation.measure(breakdown.groups.map(group => group.tally), min_size),
  )
}

spec fn warns_within(breakdown: Breakdown, records: [Frozen<Record>], within: Division) -> Bool {
  opaque
  breakdown.reversals.size == breakdown.groups.size and every row, group in breakdown.groups {
    reversals.is_complete(
      breakdown.reversals[row],
      group,
      breakdown.groups,
      records,
      breakdown.division(),
      within,
    )
  }
}

spec fn warns_truly(breakdown: Breakdown, records: [Frozen<Record>], min_size: Int) -> Bool {
  opaque
  reversals.are_true(breakdown.reversals, breakdown.groups, records, breakdown.division(), min_size)
}

spec fn has_no_repeats(ranking: [Breakdown]) -> Bool {
  every i, first in ranking {
    every j, second in ranking { i == j or first.factor != second.factor }
  }
}

// Factors that tie keep the file's order.
spec fn is_sharpest_first(ranking: [Breakdown]) -> Bool {
  every below in 0..ranking.size {
    every above in 0..below {
      is_sharper(ranking[above].separation, ranking[below].separation)
        or (not is_sharper(ranking[below].separation, ranking[above].separation)
          and ranking[above].factor < ranking[below].factor)
    }
  }
}

fn sort_sharpest_first(edit ranking: List<Breakdown>) {
  proved require every later in 0..ranking.size {
    every earlier in 0..later { ranking[earlier].factor < ranking[later].factor }
  }

  claim is_permutation(ranking, old ranking)
    and has_no_repeats(ranking)
    and is_sharpest_first(ranking)

  ranking.sort_by(breakdown => breakdown.separation.rank_key())
}

fn is_chosen(record: Record, choices: [Choice]) -> Bool {
  choices.all(choice => {
    value = record.values[choice.factor]
    bound = choice.bound else return value == choice.value
    value != missing and order.is_below(value, choice.value) == (bound is :below)
  })
}

// How a factor is to be divided in a slice, and the cuts that were tried for it.
data Plan { division: Division, tried: List<Sides> = [] }

fn Plan.of(dataset: Dataset, members: [Frozen<Record>], factor: Size, min_size: MinSize) -> Plan {
  if not dataset.scales.has(factor) { return Plan { division: Division { factor } } }

  tried = cuts.possible(members, factor, min_size)
  Plan {
    division: Division { factor, cut: cuts.sharpest(tried)?.value },
    tried: tried.map(cut => cut.sides()),
  }
}

fn divisions_of(plans: [Plan]) -> List<Division> {
  var found = List<Division>()
  for plan in plans {
    found.push(Division { factor: plan.division.factor })
    if plan.division.cut is not none { found.push(plan.division) }
  }

  found
}

fn break_down(
  members: [Frozen<Record>],
  plan: Plan,
  dividers: [Divider],
  min_size: MinSize,
) -> Breakdown {
  proved require every divider in dividers {
    reversals.describes(divider.whole, members, divider.within)
  }

  claim result.division() == plan.division and is_breakdown(result, members, min_size)
  claim every divider in dividers {
    divider.within.factor == plan.division.factor or warns_within(result, members, divider.within)
  }

  division = plan.division
  var parts = groups.split(members, division)
  groups.sort_worst_first(edit parts, min_size)
  sharpness = separation.measure(parts.map(group => group.tally), min_size, plan.tried)
  found = reversals.find(parts, members, division, dividers, min_size)
  Breakdown {
    factor: division.factor,
    cut: division.cut,
    groups: parts,
    separation: sharpness,
    reversals: found,
  }
}

pub spec fn has_choices(record: Record, choices: [Choice]) -> Bool {
  every choice in choices {
    groups.has_value(record, Division { factor: choice.factor }, choice.value)
  }
}

// The records that have every chosen value.
pub spec fn slice_of(dataset: Dataset, choices: [Choice]) -> [Frozen<Record>] {
  dataset.records.filter(record => has_choices(record.value, choices))
}

pub fn members_of(dataset: Dataset, choices: [Choice]) -> Records {
  claim identical(result[..], slice_of(dataset, choices))

  dataset.records.filter(record => is_chosen(record.value, choices))
}

// One more choice narrows a slice to the records in it that have that value.
pub proof fn narrows(dataset: Dataset, choices: [Choice], choice: Choice) {
  claim identical(
    slice_of(dataset, choices + [choice]),
    groups.with_value(slice_of(dataset, choices), Division { factor: choice.factor }, choice.value),
  )

  filter_twice(
    dataset.records,
    record => has_choices(record.value, choices),
    record => groups.has_value(record.value, Division { factor: choice.factor }, choice.value),
    record => has_choices(record.value, choices + [choice]),
  )
}

proof fn filter_twice<T: Exact>(
  items: [T],
  first: fn(T) -> Bool,
  second: fn(T) -> Bool,
  both: fn(T) -> Bool,
) {
  require every item in items { both(item) == (first(item) and second(item)) }
  claim identical(items.filter(both), items.filter(first).filter(second))
}

// All that's claimed of one factor in the ranking of these records, but for the reversals that it
// mustn't miss.
pub spec fn is_breakdown(breakdown: Breakdown, inside: [Frozen<Record>], min_size: Int) -> Bool {
  groups.divide(breakdown.groups, inside, breakdown.division())
    and groups.are_worst_first(breakdown.groups, min_size)
    and is_measured(breakdown, min_size)
    and breakdown.reversals.size == breakdown.groups.size
    and warns_truly(breakdown, inside, min_size)
}

// `analysis` is right about the slice that its own choices name.
pub spec fn is_analysis(analysis: Analysis, dataset: Dataset, min_size: Int) -> Bool {
  opaque
  inside = slice_of(dataset, analysis.choices)
  tally.counts(analysis.total, inside)
    and has_no_repeats(analysis.ranking)
    and is_sharpest_first(analysis.ranking)
    and (every factor in 0..dataset.factors.size {
      (any breakdown in analysis.ranking { breakdown.factor == factor })
        == every choice in analysis.choices { choice.factor != factor }
    })
    and every breakdown in analysis.ranking {
      breakdown.factor < dataset.factors.size
        and is_breakdown(breakdown, inside, min_size)
        and every other in analysis.ranking {
          other.factor == breakdown.factor or warns_within(breakdown, inside, other.division())
        }
    }
}

pub fn analyze(dataset: Dataset, choices: [Choice], min_size: MinSize) -> Analysis {
  claim result.choices == choices and is_analysis(result, dataset, min_size)

  spec inside = slice_of(dataset, choices)
  members = members_of(dataset, choices)

  free_factors = List
    .filled_by(dataset.factors.size, factor => Size(factor))
    .filter(factor => not choices.any(choice => choice.fixes(factor)))

  plans = free_factors.map(factor => Plan.of(dataset, members, factor, min_size))

  // A factor that has been fixed has one value here, so nothing can reverse within it.
  divisions = divisions_of(plans)
  dividers = divisions.map(within => Divider.of(members, within))
  var ranking = plans.map(plan => break_down(members, plan, dividers, min_size))
  prove every breakdown in ranking { is_breakdown(breakdown, inside, min_size) }
  prove every breakdown in ranking { free_factors.has(breakdown.factor) }
  prove every breakdown in ranking {
    every other in free_factors {
      other == breakdown.factor or warns_within(breakdown, inside, Division { factor: other })
    }
  }

  sort_sharpest_first(edit ranking)
  Analysis { choices, total: Tally.of(members), ranking, divisions }
}

// The slice's groups and their reversals, for a division that its ranking doesn't have.
pub fn Analysis.divided_by(
  self,
  dataset: Dataset,
  division: Division,
  min_size: MinSize,
) -> Breakdown {
  members = members_of(dataset, @choices)
  dividers = @divisions.map(within => Divider.of(members, within))
  break_down(members, Plan { division }, dividers, min_size)
}
