// A slice of the records, with its remaining factors ranked.
import ./cuts
import ./groups { Division, Group }
import ./order { Bound }
import ./records { Dataset, Record, Records, missing }
import ./reversals { Divider, Reversal }
import ./separation { Separation, Sides, is_sharper }
import ./sides { describes }
import ./tally { Tally }

pub type MinSize = Int where it >= 1

// One value of one factor, which is given by its position in the dataset. With a bound, it's all
// the values on that side of `value`.
pub data Choice { factor: Size, value: Text, bound: Bound? = none }

// A bound leaves its factor free to be cut again.
pub fn Choice.fixes(self, factor: Int) -> Bool { @factor == factor and @bound is none }

// The division that has a group for this choice.
pub fn Choice.division(self) -> Division {
  Division { factor: @factor, cut: if @bound is none { none } else { @value } }
}

// That group's value.
pub fn Choice.group_value(self) -> Str {
  if @bound is some(bound) { bound.sign } else { @value }
}

// The division in which a bookmark shows this choice, in a slice that has these `divisions`. The
// missing value has a group in any of them, and is shown beside the slice's own cut.
pub fn Choice.shown_division(self, divisions: [Division]) -> Division {
  claim result.factor == @factor and (result == @division() or @group_value() == missing)

  if @group_value() != missing { return @division() }
  Division { factor: @factor, cut: divisions.last_where(own => own.factor == @factor)?.cut }
}

// How one factor divides a slice. The groups are in the order of `groups.sort_worst_first`, and
// `reversals` has a list for each of them. `tried` has the cuts that `cut` was the best of.
pub data Breakdown {
  factor: Size,
  cut: Text?,
  tried: List<Sides>,
  groups: List<Group>,
  separation: Separation,
  reversals: List<List<Reversal>>,
}

pub fn Breakdown.division(self) -> Division { Division { factor: @factor, cut: @cut } }

// The row exists, and has this choice's group. The missing value's is the same in any division.
pub spec fn offers(breakdown: Breakdown, row: Int, choice: Choice) -> Bool {
  breakdown.factor == choice.factor
    and breakdown.groups.get(row) is some(group)
    and group.value == choice.group_value()
    and (breakdown.division() == choice.division() or group.value == missing)
}

// The choice that opens one of the groups.
pub fn Breakdown.choice(self, row: Size) -> Choice {
  claim if any record in @groups[row].records {
    groups.has_value(record.value, @division(), @groups[row].value)
  } {
    offers(self, row, result)
  }

  value = @groups[row].value
  if @cut is some(cut) and value != missing {
    bound: Bound = if value == Bound.below.sign { :below } else { :at_least }
    Choice { factor: @factor, value: cut, bound }
  } else {
    Choice { factor: @factor, value }
  }
}

// The group that a choice opens.
pub fn Breakdown.row_of(self, choice: Choice) -> Size {
  proved require any group in @groups { group.value == choice.group_value() }
  claim @groups.get(result) is some(group) and group.value == choice.group_value()

  @groups.find_where(group => group.value == choice.group_value()) else panic("it has a group")
}

// Where the user has cut some of one slice's factors, by their positions in the dataset.
pub type HandCuts = Map<Size, Text>

// `ranking` has each factor that `choices` leaves free, the sharpest first. Comparisons are checked
// within `divisions`, which has those factors in the file's order, each followed by any cut in it.
pub data Analysis {
  choices: List<Choice>,
  hand_cuts: HandCuts,
  total: Tally,
  ranking: List<Breakdown>,
  divisions: List<Division>,
}

// The position of a free factor in the ranking.
pub fn Analysis.rank_of(self, factor: Size) -> Size {
  proved require any breakdown in @ranking { breakdown.factor == factor }
  claim @ranking.get(result) is some(breakdown) and breakdown.factor == factor

  @ranking.find_where(breakdown => breakdown.factor == factor) else panic("it's ranked")
}

// A reversal is listed for the group in this row.
pub spec fn is_reversed(breakdown: Breakdown, row: Int) -> Bool {
  breakdown.reversals.get(row) is some(listed) and not listed.is_empty()
}

spec fn is_measured(breakdown: Breakdown, min_size: Int) -> Bool {
  identical(
    breakdown.separation,
    separation.measure(breakdown.groups.map(group => group.tally), min_size, breakdown.tried),
  )
}

// The program only cuts an ordered factor, and no cut that it chose or tried has a small side.
spec fn is_fairly_cut(
  division: Division,
  tried: [Sides],
  dataset: Dataset,
  inside: [Frozen<Record>],
  min_size: Int,
) -> Bool {
  opaque
  cut = division.cut else return tried.is_empty()
  dataset.scales.has(division.factor)
    and cuts.is_possible(inside, division.factor, cut, min_size)
    and every sides in tried { sides.below >= min_size and sides.above >= min_size }
}

// A cut by hand is just where it was asked for, and no other was tried. Any other is the program's.
spec fn is_rightly_cut(
  division: Division,
  tried: [Sides],
  hand_cuts: HandCuts,
  dataset: Dataset,
  inside: [Frozen<Record>],
  min_size: Int,
) -> Bool {
  opaque
  match hand_cuts.get(division.factor) {
    some(cut) => division.cut == cut and tried.is_empty()
    none => is_fairly_cut(division, tried, dataset, inside, min_size)
  }
}

spec fn warns_within(
  breakdown: Breakdown,
  records: [Frozen<Record>],
  within: Division,
  min_size: Int,
) -> Bool {
  opaque
  breakdown.reversals.size == breakdown.groups.size and every row, group in breakdown.groups {
    reversals.is_complete(
      breakdown.reversals[row],
      group,
      breakdown.groups,
      records,
      breakdown.division(),
      within,
      min_size,
    )
  }
}

spec fn warns_truly(breakdown: Breakdown, records: [Frozen<Record>], min_size: Int) -> Bool {
  opaque
  reversals.are_true(breakdown.reversals, breakdown.groups, records, breakdown.division(), min_size)
}

spec fn has_no_repeats(ranking: [Breakdown]) -> Bool {
  every i, first in ranking {
    every j, second in ranking { i == j or first.factor != second.factor }
  }
}

// Factors that tie keep the file's order.
spec fn is_sharpest_first(ranking: [Breakdown]) -> Bool {
  every below in 0..ranking.size {
    every above in 0..below {
      is_sharper(ranking[above].separation, ranking[below].separation)
        or (not is_sharper(ranking[below].separation, ranking[above].separation)
          and ranking[above].factor < ranking[below].factor)
    }
  }
}

fn sort_sharpest_first(edit ranking: List<Breakdown>) {
  proved require every later in 0..ranking.size {
    every earlier in 0..later { ranking[earlier].factor < ranking[later].factor }
  }

  claim is_permutation(ranking, old ranking)
    and has_no_repeats(ranking)
    and is_sharpest_first(ranking)

  ranking.sort_by(breakdown => breakdown.separation.rank_key())
}

fn is_chosen(record: Record, choices: [Choice]) -> Bool {
  choices.all(choice => {
    value = record.values[choice.factor]
    bound = choice.bound else return value == choice.value
    value != missing and order.is_below(value, choice.value) == (bound is :below)
  })
}

// How a factor is to be divided in a slice, and the cuts that were tried for it.
data Plan { division: Division, tried: List<Sides> = [] }

fn Plan.of(
  dataset: Dataset,
  members: [Frozen<Record>],
  factor: Size,
  min_size: MinSize,
  hand_cuts: HandCuts,
) -> Plan {
  claim result.division.factor == factor
    and is_rightly_cut(result.division, result.tried, hand_cuts, dataset, members, min_size)

  if hand_cuts.get(factor) is some(cut) { return Plan { division: Division { factor, cut } } }
  if not dataset.scales.has(factor) { return Plan { division: Division { factor } } }

  tried = cuts.possible(members, factor, min_size)
  Plan {
    division: Division { factor, cut: cuts.sharpest(tried)?.value },
    tried: tried.map(cut => cut.sides()),
  }
}

fn planned_divisions(plans: [Plan]) -> List<Division> {
  claim every plan in plans {
    result.has(Division { factor: plan.division.factor }) and result.has(plan.division)
  }

  var found = List<Division>()
  for plan in plans {
    found.push(Division { factor: plan.division.factor })
    if plan.division.cut is not none { found.push(plan.division) }
  }

  found
}

fn break_down(
  members: [Frozen<Record>],
  plan: Plan,
  dividers: [Divider],
  min_size: MinSize,
) -> Breakdown {
  proved require every divider in dividers { describes(divider.whole, members, divider.within) }

  claim result.division() == plan.division
    and result.tried == plan.tried
    and is_breakdown(result, members, min_size)
  claim every divider in dividers {
    divider.within.factor == plan.division.factor
      or warns_within(result, members, divider.within, min_size)
  }

  division = plan.division
  var parts = groups.split(members, division)
  groups.sort_worst_first(edit parts, min_size)
  sharpness = separation.measure(parts.map(group => group.tally), min_size, plan.tried)
  found = reversals.find(parts, members, division, dividers, min_size)
  Breakdown {
    factor: division.factor,
    cut: division.cut,
    tried: plan.tried,
    groups: parts,
    separation: sharpness,
    reversals: found,
  }
}

// A missing value is within no bound.
pub spec fn meets(record: Record, choice: Choice) -> Bool {
  record.values.get(choice.factor) is some(value) and match choice.bound {
    none => value == choice.value
    some(:below) => value != missing and order.is_below(value, choice.value)
    some(:at_least) => value != missing and not order.is_below(value, choice.value)
  }
}

pub spec fn has_choices(record: Record, choices: [Choice]) -> Bool {
  every choice in choices { meets(record, choice) }
}

// The records within every chosen bound and value.
pub spec fn slice_of(dataset: Dataset, choices: [Choice]) -> [Frozen<Record>] {
  dataset.records.filter(record => has_choices(record.value, choices))
}

// Only a bound's factor is chosen again, and each bound is in an ordered factor of its own kind.
pub spec fn can_be_chosen(dataset: Dataset, choices: [Choice]) -> Bool {
  every later, choice in choices {
    choice.factor < dataset.factors.size
      and (choice.bound is none or dataset.can_cut(choice.factor, choice.value))
      and every earlier in 0..later {
        choices[earlier].factor != choice.factor or choices[earlier].bound is not none
      }
  }
}

pub spec fn can_be_reached(dataset: Dataset, choices: [Choice]) -> Bool {
  can_be_chosen(dataset, choices)
    and any record in dataset.records { has_choices(record.value, choices) }
}

pub fn members_of(dataset: Dataset, choices: [Choice]) -> Records {
  claim identical(result[..], slice_of(dataset, choices))

  dataset.records.filter(record => is_chosen(record.value, choices))
}

// The same, from the members of the slice without the last choice.
pub fn members_among(outer: [Frozen<Record>], dataset: Dataset, choices: [Choice]) -> Records {
  proved require not choices.is_empty()
    and identical(outer, slice_of(dataset, choices[..choices.size - 1]))
  claim identical(result[..], slice_of(dataset, choices))

  spec earlier = choices[..choices.size - 1]
  last = choices[choices.size - 1..]
  proof groups.filter_twice(
    dataset.records,
    record => has_choices(record.value, earlier),
    record => has_choices(record.value, last),
    record => has_choices(record.value, choices),
  )
  outer.filter(record => is_chosen(record.value, last))
}

// One more choice narrows a slice to the records in that choice's group.
pub proof fn narrows(dataset: Dataset, choices: [Choice], choice: Choice, division: Division) {
  require division.factor == choice.factor,
    division == choice.division() or choice.group_value() == missing
  claim identical(
    slice_of(dataset, choices + [choice]),
    groups.with_value(slice_of(dataset, choices), division, choice.group_value()),
  )

  groups.filter_twice(
    dataset.records,
    record => has_choices(record.value, choices),
    record => groups.has_value(record.value, division, choice.group_value()),
    record => has_choices(record.value, choices + [choice]),
  )
}

pub proof fn has_group_for(breakdown: Breakdown, inside: [Frozen<Record>], choice: Choice) {
  require groups.is_partition(breakdown.groups, inside, breakdown.division()),
    breakdown.factor == choice.factor
  require breakdown.division() == choice.division() or choice.group_value() == missing
  claim if any record in inside { meets(record.value, choice) } {
    any group in breakdown.groups { group.value == choice.group_value() }
  }
}

// All that's claimed of one factor in the ranking of these records, but for the reversals that it
// mustn't miss.
pub spec fn is_breakdown(breakdown: Breakdown, inside: [Frozen<Record>], min_size: Int) -> Bool {
  groups.is_partition(breakdown.groups, inside, breakdown.division())
    and groups.are_worst_first(breakdown.groups, min_size)
    and is_measured(breakdown, min_size)
    and breakdown.reversals.size == breakdown.groups.size
    and warns_truly(breakdown, inside, min_size)
}

// The breakdown is right about the analysis's slice, and misses no reversal within another factor.
pub spec fn is_checked(
  breakdown: Breakdown,
  analysis: Analysis,
  dataset: Dataset,
  min_size: Int,
) -> Bool {
  is_checked_within(breakdown, slice_of(dataset, analysis.choices), analysis.divisions, min_size)
}

pub spec fn is_checked_within(
  breakdown: Breakdown,
  inside: [Frozen<Record>],
  divisions: [Division],
  min_size: Int,
) -> Bool {
  opaque
  is_breakdown(breakdown, inside, min_size) and every within in divisions {
    within.factor == breakdown.factor or warns_within(breakdown, inside, within, min_size)
  }
}

// `analysis` is right about the slice that its own choices name.
pub spec fn is_analysis(analysis: Analysis, dataset: Dataset, min_size: Int) -> Bool {
  opaque
  inside = slice_of(dataset, analysis.choices)
  tally.counts(analysis.total, inside)
    and has_no_repeats(analysis.ranking)
    and is_sharpest_first(analysis.ranking)
    and (every factor in 0..dataset.factors.size {
      (any breakdown in analysis.ranking { breakdown.factor == factor })
        == every choice in analysis.choices { choice.factor != factor or choice.bound is not none }
    })
    and every breakdown in analysis.ranking {
      breakdown.factor < dataset.factors.size
        and is_rightly_cut(
          breakdown.division(),
          breakdown.tried,
          analysis.hand_cuts,
          dataset,
          inside,
          min_size,
        )
        and analysis.divisions.has(Division { factor: breakdown.factor })
        and analysis.divisions.has(breakdown.division())
        and is_checked(breakdown, analysis, dataset, min_size)
    }
}

// What `is_analysis` says of one factor in the ranking.
pub proof fn ranked_is_right(analysis: Analysis, dataset: Dataset, min_size: Int, rank: Size) {
  require is_analysis(analysis, dataset, min_size)
  claim if analysis.ranking.get(rank) is some(breakdown) {
    is_checked(breakdown, analysis, dataset, min_size)
  }

  claim if analysis.ranking.get(rank) is some(breakdown)
      and analysis.hand_cuts.get(breakdown.factor) is some(cut) {
    breakdown.cut == cut and breakdown.tried.is_empty()
  }
}

fn free_factors_of(dataset: Dataset, choices: [Choice]) -> List<Size> {
  List
    .filled_by(dataset.factors.size, factor => Size(factor))
    .filter(factor => not choices.any(choice => choice.fixes(factor)))
}

fn plans_of(
  dataset: Dataset,
  members: [Frozen<Record>],
  factors: [Size],
  min_size: MinSize,
  hand_cuts: HandCuts,
) -> List<Plan> {
  claim result.size == factors.size and every at, plan in result {
    plan.division.factor == factors[at]
      and is_rightly_cut(plan.division, plan.tried, hand_cuts, dataset, members, min_size)
  }

  factors.map(factor => Plan.of(dataset, members, factor, min_size, hand_cuts))
}

// The divisions that the slice's analysis has if nothing is cut by hand.
pub fn program_divisions(dataset: Dataset, choices: [Choice], min_size: MinSize) -> List<Division> {
  program_divisions_among(members_of(dataset, choices), dataset, choices, min_size)
}

// The same, from the slice's members.
pub fn program_divisions_among(
  members: [Frozen<Record>],
  dataset: Dataset,
  choices: [Choice],
  min_size: MinSize,
) -> List<Division> {
  planned_divisions(plans_of(dataset, members, free_factors_of(dataset, choices), min_size, Map()))
}

pub spec fn are_program_divisions(
  divisions: [Division],
  dataset: Dataset,
  choices: [Choice],
  min_size: MinSize,
) -> Bool {
  if program_divisions(dataset, choices, min_size) returns usual { usual == divisions }
}

pub spec fn is_program_division(
  division: Division,
  dataset: Dataset,
  choices: [Choice],
  min_size: MinSize,
) -> Bool {
  program_divisions(dataset, choices, min_size) returns _
    and program_divisions(dataset, choices, min_size).has(division)
}

pub fn analyze(
  dataset: Dataset,
  choices: [Choice],
  min_size: MinSize,
  hand_cuts: HandCuts = Map(),
) -> Analysis {
  claim result.choices == choices and is_analysis(result, dataset, min_size)
  claim identical(result.hand_cuts, hand_cuts)
  claim if hand_cuts.is_empty() {
    are_program_divisions(result.divisions, dataset, choices, min_size)
  }

  members = members_of(dataset, choices)
  free_factors = free_factors_of(dataset, choices)
  plans = plans_of(dataset, members, free_factors, min_size, hand_cuts)

  // A factor that has been fixed has one value here, so nothing can reverse within it.
  divisions = planned_divisions(plans)
  dividers = divisions.map(within => Divider.of(members, within))
  var ranking = plans.map(plan => break_down(members, plan, dividers, min_size))
  prove every breakdown in ranking {
    breakdown.factor < dataset.factors.size
      and is_rightly_cut(
        breakdown.division(),
        breakdown.tried,
        hand_cuts,
        dataset,
        members,
        min_size,
      )
      and divisions.has(Division { factor: breakdown.factor })
      and divisions.has(breakdown.division())
      and is_checked_within(breakdown, members, divisions, min_size)
  }

  prove every breakdown in ranking { free_factors.has(breakdown.factor) }
  prove every at, factor in free_factors { ranking[at].factor == factor }
  sort_sharpest_first(edit ranking)
  prove every factor in 0..dataset.factors.size {
    (any breakdown in ranking { breakdown.factor == factor }) == free_factors.has(factor)
  }

  Analysis { choices, hand_cuts, total: Tally.of(members), ranking, divisions }
}

// The slice's groups and their reversals, for a division that its ranking doesn't have.
pub fn Analysis.divided_by(
  self,
  dataset: Dataset,
  division: Division,
  min_size: MinSize,
) -> Breakdown {
  claim result.division() == division and is_checked(result, self, dataset, min_size)

  break_down_by(members_of(dataset, @choices), division, @divisions, min_size)
}

// The same for any records, whose groups are checked within each of `others`.
pub fn break_down_by(
  members: [Frozen<Record>],
  division: Division,
  others: [Division],
  min_size: MinSize,
) -> Breakdown {
  claim result.division() == division and is_checked_within(result, members, others, min_size)

  // A factor isn't checked within itself.
  dividers = others
    .filter(within => within.factor != division.factor)
    .map(within => Divider.of(members, within))
  break_down(members, Plan { division }, dividers, min_size)
}
