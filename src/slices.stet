// A slice of the records, with its remaining factors ranked.
import ./groups { Group }
import ./records { Dataset, Record }
import ./reversals { Divider, Reversal }
import ./separation { Separation, is_sharper }
import ./tally { Tally }

pub type MinSize = Int where it >= 1

// One value of one factor, which is given by its position in the dataset.
pub data Choice { factor: Size, value: Text }

// How one factor divides a slice. The groups are in the order of `groups.sort_worst_first`, and
// `reversals` has a list for each of them.
pub data Breakdown {
  factor: Size,
  groups: List<Group>,
  separation: Separation,
  reversals: List<List<Reversal>>,
}

// `ranking` has each factor that `choices` leaves free, the sharpest first.
pub data Analysis { choices: List<Choice>, total: Tally, ranking: List<Breakdown> }

spec fn is_measured(breakdown: Breakdown, min_size: Int) -> Bool {
  identical(
    breakdown.separation,
    separation.measure(breakdown.groups.map(group => group.tally), min_size),
  )
}

spec fn warns_within(breakdown: Breakdown, records: [Frozen<Record>], within: Int) -> Bool {
  opaque
  breakdown.reversals.size == breakdown.groups.size and every row, group in breakdown.groups {
    reversals.is_complete(
      breakdown.reversals[row],
      group,
      breakdown.groups,
      records,
      breakdown.factor,
      within,
    )
  }
}

spec fn warns_truly(breakdown: Breakdown, records: [Frozen<Record>], min_size: Int) -> Bool {
  opaque
  reversals.are_true(breakdown.reversals, breakdown.groups, records, breakdown.factor, min_size)
}

// Factors that tie keep the file's order, and none is listed twice.
spec fn is_sharpest_first(ranking: [Breakdown]) -> Bool {
  every below in 0..ranking.size {
    every above in 0..below {
      is_sharper(ranking[above].separation, ranking[below].separation)
        or (not is_sharper(ranking[below].separation, ranking[above].separation)
          and ranking[above].factor < ranking[below].factor)
    }
  }
}

fn sort_sharpest_first(edit ranking: List<Breakdown>) {
  proved require every later in 0..ranking.size {
    every earlier in 0..later { ranking[earlier].factor < ranking[later].factor }
  }

  claim is_permutation(ranking, old ranking) and is_sharpest_first(ranking)

  ranking.sort_by(breakdown => breakdown.separation.rank_key())
}

fn is_chosen(record: Record, choices: [Choice]) -> Bool {
  choices.all(choice => record.values[choice.factor] == choice.value)
}

fn break_down(
  members: [Frozen<Record>],
  factor: Size,
  dividers: [Divider],
  min_size: MinSize,
) -> Breakdown {
  proved require every divider in dividers {
    reversals.describes(divider.whole, members, divider.factor)
  }

  claim result.factor == factor and groups.divide(result.groups, members, factor)
  claim is_measured(result, min_size) and groups.are_worst_first(result.groups, min_size)
  claim warns_truly(result, members, min_size)
  claim every divider in dividers {
    divider.factor == factor or warns_within(result, members, divider.factor)
  }

  var parts = groups.split(members, factor)
  groups.sort_worst_first(edit parts, min_size)
  sharpness = separation.measure(parts.map(group => group.tally), min_size)
  found = reversals.find(parts, members, factor, dividers, min_size)
  Breakdown { factor, groups: parts, separation: sharpness, reversals: found }
}

pub fn analyze(dataset: Dataset, choices: [Choice], min_size: MinSize) -> Analysis {
  spec inside = dataset.records.filter(record => every choice in choices {
    groups.has_value(record.value, choice.factor, choice.value)
  })

  claim result.choices == choices and tally.counts(result.total, inside)
  claim every breakdown in result.ranking {
    groups.divide(breakdown.groups, inside, breakdown.factor)
  }

  claim every breakdown in result.ranking { is_measured(breakdown, min_size) }
  claim every breakdown in result.ranking { groups.are_worst_first(breakdown.groups, min_size) }
  claim every factor in 0..dataset.factors.size {
    (any breakdown in result.ranking { breakdown.factor == factor })
      == every choice in choices { choice.factor != factor }
  }

  claim every breakdown in result.ranking {
    every other in result.ranking {
      other.factor == breakdown.factor or warns_within(breakdown, inside, other.factor)
    }
  }

  claim every breakdown in result.ranking { warns_truly(breakdown, inside, min_size) }
  claim is_sharpest_first(result.ranking)

  members = dataset.records.filter(record => is_chosen(record.value, choices))
  prove identical(members[..], inside)

  free_factors = List
    .filled_by(dataset.factors.size, factor => Size(factor))
    .filter(factor => not choices.any(choice => choice.factor == factor))

  // A factor that has been chosen has one value here, so nothing can reverse within it.
  dividers = free_factors.map(factor => Divider.of(members, factor))
  var ranking = free_factors.map(factor => break_down(members, factor, dividers, min_size))
  prove every breakdown in ranking { groups.divide(breakdown.groups, inside, breakdown.factor) }
  prove every breakdown in ranking { free_factors.has(breakdown.factor) }
  prove every breakdown in ranking {
    every other in free_factors {
      other == breakdown.factor or warns_within(breakdown, inside, other)
    }
  }

  sort_sharpest_first(edit ranking)
  Analysis { choices, total: Tally.of(members), ranking }
}
