// Looks bookmarks up, and counts their slices without ranking the factors, which is most of the
// work in opening one. Bookmarks often share their steps, so nothing is worked out twice.
import ./bookmarks { Bookmark, Condition }
import ./groups { Division }
import ./records { Dataset, Records }
import ./sides { Side, describes }
import ./slices {
  Analysis, Breakdown, Choice, MinSize, can_be_reached, offers, slice_of, program_divisions,
}
import ./tally { Tally }
import ./trail { Trail }

// Each choice is the condition in the same place, with its value spelled as the records have it.
spec fn are_choices_of(choices: [Choice], conditions: [Condition], dataset: Dataset) -> Bool {
  choices.size == conditions.size and every at, choice in choices {
    choice.factor < dataset.factors.size
      and records.is_same_name(dataset.factors[choice.factor], conditions[at].column)
      and choice.value == dataset.spelling(choice.factor, conditions[at].value)
      and choice.bound == conditions[at].bound
  }
}

// `found` is the slice that the bookmark names, and one that's there is never said to have gone.
pub spec fn is_looked_up(found: List<Choice>?, bookmark: Bookmark, dataset: Dataset) -> Bool {
  opaque
  (if found is some(choices) {
    are_choices_of(choices, bookmark.conditions, dataset) and can_be_reached(dataset, choices)
  })
    and every choices: List<Choice> {
      if are_choices_of(choices, bookmark.conditions, dataset)
          and can_be_reached(dataset, choices)
          and records.are_distinct_names(dataset.factors) {
        found == choices
      }
    }
}

// The groups among which one of a bookmark's values was chosen, and that value's row.
pub data Fork { breakdown: Frozen<Breakdown>, value_row: Size }

// As much of a trail as the list of bookmarks shows. There's a fork for each choice.
pub data Outline { choices: List<Choice>, total: Tally, forks: List<Fork> }

// The breakdown is right about the slice, and has the warnings that browsing there would give.
spec fn is_right(
  breakdown: Breakdown,
  dataset: Dataset,
  choices: [Choice],
  min_size: MinSize,
) -> Bool {
  opaque
  inside = slice_of(dataset, choices)
  slices.is_breakdown(breakdown, inside, min_size)
    and if program_divisions(dataset, choices, min_size) returns divisions {
      slices.is_checked_within(breakdown, inside, divisions, min_size)
    }
}

// The outline is right about the slice of these choices, and about each step.
pub spec fn is_outline(
  outline: Outline,
  choices: [Choice],
  dataset: Dataset,
  min_size: MinSize,
) -> Bool {
  outline.choices == choices
    and tally.counts(outline.total, slice_of(dataset, choices))
    and are_forks(outline.forks, dataset, choices, min_size)
    and outline.forks.size == choices.size
}

spec fn are_forks(forks: [Fork], dataset: Dataset, choices: [Choice], min_size: MinSize) -> Bool {
  forks.size <= choices.size and every depth, fork in forks {
    offers(fork.breakdown.value, fork.value_row, choices[depth])
      and is_right(fork.breakdown.value, dataset, choices[..depth], min_size)
  }
}

// What's known so far about some slices, by their choices.
pub type Survey {
  pub readonly dataset: Frozen<Dataset>,
  pub readonly min_size: MinSize,
  top: Frozen<Analysis>,
  known_members: Map<List<Choice>, Frozen<Records>> = Map(),
  known_divisions: Map<List<Choice>, List<Division>> = Map(),
  known_breakdowns: Map<(List<Choice>, Division), Frozen<Breakdown>> = Map(),
  known_sides: Map<(List<Choice>, Division), Frozen<Side>> = Map(),
}
  claim trail.is_top(@top.value, @dataset.value, @min_size)
  claim every choices, members in @known_members {
    identical(members.value[..], slice_of(@dataset.value, choices))
  }
  claim every choices, divisions in @known_divisions {
    slices.are_program_divisions(divisions, @dataset.value, choices, @min_size)
  }
  claim every key, breakdown in @known_breakdowns {
    breakdown.division() == key.1 and is_right(breakdown.value, @dataset.value, key.0, @min_size)
  }
  claim every key, side in @known_sides {
    describes(side.value, slice_of(@dataset.value, key.0), key.1)
  }
  claim every method {
    identical(@dataset, old @dataset) and @min_size == old @min_size
  }

pub fn Survey.new(start: Trail) -> Survey {
  claim identical(result.dataset, start.dataset) and result.min_size == start.min_size

  Survey { dataset: start.dataset, min_size: start.min_size, top: start.top }
}

pub fn Survey.members(edit self, choices: [Choice]) -> Frozen<Records> {
  claim identical(result.value[..], slice_of(@dataset.value, choices))

  if @known_members.get(choices) is some(known) { return known }
  found = Frozen.of(
    if choices.is_empty() {
      slices.members_of(@dataset.value, choices)
    } else {
      outer = @members(choices[..choices.size - 1])
      slices.members_among(outer.value, @dataset.value, choices)
    }
  )

  @known_members[choices] = found
  found
}

pub fn Survey.side(edit self, choices: [Choice], within: Division) -> Frozen<Side> {
  claim describes(result.value, slice_of(@dataset.value, choices), within)

  key: (List<Choice>, Division) = (copy choices, within)
  if @known_sides.get(key) is some(known) { return known }
  found = Frozen.of(Side.of(@members(choices).value, within))
  @known_sides[key] = found
  found
}

// What comparisons are checked within in this slice, with the program's own cuts.
pub fn Survey.divisions(edit self, choices: [Choice]) -> List<Division> {
  claim slices.are_program_divisions(result, @dataset.value, choices, @min_size)

  if choices.is_empty() { return @top.divisions }
  if @known_divisions.get(choices) is some(known) { return known }
  members = @members(choices)
  found = slices.program_divisions_among(members.value, @dataset.value, choices, @min_size)
  @known_divisions[choices] = found
  found
}

fn Survey.breakdown(edit self, choices: [Choice], division: Division) -> Frozen<Breakdown> {
  claim result.division() == division and is_right(result.value, @dataset.value, choices, @min_size)

  key: (List<Choice>, Division) = (copy choices, division)
  if @known_breakdowns.get(key) is some(known) { return known }

  members = @members(choices)
  divisions = @divisions(choices)
  rank = @top.ranking.find_where(ranked => choices.is_empty() and ranked.division() == division)
  found = if rank is some(at) {
    proof slices.ranked_is_right(@top.value, @dataset.value, @min_size, at)
    Frozen.of(@top.ranking[at])
  } else {
    Frozen.of(slices.break_down_by(members.value, division, divisions, @min_size))
  }

  @known_breakdowns[key] = found
  found
}

// The choices that lead to a bookmark's slice. This alone decides whether it can be counted.
pub fn Survey.look_up(edit self, bookmark: Bookmark) -> List<Choice>? {
  claim is_looked_up(result, bookmark, @dataset.value)

  found = try choices_of(bookmark, @dataset.value)
  if @members(found).is_empty() { none } else { found }
}

// Returns none if a step couldn't be taken, whatever records there were: its column isn't a free
// factor, or its bound isn't in an ordered column of that kind.
fn choices_of(bookmark: Bookmark, dataset: Dataset) -> List<Choice>? {
  claim if result is some(chosen) {
    are_choices_of(chosen, bookmark.conditions, dataset) and slices.can_be_chosen(dataset, chosen)
  }

  claim every choices: List<Choice> {
    if are_choices_of(choices, bookmark.conditions, dataset)
        and slices.can_be_chosen(dataset, choices)
        and records.are_distinct_names(dataset.factors) {
      result == choices
    }
  }

  var found = List<Choice>()
  for depth, condition in bookmark.conditions {
    invariant are_choices_of(found, bookmark.conditions[..depth], dataset)
    invariant slices.can_be_chosen(dataset, found)
    invariant every choices: List<Choice> {
      if are_choices_of(choices, bookmark.conditions, dataset)
          and records.are_distinct_names(dataset.factors) {
        found == choices[..depth]
      }
    }

    factor = try dataset.factors.find_where(name => records.same_name(name, condition.column))
    value = dataset.spelling(factor, condition.value)
    if found.any(earlier => earlier.fixes(factor)) { return none }
    if condition.bound is not none and not dataset.can_cut(factor, value) { return none }
    found.push(Choice { factor, value, bound: condition.bound })
  }

  found
}

fn Survey.fork(edit self, outer: [Choice], choice: Choice) -> Fork {
  proved require any record in slice_of(@dataset.value, outer) {
    slices.meets(record.value, choice)
  }

  claim offers(result.breakdown.value, result.value_row, choice)
    and is_right(result.breakdown.value, @dataset.value, outer, @min_size)

  division = choice.shown_division(@divisions(outer))
  breakdown = @breakdown(outer, division)
  proof slices.has_group_for(breakdown.value, slice_of(@dataset.value, outer), choice)
  Fork { breakdown, value_row: breakdown.row_of(choice) }
}

// The outline of a bookmark's slice, once that has been looked up.
pub fn Survey.outline(edit self, choices: [Choice]) -> Outline {
  proved require can_be_reached(@dataset.value, choices)
  claim is_outline(result, choices, @dataset.value, @min_size)

  var forks = List<Fork>()
  for depth, choice in choices {
    invariant forks.size == depth and are_forks(forks, @dataset.value, choices, @min_size)

    forks.push(@fork(choices[..depth], choice))
  }

  Outline { choices, total: Tally.of(@members(choices).value), forks }
}
