// Counts bookmarked slices without ranking their factors, which is most of the work in opening one.
// Bookmarks often share their steps, so nothing is worked out twice.
import ./bookmarks { Bookmark, name_choices }
import ./groups { Division }
import ./records { Dataset, Records }
import ./reversals { Side, describes }
import ./slices { Analysis, Breakdown, Choice, MinSize, offers, slice_of, usual_divisions }
import ./tally { Tally }
import ./trail { Trail, can_be_reached }

// The groups among which one of a bookmark's values was chosen, and that value's row.
pub data Fork { breakdown: Frozen<Breakdown>, value_row: Size }

// As much of a trail as the list of bookmarks shows. There's a fork for each choice.
pub data Outline { choices: List<Choice>, total: Tally, forks: List<Fork> }

// The breakdown is right about the slice, and has the warnings that browsing there would give.
spec fn is_right(
  breakdown: Breakdown,
  dataset: Dataset,
  choices: [Choice],
  min_size: MinSize,
) -> Bool {
  opaque
  inside = slice_of(dataset, choices)
  slices.is_breakdown(breakdown, inside, min_size)
    and if usual_divisions(dataset, choices, min_size) returns divisions {
      slices.is_checked_within(breakdown, inside, divisions, min_size)
    }
}

// The outline is of the slice that the bookmark names, and is right about it and about each step.
pub spec fn outlines(
  outline: Outline,
  bookmark: Bookmark,
  dataset: Dataset,
  min_size: MinSize,
) -> Bool {
  name_choices(bookmark.conditions, dataset, outline.choices)
    and tally.counts(outline.total, slice_of(dataset, outline.choices))
    and are_forks(outline.forks, dataset, outline.choices, min_size)
    and outline.forks.size == outline.choices.size
}

spec fn are_forks(forks: [Fork], dataset: Dataset, choices: [Choice], min_size: MinSize) -> Bool {
  forks.size <= choices.size and every depth, fork in forks {
    offers(fork.breakdown.value, fork.value_row, choices[depth])
      and is_right(fork.breakdown.value, dataset, choices[..depth], min_size)
  }
}

// What's known so far about some slices, by their choices.
pub type Survey {
  pub readonly dataset: Frozen<Dataset>,
  pub readonly min_size: MinSize,
  top: Frozen<Analysis>,
  known_members: Map<List<Choice>, Frozen<Records>> = Map(),
  known_divisions: Map<List<Choice>, List<Division>> = Map(),
  known_breakdowns: Map<(List<Choice>, Division), Frozen<Breakdown>> = Map(),
  known_sides: Map<(List<Choice>, Division), Frozen<Side>> = Map(),
}
  claim trail.is_top(@top.value, @dataset.value, @min_size)
  claim every choices, members in @known_members {
    identical(members.value[..], slice_of(@dataset.value, choices))
  }
  claim every choices, divisions in @known_divisions {
    slices.are_usual(divisions, @dataset.value, choices, @min_size)
  }
  claim every key, breakdown in @known_breakdowns {
    breakdown.division() == key.1 and is_right(breakdown.value, @dataset.value, key.0, @min_size)
  }
  claim every key, side in @known_sides {
    describes(side.value, slice_of(@dataset.value, key.0), key.1)
  }
  claim every method {
    identical(@dataset, old @dataset) and @min_size == old @min_size
  }

pub fn Survey.new(start: Trail) -> Survey {
  claim identical(result.dataset, start.dataset) and result.min_size == start.min_size

  Survey { dataset: start.dataset, min_size: start.min_size, top: start.top }
}

pub fn Survey.members(edit self, choices: [Choice]) -> Frozen<Records> {
  claim identical(result.value[..], slice_of(@dataset.value, choices))

  if @known_members.get(choices) is some(known) { return known }
  found = Frozen.of(
    if choices.is_empty() {
      slices.members_of(@dataset.value, choices)
    } else {
      outer = @members(choices[..choices.size - 1])
      slices.members_among(outer.value, @dataset.value, choices)
    }
  )

  @known_members[choices] = found
  found
}

pub fn Survey.side(edit self, choices: [Choice], within: Division) -> Frozen<Side> {
  claim describes(result.value, slice_of(@dataset.value, choices), within)

  key: (List<Choice>, Division) = (copy choices, within)
  if @known_sides.get(key) is some(known) { return known }
  found = Frozen.of(Side.of(@members(choices).value, within))
  @known_sides[key] = found
  found
}

// What comparisons are checked within in this slice, with the program's own cuts.
pub fn Survey.divisions(edit self, choices: [Choice]) -> List<Division> {
  claim slices.are_usual(result, @dataset.value, choices, @min_size)

  if choices.is_empty() { return @top.divisions }
  if @known_divisions.get(choices) is some(known) { return known }
  members = @members(choices)
  found = slices.usual_divisions_among(members.value, @dataset.value, choices, @min_size)
  @known_divisions[choices] = found
  found
}

fn Survey.breakdown(edit self, choices: [Choice], division: Division) -> Frozen<Breakdown> {
  claim result.division() == division and is_right(result.value, @dataset.value, choices, @min_size)

  key: (List<Choice>, Division) = (copy choices, division)
  if @known_breakdowns.get(key) is some(known) { return known }

  members = @members(choices)
  divisions = @divisions(choices)
  rank = @top.ranking.find_where(ranked => choices.is_empty() and ranked.division() == division)
  found = if rank is some(at) {
    proof slices.ranked_is_right(@top.value, @dataset.value, @min_size, at)
    Frozen.of(@top.ranking[at])
  } else {
    Frozen.of(slices.divide(members.value, division, divisions, @min_size))
  }

  @known_breakdowns[key] = found
  found
}

// Returns none if no record in the slice meets the choice.
fn Survey.fork(edit self, outer: [Choice], choice: Choice) -> Fork? {
  claim if result is some(fork) {
    offers(fork.breakdown.value, fork.value_row, choice)
      and is_right(fork.breakdown.value, @dataset.value, outer, @min_size)
  } else {
    every record in slice_of(@dataset.value, outer) { not slices.meets(record.value, choice) }
  }

  // The missing value has a group in any division, and is shown beside the slice's best cut.
  var division = choice.division()
  if choice.group_value() == records.missing {
    division.cut = @divisions(outer).last_where(usual => usual.factor == choice.factor)?.cut
  }

  breakdown = @breakdown(outer, division)
  proof slices.has_group_for(breakdown.value, slice_of(@dataset.value, outer), choice)
  value_row = try breakdown.groups.find_where(group => group.value == choice.group_value())
  Fork { breakdown, value_row }
}

// It's none just when `Trail.follow` is.
pub fn Survey.outline(edit self, bookmark: Bookmark) -> Outline? {
  claim if result is some(found) { outlines(found, bookmark, @dataset.value, @min_size) }

  // A slice that's there is never said to have gone.
  claim every choices: List<Choice> {
    if name_choices(bookmark.conditions, @dataset.value, choices)
        and can_be_reached(@dataset.value, choices) {
      result is some(found) and found.choices == choices
    }
  }

  chosen = try choices_of(bookmark, @dataset.value)
  var forks = List<Fork>()
  for depth, choice in chosen {
    invariant forks.size == depth and are_forks(forks, @dataset.value, chosen, @min_size)

    forks.push(try @fork(chosen[..depth], choice))
  }

  Outline { choices: chosen, total: Tally.of(@members(chosen).value), forks }
}

// Returns none if one of the steps couldn't be taken, whatever records there were.
fn choices_of(bookmark: Bookmark, dataset: Dataset) -> List<Choice>? {
  claim if result is some(chosen) { name_choices(bookmark.conditions, dataset, chosen) }
  claim every choices: List<Choice> {
    if name_choices(bookmark.conditions, dataset, choices) and can_be_reached(dataset, choices) {
      result == choices
    }
  }

  var found = List<Choice>()
  for depth, condition in bookmark.conditions {
    invariant name_choices(bookmark.conditions[..depth], dataset, found)
    invariant every choices: List<Choice> {
      if name_choices(bookmark.conditions, dataset, choices) and can_be_reached(dataset, choices) {
        found == choices[..depth]
      }
    }

    factor = try dataset.factors.find_where(name => records.same_name(name, condition.column))
    if found.any(earlier => earlier.fixes(factor)) { return none }
    if condition.bound is not none and not dataset.can_cut(factor, condition.value) { return none }
    found.push(Choice { factor, value: condition.value, bound: condition.bound })
  }

  found
}
