// The way from all the records down to a slice, with the analysis at each level.
import ./cuts
import ./groups
import ./order
import ./records { Dataset }
import ./slices {
  Analysis, Breakdown, Choice, MinSize, can_be_reached, is_analysis, is_checked, offers,
}

// A bookmark may divide an ordered factor at another cut than the ranking does, or by its single
// values. Those groups are then pinned, and are shown when that factor is open.
fn shown(analysis: Analysis, pinned: Frozen<Breakdown>?, factor_row: Size) -> read Breakdown {
  if pinned is some(own) and own.factor == analysis.ranking[factor_row].factor { return own.value }
  analysis.ranking[factor_row]
}

// One value that was chosen. The rows are positions in the ranking of `parent`, and in the groups
// that were shown for that factor.
pub data Step {
  parent: Frozen<Analysis>,
  pinned: Frozen<Breakdown>?,
  factor_row: Size,
  value_row: Size,
}

pub fn Step.breakdown(self) -> read Breakdown { shown(@parent.value, @pinned, @factor_row) }

// The analysis is right about its slice, and so are any groups that are pinned there.
spec fn is_level(
  analysis: Analysis,
  pinned: Frozen<Breakdown>?,
  dataset: Dataset,
  min_size: Int,
) -> Bool {
  is_analysis(analysis, dataset, min_size)
    and if pinned is some(own) { is_checked(own.value, analysis, dataset, min_size) }
}

// It's the analysis of all the records, with the program's own cuts.
pub spec fn is_top(analysis: Analysis, dataset: Dataset, min_size: MinSize) -> Bool {
  analysis.choices.is_empty()
    and analysis.hand_cuts.is_empty()
    and is_analysis(analysis, dataset, min_size)
    and slices.are_program_divisions(analysis.divisions, dataset, [], min_size)
}

pub type Trail {
  pub readonly dataset: Frozen<Dataset>,
  pub readonly min_size: MinSize,
  // All the records, with the program's own cuts. Bookmarks are followed from here.
  pub readonly top: Frozen<Analysis>,
  pub readonly steps: List<Step> = [],
  pub readonly current: Frozen<Analysis>,
  pub readonly pinned: Frozen<Breakdown>? = none,
}
  // However it was reached, each level is the analysis of the values that were chosen down to
  // there.
  claim is_level(@current.value, @pinned, @dataset.value, @min_size)
  claim every step in @steps {
    is_level(step.parent.value, step.pinned, @dataset.value, @min_size)
  }
  claim @steps.size == @current.choices.size and every depth, step in @steps {
    step.parent.choices == @current.choices[..depth]
      and step.factor_row < step.parent.ranking.size
      and offers(step.breakdown(), step.value_row, @current.choices[depth])
  }

  claim is_top(@top.value, @dataset.value, @min_size)
  claim every method {
    identical(@dataset, old @dataset) and @min_size == old @min_size and identical(@top, old @top)
  }

pub fn Trail.new(take dataset: Frozen<Dataset>, min_size: MinSize) -> Trail {
  claim identical(result.dataset, dataset)
    and result.min_size == min_size
    and result.current.choices.is_empty()
    and has_no_hand_cuts(result)

  top = Frozen.of(slices.analyze(dataset.value, [], min_size))
  Trail { dataset, min_size, top, current: top }
}

pub fn Trail.breakdown(self, factor_row: Size) -> read Breakdown {
  shown(@current.value, @pinned, factor_row)
}

// From now on, every factor opens with the groups that it has in the ranking.
pub fn Trail.unpin(edit self) {
  claim stays(old self, self) and @pinned is none

  @pinned = none
}

// The two differ in nothing but what's pinned in their slice.
pub spec fn stays(was: Trail, now: Trail) -> Bool {
  identical(now.dataset, was.dataset)
    and now.min_size == was.min_size
    and identical(now.steps, was.steps)
    and identical(now.current, was.current)
}

// Cuts an ordered factor of the current slice where the user typed. If that's empty, the program
// chooses again.
pub fn Trail.cut(edit self, factor: Size, typed: Str) {
  claim if fails { identical(self, old self) }
  claim @dataset.scales.get(factor) is some(scale)
    and succeeds
      == (typed == ""
        or cuts.is_allowed(slices.slice_of(@dataset.value, @current.choices), factor, scale, typed))

  // The cut is exactly where it was typed, and isn't hidden by a bookmark's.
  claim if succeeds {
    @pinned is none and match @current.hand_cuts.get(factor) {
      some(cut) => typed != "" and order.is_equal(cut, typed)
      none => typed == ""
    }
  }

  // It changes no other slice, and no other factor's cut by hand.
  claim identical(@steps, old @steps) and @current.choices == (old @current).choices
  claim every other: Size {
    other == factor or @current.hand_cuts.get(other) == (old @current).hand_cuts.get(other)
  }

  scale = @dataset.scales.get(factor) else panic("only an ordered factor is cut")
  var hand_cuts = copy @current.hand_cuts
  if typed.is_empty() {
    _ = hand_cuts.swap_remove(factor)
  } else {
    members = slices.members_of(@dataset.value, @current.choices)
    hand_cuts[factor] = cuts.by_hand(members, factor, scale, typed)
  }

  // The other factors are worked out again too, since they're checked within this one's rows.
  @current = Frozen.of(slices.analyze(@dataset.value, @current.choices, @min_size, hand_cuts))
  @pinned = none
}

// `inner` is the choices of `outer`, and then the one in these rows.
pub spec fn leads_to(outer: Trail, factor_row: Size, value_row: Int, inner: [Choice]) -> Bool {
  depth = outer.current.choices.size
  inner.size == depth + 1
    and inner[..depth] == outer.current.choices
    and factor_row < outer.current.ranking.size
    and offers(outer.breakdown(factor_row), value_row, inner[depth])
}

// Above its own slice, `inner` has just the levels of `outer`.
spec fn is_one_deeper(inner: Trail, outer: Trail) -> Bool {
  inner.steps.last() is some(step)
    and identical(step.parent, outer.current)
    and identical(inner.steps[..inner.steps.size - 1], outer.steps[..])
}

// The choices that lead to one group of the current slice.
pub fn Trail.choices_with(self, factor_row: Size, value_row: Size) -> List<Choice> {
  claim leads_to(self, factor_row, value_row, result)

  // No group is empty, so each has a choice that opens it.
  proof slices.ranked_is_right(@current.value, @dataset.value, @min_size, factor_row)
  @current.choices + [@breakdown(factor_row).choice(value_row)]
}

pub fn Trail.descend(edit self, factor_row: Size, value_row: Size) {
  claim leads_to(old self, factor_row, value_row, @current.choices)

  // The slice that opens has the counts that its row showed.
  claim @current.total == (old self).breakdown(factor_row).groups[value_row].tally

  // It's cut afresh, and the slices above it keep their cuts.
  claim @current.hand_cuts.is_empty() and is_one_deeper(self, old self)

  inner = slices.analyze(@dataset.value, @choices_with(factor_row, value_row), @min_size)
  spec breakdown = @breakdown(factor_row)
  spec group = breakdown.groups[value_row]
  spec choice = inner.choices[@current.choices.size]
  proof slices.narrows(@dataset.value, @current.choices, choice, breakdown.division())
  prove groups.is_exact(
    group,
    slices.slice_of(@dataset.value, @current.choices),
    breakdown.division(),
  )

  // So the group's records are just those of the new slice.
  prove identical(group.records[..], slices.slice_of(@dataset.value, inner.choices))
  @steps.push(Step {
    parent: replace(edit @current, Frozen.of(inner)),
    pinned: @pinned.take(),
    factor_row,
    value_row,
  })
}

// Returns the step that was undone, or none at the top.
pub fn Trail.ascend(edit self) -> Step? {
  claim (result is none) == (old @current).choices.is_empty()
  claim if result is some(step) {
    leads_to(self, step.factor_row, step.value_row, (old @current).choices)
      and is_one_deeper(old self, self)
  } else {
    identical(self, old self)
  }

  step = try @steps.pop()
  (@current, @pinned) = (step.parent, step.pinned)
  step
}

spec fn has_no_hand_cuts(way: Trail) -> Bool {
  way.current.hand_cuts.is_empty() and every step in way.steps { step.parent.hand_cuts.is_empty() }
}

// `way` leads to the slice of these choices, in the same records as `start`. It has none of the
// cuts that were made by hand in `start`.
pub spec fn arrives(start: Trail, choices: [Choice], way: Trail) -> Bool {
  identical(way.dataset, start.dataset)
    and way.min_size == start.min_size
    and way.current.choices == choices
    and has_no_hand_cuts(way)
}

// The trail to a bookmark's slice, once that has been looked up.
pub fn Trail.follow(self, choices: [Choice]) -> Trail {
  proved require can_be_reached(@dataset.value, choices)
  claim arrives(self, choices, result)

  var way = Trail { ..self, steps: [], current: @top, pinned: none }
  for depth, choice in choices {
    proof next_is_offered(way.current.value, @dataset.value, @min_size, choices, depth)
    (factor_row, value_row) = way.open(choice)
    way.descend(factor_row, value_row)
  }

  way
}

// The choice's factor is free in this slice, and some record there meets it.
spec fn is_offered(analysis: Analysis, dataset: Dataset, choice: Choice) -> Bool {
  (any breakdown in analysis.ranking { breakdown.factor == choice.factor })
    and (choice.bound is none or dataset.can_cut(choice.factor, choice.value))
    and any record in slices.slice_of(dataset, analysis.choices) {
      slices.meets(record.value, choice)
    }
}

proof fn next_is_offered(
  analysis: Analysis,
  dataset: Dataset,
  min_size: Int,
  choices: [Choice],
  depth: Int,
) {
  require is_analysis(analysis, dataset, min_size), can_be_reached(dataset, choices)
  require 0 <= depth < choices.size, analysis.choices == choices[..depth]
  claim is_offered(analysis, dataset, choices[depth])
}

// Returns the rows of a choice's factor and group in the current slice. It pins the groups if they
// aren't the ranking's.
fn Trail.open(edit self, choice: Choice) -> (Size, Size) {
  proved require is_offered(@current.value, @dataset.value, choice)
  claim stays(old self, self)
  claim result.0 < @current.ranking.size and offers(@breakdown(result.0), result.1, choice)

  factor_row = @current.rank_of(choice.factor)
  division = choice.shown_division(@current.divisions)
  @pinned = if division == @current.ranking[factor_row].division() {
    none
  } else {
    Frozen.of(@current.divided_by(@dataset.value, division, @min_size))
  }

  // The groups are right whether they're the ranking's or pinned.
  proof slices.ranked_is_right(@current.value, @dataset.value, @min_size, factor_row)
  prove is_checked(@breakdown(factor_row), @current.value, @dataset.value, @min_size)

  // So the record that meets the choice has a group.
  proof slices.has_group_for(
    @breakdown(factor_row),
    slices.slice_of(@dataset.value, @current.choices),
    choice,
  )
  (factor_row, @breakdown(factor_row).row_of(choice))
}
