// The way from all the records down to a slice, with the analysis at each level.
import ./bookmarks { Bookmark, Condition, name_choices }
import ./groups
import ./records { Dataset }
import ./slices { Analysis, Breakdown, Choice, MinSize, is_analysis }

// A bookmark may divide an ordered factor at another cut than the ranking does, or by its single
// values. Those groups are then pinned, and are shown when that factor is open.
fn shown(analysis: Analysis, pinned: Frozen<Breakdown>?, factor_row: Size) -> read Breakdown {
  if pinned is some(own) and own.factor == analysis.ranking[factor_row].factor { return own.value }
  analysis.ranking[factor_row]
}

// One value that was chosen. The rows are positions in the ranking of `parent`, and in the groups
// that were shown for that factor.
pub data Step {
  parent: Frozen<Analysis>,
  pinned: Frozen<Breakdown>?,
  factor_row: Size,
  value_row: Size,
}

pub fn Step.breakdown(self) -> read Breakdown { shown(@parent.value, @pinned, @factor_row) }

// The rows exist, and are those of this choice.
pub spec fn chooses(analysis: Analysis, factor_row: Int, value_row: Int, choice: Choice) -> Bool {
  analysis.ranking.get(factor_row) is some(breakdown)
    and breakdown.factor == choice.factor
    and breakdown.groups.get(value_row) is some(group)
    and group.value == choice.value
}

pub type Trail {
  pub readonly dataset: Frozen<Dataset>,
  pub readonly min_size: MinSize,
  pub readonly steps: List<Step> = [],
  pub readonly current: Frozen<Analysis>,
  pub readonly pinned: Frozen<Breakdown>? = none,
}
  // However it was reached, each level is the analysis of the values that were chosen down to
  // there.
  claim is_analysis(@current.value, @dataset.value, @min_size)
  claim every step in @steps { is_analysis(step.parent.value, @dataset.value, @min_size) }
  claim @steps.size == @current.choices.size and every depth, step in @steps {
    step.parent.choices == @current.choices[..depth]
      and chooses(step.parent.value, step.factor_row, step.value_row, @current.choices[depth])
  }

  claim every method {
    identical(@dataset, old @dataset) and @min_size == old @min_size
  }

pub fn Trail.new(take dataset: Frozen<Dataset>, min_size: MinSize) -> Trail {
  claim identical(result.dataset, dataset)
    and result.min_size == min_size
    and result.current.choices.is_empty()

  current = Frozen.of(slices.analyze(dataset.value, [], min_size))
  Trail { dataset, min_size, current }
}

pub fn Trail.breakdown(self, factor_row: Size) -> read Breakdown {
  shown(@current.value, @pinned, factor_row)
}

// From now on, every factor opens with the groups that it has in the ranking.
pub fn Trail.unpin(edit self) { @pinned = none }

// `inner` is the choices of `outer`, and then the one in these rows.
pub spec fn leads_to(outer: Analysis, factor_row: Int, value_row: Int, inner: [Choice]) -> Bool {
  inner.size == outer.choices.size + 1
    and inner[..outer.choices.size] == outer.choices
    and chooses(outer, factor_row, value_row, inner[outer.choices.size])
}

// The choices that lead to one group of the current slice.
pub fn Trail.choices_with(self, factor_row: Size, value_row: Size) -> List<Choice> {
  claim leads_to(@current.value, factor_row, value_row, result)

  @current.choices + [@breakdown(factor_row).choice(value_row)]
}

pub fn Trail.descend(edit self, factor_row: Size, value_row: Size) {
  claim leads_to(old @current.value, factor_row, value_row, @current.choices)

  // The slice that opens has the counts that its row showed.
  claim @current.total == (old @current).ranking[factor_row].groups[value_row].tally

  inner = slices.analyze(@dataset.value, @choices_with(factor_row, value_row), @min_size)
  spec breakdown = @current.ranking[factor_row]
  spec group = breakdown.groups[value_row]
  spec choice = Choice { factor: breakdown.factor, value: group.value }
  proof slices.narrows(@dataset.value, @current.choices, choice)
  prove groups.is_exact(
    group,
    slices.slice_of(@dataset.value, @current.choices),
    breakdown.division(),
  )

  // So the group's records are just those of the new slice.
  prove identical(group.records[..], slices.slice_of(@dataset.value, inner.choices))
  @steps.push(Step {
    parent: replace(edit @current, Frozen.of(inner)),
    pinned: @pinned.take(),
    factor_row,
    value_row,
  })
}

// Returns the step that was undone, or none at the top.
pub fn Trail.ascend(edit self) -> Step? {
  claim (result is none) == (old @current).choices.is_empty()
  claim if result is some(step) {
    leads_to(@current.value, step.factor_row, step.value_row, (old @current).choices)
  } else {
    identical(self, old self)
  }

  step = try @steps.pop()
  (@current, @pinned) = (step.parent, step.pinned)
  step
}

// The choices are of different factors, and some record has them all.
pub spec fn can_be_reached(dataset: Dataset, choices: [Choice]) -> Bool {
  records.are_distinct_names(dataset.factors)
    and (every later in 0..choices.size {
      every earlier in 0..later { choices[earlier].factor != choices[later].factor }
    })
    and any record in dataset.records { slices.has_choices(record.value, choices) }
}

// `way` leads to the slice that `bookmark` names, in the same records as `start`.
pub spec fn arrives(start: Trail, bookmark: Bookmark, way: Trail) -> Bool {
  identical(way.dataset, start.dataset)
    and way.min_size == start.min_size
    and name_choices(bookmark.conditions, way.dataset.value, way.current.choices)
}

// The trail to a bookmark's slice. It's none if the records have changed since the bookmark was
// made, so that one of its columns isn't a factor, one of its bounds isn't in an ordered column of
// its kind, or no record meets all of its conditions.
pub fn Trail.follow(self, bookmark: Bookmark) -> Trail? {
  claim if result is some(way) { arrives(self, bookmark, way) }

  // A slice that's there is never said to have gone.
  claim every choices: List<Choice> {
    if name_choices(bookmark.conditions, @dataset.value, choices)
        and can_be_reached(@dataset.value, choices) {
      result is some(way) and way.current.choices == choices
    }
  }

  var way = Trail { ..self, steps: [], current: @top(), pinned: none }
  for depth, condition in bookmark.conditions {
    invariant name_choices(bookmark.conditions[..depth], @dataset.value, way.current.choices)

    prove every choices: List<Choice> {
      if name_choices(bookmark.conditions, @dataset.value, choices)
          and can_be_reached(@dataset.value, choices) {
        way.current.choices == choices[..depth] and is_offered(way.current.value, choices[depth])
      }
    } by {
      next_is_offered(way.current.value, @dataset.value, @min_size, choices, depth)
    }

    (factor_row, value_row) = try way.open(condition)
    way.descend(factor_row, value_row)
  }

  way
}

// The choice has a row in this analysis.
spec fn is_offered(analysis: Analysis, choice: Choice) -> Bool {
  any breakdown in analysis.ranking {
    breakdown.factor == choice.factor
      and any group in breakdown.groups { group.value == choice.value }
  }
}

proof fn next_is_offered(
  analysis: Analysis,
  dataset: Dataset,
  min_size: Int,
  choices: [Choice],
  depth: Int,
) {
  require is_analysis(analysis, dataset, min_size), can_be_reached(dataset, choices)
  require 0 <= depth < choices.size,
    analysis.choices == choices[..depth],
    choices[depth].factor < dataset.factors.size
  claim is_offered(analysis, choices[depth])

  spec choice = choices[depth]
  prove any record in slices.slice_of(dataset, analysis.choices) {
    groups.has_value(record.value, groups.Division { factor: choice.factor }, choice.value)
  }

  prove any breakdown in analysis.ranking { breakdown.factor == choice.factor }
}

// Returns the rows of a condition's column and group in the current slice, if it has them. It pins
// the groups if they aren't the ranking's.
fn Trail.open(edit self, condition: Condition) -> (Size, Size)? {
  factor_row = try @current.ranking.find_where(breakdown => {
    records.same_name(@dataset.factors[breakdown.factor], condition.column)
  })

  ranked = @current.ranking[factor_row].division()
  choice = Choice { factor: ranked.factor, value: condition.value, bound: condition.bound }
  if choice.bound is not none and not @dataset.can_cut(choice.factor, choice.value) { return none }

  // The missing value has a group in any division.
  if choice.division() != ranked and choice.group_value() != records.missing {
    @pinned = Frozen.of(@current.divided_by(@dataset.value, choice.division(), @min_size))
  }

  (
    factor_row,
    try @breakdown(factor_row).groups.find_where(group => group.value == choice.group_value()),
  )
}

// The analysis of all the records.
pub fn Trail.top(self) -> Frozen<Analysis> {
  claim result.choices.is_empty() and is_analysis(result.value, @dataset.value, @min_size)

  @steps.first()?.parent else @current
}
