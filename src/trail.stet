// The way from all the records down to a slice, with the analysis at each level.
import ./bookmarks { Bookmark }
import ./records { Dataset }
import ./slices { Analysis, Breakdown, Choice, MinSize }

// One value that was chosen. The rows are positions in the ranking of `parent`, and in that
// factor's groups.
pub data Step { parent: Frozen<Analysis>, factor_row: Size, value_row: Size }

pub fn Step.breakdown(self) -> read Breakdown { @parent.ranking[@factor_row] }

pub type Trail {
  pub readonly dataset: Frozen<Dataset>,
  pub readonly min_size: MinSize,
  pub readonly steps: List<Step> = [],
  pub readonly current: Frozen<Analysis>,
}

pub fn Trail.new(take dataset: Frozen<Dataset>, min_size: MinSize) -> Trail {
  current = Frozen.of(slices.analyze(dataset.value, [], min_size))
  Trail { dataset, min_size, current }
}

// The choices that lead to one group of the current slice.
pub fn Trail.choices_with(self, factor_row: Size, value_row: Size) -> List<Choice> {
  breakdown = @current.ranking[factor_row]
  @current.choices + [Choice { factor: breakdown.factor, value: breakdown.groups[value_row].value }]
}

pub fn Trail.descend(edit self, factor_row: Size, value_row: Size) {
  inner = slices.analyze(@dataset.value, @choices_with(factor_row, value_row), @min_size)
  @steps.push(Step { parent: replace(edit @current, Frozen.of(inner)), factor_row, value_row })
}

// Returns the step that was undone, or none at the top.
pub fn Trail.ascend(edit self) -> Step? {
  step = try @steps.pop()
  @current = step.parent
  step
}

// The trail to a bookmark's slice. It's none if the records have changed since the bookmark was
// made, so that one of its columns isn't a factor, or no record has all of its values.
pub fn Trail.follow(self, bookmark: Bookmark) -> Trail? {
  var way = Trail { ..self, steps: [], current: @top() }
  for condition in bookmark.conditions {
    factor_row = try way.current.ranking.find_where(breakdown => {
      records.same_name(@dataset.factors[breakdown.factor], condition.column)
    })

    value_row =
      try way.current.ranking[factor_row].groups.find_where(group => group.value == condition.value)
    way.descend(factor_row, value_row)
  }

  way
}

// The analysis of all the records.
pub fn Trail.top(self) -> Frozen<Analysis> { @steps.first()?.parent else @current }
