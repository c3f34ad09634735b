// The rows of a table of reject rates, and how they're laid out as text.
import printf
import unicode
import ./bookmarks { Bookmark }
import ./groups { Division, has_enough }
import ./order { Bound }
import ./records { Dataset }
import ./slices { Breakdown, Choice, is_reversed }
import ./survey { Outline }
import ./tally { Tally, is_worse }
import ./trail { Step, Trail }

const all_name = "All records"
const missing_name = "(missing)"
const no_result_title = "No result"
const rate_width = "100.0%".size
const range_width = "99.9-100.0%".size

pub data Row { name: Text, tally: Tally, is_small: Bool = false, is_warned: Bool = false }

pub fn Row.title(self) -> Text {
  if @is_small { "{@name} (small)" } else { @name }
}

// A value that's really spelled like the missing one is put in quotes, to tell the two apart.
pub fn value_name(value: Str) -> Text {
  if value == records.missing { return missing_name }
  if value == missing_name { "\"{value}\"" } else { printf.replace_control_chars(value) }
}

pub fn factor_name(dataset: Dataset, factor: Size) -> Text {
  printf.replace_control_chars(dataset.factors[factor])
}

pub fn division_name(dataset: Dataset, division: Division) -> Text {
  name = factor_name(dataset, division.factor)
  if division.cut is none { name } else { "{name} range" }
}

// The name of one of a division's values, such as "night" or ">= 9.5".
pub fn part_name(cut: Text?, value: Str) -> Text {
  if cut is some(limit) and value != records.missing {
    "{value} {value_name(limit)}"
  } else {
    value_name(value)
  }
}

pub fn group_name(breakdown: Breakdown, position: Size) -> Text {
  part_name(breakdown.cut, breakdown.groups[position].value)
}

pub fn of_tally(name: Str, counts: Tally, min_size: Int) -> Row {
  Row { name, tally: counts, is_small: not groups.is_large(counts, min_size) }
}

// The row has this group's counts, and is marked just if the group is small or has a reversal.
pub spec fn has_counts_and_marks(
  row: Row,
  breakdown: Breakdown,
  position: Int,
  min_size: Int,
) -> Bool {
  breakdown.groups.get(position) is some(group)
    and row.tally == group.tally
    and row.is_small == not has_enough(group.tally, min_size)
    and row.is_warned == is_reversed(breakdown, position)
}

pub spec fn stands_for(row: Row, breakdown: Breakdown, position: Int, min_size: Int) -> Bool {
  has_counts_and_marks(row, breakdown, position, min_size)
    and row.name.ends_with(group_name(breakdown, position))
}

pub spec fn stands_for_step(row: Row, step: Step, min_size: Int) -> Bool {
  step.factor_row < step.parent.ranking.size
    and stands_for(row, step.breakdown(), step.value_row, min_size)
}

pub fn of_group(breakdown: Breakdown, position: Size, min_size: Int) -> Row {
  claim stands_for(result, breakdown, position, min_size)
  claim result.name == group_name(breakdown, position)

  group = breakdown.groups[position]
  Row {
    ..of_tally(group_name(breakdown, position), group.tally, min_size),
    is_warned: not breakdown.reversals[position].is_empty(),
  }
}

pub fn of_breakdown(breakdown: Breakdown, min_size: Int) -> List<Row> {
  claim result.size == breakdown.groups.size
  claim every position, row in result { stands_for(row, breakdown, position, min_size) }

  List.filled_by(breakdown.groups.size, position => of_group(breakdown, position, min_size))
}

fn condition_name(column: Str, bound: Bound?, value: Str) -> Text {
  "{printf.replace_control_chars(column)} {bound?.sign else "="} {value_name(value)}"
}

pub fn choice_name(dataset: Dataset, choice: Choice) -> Text {
  condition_name(dataset.factors[choice.factor], choice.bound, choice.value)
}

pub fn bookmark_name(bookmark: Bookmark) -> Text {
  if bookmark.conditions.is_empty() { return all_name }
  bookmark.conditions
    .map(condition => condition_name(condition.column, condition.bound, condition.value))
    .join(" and ")
}

// A bookmark's slice by its whole name. It's marked if any step on the way to it is, or if it
// reverses against another bookmark.
pub fn of_slice(
  dataset: Dataset,
  outline: Outline,
  min_size: Int,
  is_against_another: Bool,
) -> Row {
  claim result.tally == outline.total
  claim result.is_warned
    == (is_against_another
      or any fork in outline.forks { is_reversed(fork.breakdown.value, fork.value_row) })

  Row {
    ..of_tally(bookmark_name(Bookmark.of(dataset, outline.choices)), outline.total, min_size),
    is_warned: is_against_another
      or outline.forks.any(fork => not fork.breakdown.reversals[fork.value_row].is_empty()),
  }
}

// A row for all the records, and one for each step down to the current slice.
pub fn of_trail(way: Trail) -> List<Row> {
  claim result.size == way.steps.size + 1
    and result[0].tally == way.top.total
    and not result[0].is_warned
  claim every depth, step in way.steps { stands_for_step(result[depth + 1], step, way.min_size) }

  var found: List<Row> = [Row { name: all_name, tally: way.top.total }]
  for depth, step in way.steps {
    name = choice_name(way.dataset.value, way.current.choices[depth])
    found.push(Row {
      ..of_group(step.breakdown(), step.value_row, way.min_size),
      name: if depth > 0 { "and {name}" } else { name },
    })
  }

  found
}

// The rows that stand for a factor in the ranking: its worst and best large groups, or its largest
// group if it doesn't have two of those.
pub fn extremes(breakdown: Breakdown, min_size: Int) -> List<Row> {
  proved require groups.are_worst_first(breakdown.groups, min_size)
  claim every row in result {
    any position in 0..breakdown.groups.size { stands_for(row, breakdown, position, min_size) }
  }

  // No small group is called the worst or the best, and no large one is passed over.
  claim if breakdown.groups.count(group => has_enough(group.tally, min_size)) >= 2 {
    result is [worst, best]
      and worst.name.starts_with("  worst: ")
      and best.name.starts_with("  best: ")
      and has_enough(worst.tally, min_size)
      and has_enough(best.tally, min_size)
      and every group in breakdown.groups {
        if has_enough(group.tally, min_size) {
          not is_worse(group.tally, worst.tally) and not is_worse(best.tally, group.tally)
        }
      }
  } else {
    every row in result { row.name.starts_with("  largest: ") }
  }

  large_count = breakdown.groups.count(group => groups.is_large(group.tally, min_size))
  proof groups.large_ones_lead(breakdown.groups, min_size)
  picks: List<(Text, Size)> = if large_count >= 2 {
    [("worst", 0), ("best", large_count - 1)]
  } else {
    largest = breakdown.groups.find_max_by(group => group.tally.inspected()) else return []
    [("largest", largest)]
  }

  picks.map(((label, position)) => {
    row = of_group(breakdown, position, min_size)
    Row { ..row, name: "  {label}: {row.name}" }
  })
}

// A factor's line in the ranking, such as "1. cavity (8 values): separation 12.3".
pub fn heading(dataset: Dataset, analysis: slices.Analysis, rank: Size) -> Text {
  breakdown = analysis.ranking[rank]
  place = if breakdown.separation is :too_few_groups { "-" } else { "{rank + 1}." }
  parts: Text = match breakdown.cut {
    some(cut) if analysis.hand_cuts.has(breakdown.factor) => "cut by hand at {value_name(cut)}"
    some(cut) => "cut at {value_name(cut)}"
    none => breakdown.groups.size.with_noun("value", "values")
  }

  verdict = breakdown.separation.describe(analysis.total)
  "{place} {factor_name(dataset, breakdown.factor)} ({parts}): {verdict}"
}

pub data Columns { name_width: Int, counts_width: Int, shows_no_result: Bool }

// Lays out these rows in at most `max_width` columns, if their figures fit in that.
pub fn Columns.fitting(rows: [Row], max_width: Int) -> Columns {
  most = rows.map(row => row.tally.inspected()).max() else 0
  figures_only = Columns {
    name_width: 0,
    counts_width: max("{most}/{most}".size, tally.figure_titles[0].size),
    shows_no_result: rows.any(row => row.tally.no_result > 0),
  }

  longest = rows.map(row => unicode.display_width(row.title())).max() else 0
  Columns { ..figures_only, name_width: min(longest, max(max_width - figures_only.width(), 0)) }
}

pub fn Columns.width(self) -> Int { @titles().size }

pub fn Columns.titles(self) -> Text { @line("", tally.figure_titles, false, no_result_title) }

// The text has the row's counts, its rate and its range, and then the mark if it's warned about.
pub spec fn has_figures(text: Str, row: Row) -> Bool {
  row.tally.figures() is [counts, rate, range]
    and text.contains(counts)
    and text.contains(rate)
    and text.contains(if row.is_warned { "{range} !" } else { "{range}  " })
}

// The row's figures are on the last line. A name that's too long for its column gets a line of its
// own above them, since two lots may differ only in their last digit.
pub fn Columns.lines(self, row: Row) -> List<Text> {
  claim result.last() is some(line) and has_figures(line, row)

  no_result = if row.tally.no_result > 0 { "{row.tally.no_result}" } else { "" }
  if unicode.display_width(row.title()) > @name_width {
    return [row.title(), @line("", row.tally.figures(), row.is_warned, no_result)]
  }

  [@line(row.title(), row.tally.figures(), row.is_warned, no_result)]
}

// A warning's words are on another line, which may be scrolled out of sight, so the figures
// themselves are marked too.
fn Columns.line(self, name: Str, figures: [Text], is_warned: Bool, no_result: Str) -> Text {
  claim result.contains(figures[0]) and result.contains(figures[1])
  claim result.contains(if is_warned { "{figures[2]} !" } else { "{figures[2]}  " })

  cells: List<Text> = [
    unicode.pad_end(name, @name_width),
    figures[0].pad_start(@counts_width),
    figures[1].pad_start(rate_width),
    figures[2].pad_start(range_width) + if is_warned { " !" } else { "  " },
  ]
  last: Text = if @shows_no_result { no_result.pad_start(no_result_title.size + 1) } else { "" }
  cells.join("  ") + last
}
