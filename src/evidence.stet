// The bookmarked slices as a plain-text report, for a supplier who hasn't seen the program.
import unicode
import unicode/wrapping
import ./app { App, Source }
import ./bookmarks { Bookmark }
import ./comparisons
import ./entries { Entry }
import ./records { Dataset }
import ./rows { Columns, Row }
import ./slices { Breakdown, Choice }
import ./trail { Step, Trail }
import ./warnings { Warning }

const page_width = 78
const warning_indent = "  "

// The words as lines that fit the page.
fn wrapped(words: Str, indent: Str) -> Text {
  width = F64(page_width - indent.size)
  lines = wrapping.at_spaces(words, width, part => F64(unicode.display_width(part)))
  lines.map(line => "{(indent + line).trim_end()}\n").join("")
}

spec fn has_warning(text: Str, words: Str) -> Bool {
  if wrapped(words, warning_indent) returns lines { text.contains(lines) }
}

spec fn has_sentence(text: Str, dataset: Dataset, breakdown: Breakdown, warning: Warning) -> Bool {
  if warning.sentence(dataset, breakdown) returns sentence { has_warning(text, sentence) }
}

// `text` has the sentence for each of the value's reversals. Only if the value wasn't chosen, and
// has two or more on few records, does it have the count of those instead.
spec fn warns_of_value(
  text: Str,
  dataset: Dataset,
  breakdown: Breakdown,
  row: Size,
  is_chosen: Bool,
) -> Bool {
  listed = breakdown.reversals.get(row) else return false
  thin = listed.filter(reversal => reversal.extent.is_thin())
  every reversal in listed {
    if reversal.extent.is_thin() and thin.size >= 2 and not is_chosen {
      if warnings.count_line(dataset, thin) returns count { has_warning(text, count) }
    } else {
      has_sentence(text, dataset, breakdown, Warning { row, reversal })
    }
  }
}

spec fn warns_of_step(text: Str, dataset: Dataset, step: Step) -> Bool {
  step.factor_row < step.parent.ranking.size and every row in 0..step.breakdown().groups.size {
    warns_of_value(text, dataset, step.breakdown(), row, row == step.value_row)
  }
}

// `text` has the factor's summary, if any of its comparisons reverses.
spec fn warns_of_factor(text: Str, dataset: Dataset, breakdown: Breakdown) -> Bool {
  if warnings.summary(dataset, breakdown) returns some(words) { has_warning(text, words) }
}

spec fn warns_of_slice(text: Str, way: Trail) -> Bool {
  (every step in way.steps { warns_of_step(text, way.dataset.value, step) })
    and every breakdown in way.current.ranking {
      warns_of_factor(text, way.dataset.value, breakdown)
    }
}

spec fn warns_of_bookmarks(text: Str, listed: [comparisons.BookmarkWarning]) -> Bool {
  every warning in listed { has_warning(text, warning.sentence) }
}

spec fn warns_of_entry(text: Str, start: Trail, entry: Entry) -> Bool {
  if entry.choices is some(choices) {
    slices.can_be_reached(start.dataset.value, choices)
      and start.follow(choices) returns _
      and warns_of_slice(text, start.follow(choices))
      and warns_of_bookmarks(text, entry.warnings)
  }
}

spec fn keeps_all_of(now: Str, was: Str) -> Bool {
  every part: Text {
    if was.contains(part) { now.contains(part) }
  }
}

type Report { text: Text = "" }
  claim every method { keeps_all_of(@text, old @text) }

fn Report.line(edit self, line: Str = "") { @text.add("{line.trim_end()}\n") }

fn Report.paragraph(edit self, words: Str) { @text.add(wrapped(words, "")) }

fn Report.warning(edit self, words: Str) {
  claim has_warning(@text, words)

  @text.add(wrapped(words, warning_indent))
}

fn Report.heading(edit self, title: Str, rule: Str) {
  @line()
  @paragraph(title)
  @line(rule.repeat(min(unicode.display_width(title), page_width)))
}

fn Report.row(edit self, columns: Columns, row: Row) {
  for line in columns.lines(row) { @line(line) }
}

// Starts a table that has room for these rows.
fn Report.titles(edit self, table_rows: [Row]) -> Columns {
  columns = Columns.fitting(table_rows, page_width)
  @line(columns.titles())
  columns
}

fn Report.table(edit self, table_rows: [Row]) {
  columns = @titles(table_rows)
  for row in table_rows { @row(columns, row) }
}

pub data Evidence { text: Text, slice_count: Size, left_out_count: Size }

// Files of the same name share their bookmarks, so one that can't be counted may name another
// supplier's lot, and is left out. Returns none if that leaves nothing to print.
pub fn report(browser: App) -> Evidence? {
  claim (result is none) == every entry in browser.entries() { entry.choices is none }
  claim if result is some(printed) {
    printed.slice_count == browser.entries().count(entry => entry.choices is not none)
      and printed.slice_count + printed.left_out_count == browser.bookmarks.size
  }

  claim if result is some(printed) {
    every entry in browser.entries() { warns_of_entry(printed.text, browser.trail, entry) }
  }

  var out = Report {}, slice_count = 0
  out.introduce(browser.source, browser.trail.min_size)
  entries = browser.entries()
  for position, entry in entries {
    invariant slice_count == entries[..position].count(done => done.choices is not none)
    invariant every done in entries[..position] { warns_of_entry(out.text, browser.trail, done) }

    choices = entry.choices else continue
    slice_count += 1
    out.line()
    out.heading("Slice {slice_count}: {slice_name(entry.bookmark, choices)}", "=")
    out.slice(browser.trail.follow(choices), entry.warnings)
  }

  if slice_count == 0 { return none }

  left_out_count = browser.bookmarks.size - slice_count
  if left_out_note(left_out_count) is some(note) {
    out.line()
    out.paragraph(note)
  }

  Evidence { text: out.text, slice_count, left_out_count }
}

// It has the columns as they were saved, and the values as these records spell them.
fn slice_name(take bookmark: Bookmark, choices: [Choice]) -> Text {
  for at, edit condition in bookmark.conditions { condition.value = choices[at].value }
  rows.bookmark_name(bookmark)
}

pub table left_out_note(count: Size) -> Text? {
  0    => none
  1    => "1 bookmark is left out, since it can't be counted in these records."
  else => "{count} bookmarks are left out, since they can't be counted in these records."
}

// Says enough for the reader to get the same figures from the same file.
fn Report.introduce(edit self, source: Source, min_size: Int) {
  @line("INSPECTION EVIDENCE")
  @line()
  layout = source.layout
  facts: List<(Text, List<Text>)> = [
    ("Records", [source.file_name]),
    ("SHA-256", [source.sha256]),
    ("Result column", [layout.result_column]),
    ("Also read as a pass", layout.pass_words),
    ("Also read as a reject", layout.reject_words),
    ("Read as blank", layout.missing_words),
    ("Columns left out", layout.ignored_columns),
    ("Ordered columns", layout.ordered_columns),
  ]
  for (label, words) in facts {
    if not words.is_empty() {
      @line("{label}: {words.map(word => rows.value_name(word)).join(", ")}")
    }
  }

  @line()
  @paragraph(
    "Rejects are counted out of the records that have a result. The range is a 95% Wilson "
      + "interval for the underlying rate. A group of fewer than {min_size} is marked small, and "
      + "doesn't count in a ranking. Separation says how sharply a factor divides rejects from "
      + "passes, beyond chance, from 0 to 100. A ! marks a comparison that reverses inside its "
      + "subgroups. These slices were chosen after looking at the records, so they show where the "
      + "rejects are, and don't prove a cause."
  )
}

fn Report.slice(edit self, way: Trail, against_others: [comparisons.BookmarkWarning]) {
  claim warns_of_slice(@text, way) and warns_of_bookmarks(@text, against_others)

  // The last of these rows has the slice's own figures.
  var steps = rows.of_trail(way)
  if not against_others.is_empty() { steps[way.steps.size].is_warned = true }
  @table(steps)
  for warning in against_others { @warning(warning.sentence) }
  for depth, step in way.steps {
    // A step keeps the warnings between bookmarks,
    invariant warns_of_bookmarks(@text, against_others)

    // and those of the steps before it.
    invariant every done in way.steps[..depth] { warns_of_step(@text, way.dataset.value, done) }

    @step(way, step)
  }

  if not way.current.ranking.is_empty() { @ranking(way) }
}

// Every value that could have been chosen is listed, so that the reader sees what was passed over.
fn Report.step(edit self, way: Trail, step: Step) {
  claim warns_of_step(@text, way.dataset.value, step)

  dataset = way.dataset.value
  breakdown = step.breakdown()
  parent = rows.bookmark_name(Bookmark.of(dataset, step.parent.choices))
  @heading("{parent}, by {rows.factor_name(dataset, breakdown.factor)}", "-")

  var values = rows.of_breakdown(breakdown, way.min_size)
  values[step.value_row].name += " (chosen)"
  columns = @titles(values)
  for position, row in values {
    invariant every done in 0..position {
      warns_of_value(@text, dataset, breakdown, done, done == step.value_row)
    }

    @row(columns, row)
    @value_warnings(dataset, breakdown, position, position == step.value_row)
  }

  for warning in warnings.of_group(breakdown, step.value_row) {
    @line()
    @paragraph(warning.sentence(dataset, breakdown))
    @table(warning.table(step.parent.value, breakdown, way.min_size))
  }
}

// Among hundreds of values, coincidences on few records would bury the evidence, so they're
// counted.
fn Report.value_warnings(
  edit self,
  dataset: Dataset,
  breakdown: Breakdown,
  row: Size,
  is_chosen: Bool,
) {
  claim warns_of_value(@text, dataset, breakdown, row, is_chosen)

  thin = breakdown.reversals[row].filter(reversal => reversal.extent.is_thin())
  has_count = thin.size >= 2 and not is_chosen
  listed = warnings.of_group(breakdown, row)
  for position, warning in listed {
    invariant every done in listed[..position] {
      (has_count and done.reversal.extent.is_thin())
        or has_sentence(@text, dataset, breakdown, done)
    }

    if has_count and warning.reversal.extent.is_thin() { continue }
    @warning(warning.sentence(dataset, breakdown))
  }

  if has_count { @warning(warnings.count_line(dataset, thin)) }
}

fn Report.ranking(edit self, way: Trail) {
  claim every breakdown in way.current.ranking {
    warns_of_factor(@text, way.dataset.value, breakdown)
  }

  @heading("Factors within this slice, sharpest first", "-")
  extremes = way.current.ranking.map(breakdown => rows.extremes(breakdown, way.min_size))
  columns = @titles(extremes.flat_map(pair => pair))
  for rank, breakdown in way.current.ranking {
    @paragraph(rows.heading(way.dataset.value, way.current.value, rank))
    if warnings.summary(way.dataset.value, breakdown) is some(summary) { @warning(summary) }

    for row in extremes[rank] { @row(columns, row) }
  }
}
