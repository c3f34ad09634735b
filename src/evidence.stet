// The bookmarked slices as a plain-text report, for a supplier who hasn't seen the program.
import unicode
import unicode/wrapping
import ./app { App, Source }
import ./bookmarks { Bookmark }
import ./rows { Columns, Row }
import ./trail { Step, Trail }
import ./warnings

const page_width = 78

type Report { text: Text = "" }

fn Report.line(edit self, line: Str = "") { @text.add("{line.trim_end()}\n") }

fn Report.paragraph(edit self, words: Str, indent: Str = "") {
  width = F64(page_width - indent.size)
  for line in wrapping.at_spaces(words, width, part => F64(unicode.display_width(part))) {
    @line("{indent}{line}")
  }
}

fn Report.heading(edit self, title: Str, rule: Str) {
  @line()
  @paragraph(title)
  @line(rule.repeat(min(unicode.display_width(title), page_width)))
}

fn Report.row(edit self, columns: Columns, row: Row) {
  for line in columns.lines(row) { @line(line) }
}

// Starts a table that has room for these rows.
fn Report.titles(edit self, table_rows: [Row]) -> Columns {
  columns = Columns.fitting(table_rows, page_width)
  @line(columns.titles())
  columns
}

fn Report.table(edit self, table_rows: [Row]) {
  columns = @titles(table_rows)
  for row in table_rows { @row(columns, row) }
}

pub fn report(browser: App) -> Text {
  var out = Report {}
  out.introduce(browser.source, browser.trail.min_size)
  for position, entry in browser.entries() {
    out.line()
    out.heading("Slice {position + 1}: {rows.bookmark_name(entry.bookmark)}", "=")
    if entry.trail is some(way) { out.slice(way) } else { out.line("It isn't in these records.") }
  }

  out.text
}

// Says enough for the reader to get the same figures from the same file.
fn Report.introduce(edit self, source: Source, min_size: Int) {
  @line("INSPECTION EVIDENCE")
  @line()
  layout = source.layout
  facts: List<(Text, List<Text>)> = [
    ("Records", [source.file_name]),
    ("SHA-256", [source.sha256]),
    ("Result column", [layout.result_column]),
    ("Also read as a pass", layout.pass_words),
    ("Also read as a reject", layout.reject_words),
    ("Read as blank", layout.missing_words),
    ("Columns left out", layout.ignored_columns),
  ]
  for (label, words) in facts {
    if not words.is_empty() {
      @line("{label}: {words.map(word => rows.value_name(word)).join(", ")}")
    }
  }

  @line()
  @paragraph(
    "Rejects are counted out of the records that have a result. The range is a 95% Wilson "
      + "interval for the underlying rate. A group of fewer than {min_size} is marked small, and "
      + "doesn't count in a ranking. Separation says how sharply a factor divides rejects from "
      + "passes, beyond chance, from 0 to 100. A ! marks a comparison that reverses inside its "
      + "subgroups. These slices were chosen after looking at the records, so they show where the "
      + "rejects are, and don't prove a cause."
  )
}

fn Report.slice(edit self, way: Trail) {
  @table(rows.of_trail(way))
  for step in way.steps { @step(way, step) }
  if not way.current.ranking.is_empty() { @ranking(way) }
}

// Every value that could have been chosen is listed, so that the reader sees what was passed over.
fn Report.step(edit self, way: Trail, step: Step) {
  dataset = way.dataset.value
  breakdown = step.breakdown()
  parent = rows.bookmark_name(Bookmark.of(dataset, step.parent.choices))
  @heading("{parent}, by {rows.factor_name(dataset, breakdown.factor)}", "-")

  var values = rows.of_breakdown(breakdown, way.min_size)
  values[step.value_row].name += " (chosen)"
  columns = @titles(values)
  for position, row in values {
    @row(columns, row)
    for warning in warnings.of_group(breakdown, position) {
      @paragraph(warning.sentence(dataset, breakdown), indent: "  ")
    }
  }

  for warning in warnings.of_group(breakdown, step.value_row) {
    @line()
    @paragraph(warning.sentence(dataset, breakdown))
    @table(warning.table(breakdown, way.min_size))
  }
}

fn Report.ranking(edit self, way: Trail) {
  @heading("Factors within this slice, sharpest first", "-")
  extremes = way.current.ranking.map(breakdown => rows.extremes(breakdown, way.min_size))
  columns = @titles(extremes.flat_map(pair => pair))
  for rank, breakdown in way.current.ranking {
    @paragraph(rows.heading(way.dataset.value, way.current.value, rank))
    if warnings.summary(way.dataset.value, breakdown) is some(summary) {
      @paragraph(summary, indent: "  ")
    }

    for row in extremes[rank] { @row(columns, row) }
  }
}
