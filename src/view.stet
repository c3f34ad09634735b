// What the screen shows, and what each key does.
import json { Json }
import extra/term_ui as ui
import extra/tui { Style }
import ./app { App }
import ./bookmarks { Bookmark }
import ./chart { Chart }
import ./cuts { Refusal }
import ./entries { Entry, why_uncounted }
import ./evidence
import ./records { Dataset }
import ./rows { Row }
import ./slices { Breakdown, is_reversed }
import ./storage
import ./survey { Outline }
import ./trail { Step, Trail }
import ./warnings { Warning }

// A list that scrolls takes this many columns for its scrollbar.
const scrollbar_width = 1

// The title names every step, so a deep slice needn't fill the screen with their figures.
const max_trail_rows = 3

// The columns are fitted to this many values, so that keys stay quick on a list of serial numbers.
// A longer name further down is still shown whole.
const max_measured_rows = 500

const bookmark_sign = " *"
const warning_style = Style { color: :yellow, bold: true }

spec fn is_drawn(words: Str) -> Bool {
  any ui.text(content) returned _ { content.contains(words) }
}

spec fn is_sentence_drawn(warning: Warning, dataset: Dataset, breakdown: Breakdown) -> Bool {
  warning.sentence(dataset, breakdown) returns _ and is_drawn(warning.sentence(dataset, breakdown))
}

// If the value has any reversals, the sentence for one of them was drawn. That one is on few
// records only if they all are.
spec fn is_warning_drawn(dataset: Dataset, breakdown: Breakdown, row: Size) -> Bool {
  if is_reversed(breakdown, row) {
    any reversal in breakdown.reversals[row] {
      is_sentence_drawn(Warning { row, reversal }, dataset, breakdown)
        and if reversal.extent.is_thin() {
          every other in breakdown.reversals[row] { other.extent.is_thin() }
        }
    }
  }
}

spec fn is_value_drawn(way: Trail, breakdown: Breakdown, position: Size) -> Bool {
  (any Chart.show(_, row) returned _ {
    rows.has_counts_and_marks(row, breakdown, position, way.min_size)
  }) and is_warning_drawn(way.dataset.value, breakdown, position)
}

spec fn is_step_drawn(way: Trail, step: Step) -> Bool {
  step.factor_row < step.parent.ranking.size
    and is_value_drawn(way, step.breakdown(), step.value_row)
}

// This runs again after every key, so it changes the state only inside a handler.
pub fn show(edit app: App) {
  // Only the user removes a bookmark.
  claim before storage.set_bookmark(_, _, _, is_wanted) {
    is_wanted or any ui.is_pressed(key, _, _) returned true { key is :char('b') | :char('d') }
  }

  ui.intercept_keys(_ => {
    app.notice.clear()
    false
  })

  ui.column(padding: (1, 0), () => {
    title(app)
    ui.with_size((width, _) => match app.page {
      :browser => browser(edit app, width - scrollbar_width)
      :warnings(listed) => warning_list(app, listed.value, width - scrollbar_width)
      :bookmarks(entries, outlines) =>
        bookmark_list(edit app, entries, outlines, width - scrollbar_width)
    })

    if not app.notice.is_empty() { ui.text(app.notice, style: Style { bold: true }) }
    cut_question(edit app)
    ui.key_help()
  })

  if app.typed_cut is not none { return }
  if app.page is :browser {
    browser_keys(edit app)
  } else if is_back_pressed() {
    app.page = :browser
  }

  if ui.is_pressed(:char('p'), help: "print") and reload_bookmarks(edit app) {
    app.notice = print_evidence(app)
  }

  if ui.is_pressed(:char('q'), help: "quit") { ui.quit() }
}

fn browser(edit app: App, width: Int) {
  if app.value_row is some(row) {
    value_list(edit app, row, width)
  } else {
    factor_list(edit app, width)
  }
}

fn browser_keys(edit app: App) {
  if ui.is_pressed(:enter, help: "open") or ui.is_pressed(:right) { app.go_in() }
  if is_back_pressed() { app.go_back() }
  if app.has_warnings() and ui.is_pressed(:char('w'), help: "why") { app.open_warnings() }
  if not app.trail.current.ranking.is_empty() and ui.is_pressed(:char('c'), help: "cut") {
    ask_for_cut(edit app)
  }

  if ui.is_pressed(:char('b'), help: "bookmark") {
    slice = app.selected_slice()
    set_bookmark(edit app, slice, not bookmarks.has(app.bookmarks, app.trail.dataset.value, slice))
  }

  if ui.is_pressed(:char('l'), help: "list") and reload_bookmarks(edit app) { app.open_bookmarks() }
}

fn selected_name(app: App) -> Text {
  rows.factor_name(app.trail.dataset.value, app.breakdown().factor)
}

fn ask_for_cut(edit app: App) {
  if app.trail.dataset.scales.has(app.breakdown().factor) {
    app.typed_cut = ""
  } else {
    app.notice = "Can't cut {selected_name(app)}, since it wasn't named with --ordered."
  }
}

fn cut_question(edit app: App) {
  // Until a value has been entered and accepted, only the question and the notice change.
  claim before App.cut_at(_, _) { ui.text_input returned true }
  claim App.cut_at returned _
    or (identical(app.trail, old app.trail)
      and app.factor_row == old app.factor_row
      and app.value_row == old app.value_row
      and app.bookmarks == old app.bookmarks)

  var typed = app.typed_cut else return
  var is_entered = false
  ui.row(gap: 1, () => {
    ui.label("Cut {selected_name(app)} at:", style: Style { bold: true })
    is_entered = ui.text_input("cut", edit typed)
  })

  // Tab or a click would otherwise take the keys away from it.
  if not ui.has_focus("cut") { ui.focus("cut") }

  is_given_up = ui.is_pressed(:escape, help: "give up")
  app.typed_cut = if is_entered or is_given_up { none } else { typed }
  if is_entered {
    app.cut_at(typed) catch refusal {
      app.notice = "Can't cut {selected_name(app)} at {typed.trim()}, since {why_refused(refusal)}."
    }
  }
}

table why_refused(refusal: Refusal) -> Str {
  :no_values             => "all its values are missing"
  :wrong_form(:number)   => "that isn't a number like -2 or 9.50"
  :wrong_form(:date)     => "that isn't a real date like 2026-10-19"
  :empty_side(:below)    => "no record in this slice is below that"
  :empty_side(:at_least) => "no record in this slice is at or above that"
}

// Another window may have changed them. Returns false, with a notice, if they can't be read.
fn reload_bookmarks(edit app: App) -> Bool {
  claim storage.set_bookmark never called

  saved = storage.load_bookmarks(app.source.file_name) catch e {
    app.notice = "Couldn't read the bookmarks: {e}"
    return false
  }

  app.use_bookmarks(saved)
  true
}

// What a notice calls a slice. If its bookmark spells a value another way, it's that one's name.
fn name_in_notice(app: App, slice: Bookmark) -> Text {
  saved = app.bookmarks.first_where(other => other.is_same_slice(app.trail.dataset.value, slice))
    else slice
  is_spelled_alike =
    saved.conditions.all(own => slice.conditions.any(other => other.value == own.value))
  rows.bookmark_name(if is_spelled_alike { slice } else { saved })
}

// A bookmark only appears once it has been saved.
fn set_bookmark(edit app: App, slice: Bookmark, is_wanted: Bool) {
  name = name_in_notice(app, slice)
  dataset = app.trail.dataset.value
  saved = storage.set_bookmark(app.source.file_name, dataset, slice, is_wanted) catch e {
    app.notice = "Couldn't save the bookmarks: {e}"
    return
  }

  app.use_bookmarks(saved)
  action = if is_wanted { "Bookmarked" } else { "Removed the bookmark for" }
  app.notice = "{action} {name}."
}

// Returns what to tell the user.
fn print_evidence(app: App) -> Text {
  claim storage.set_bookmark never called

  if app.bookmarks.is_empty() {
    return "There's nothing to print until you bookmark a slice."
  }

  report = evidence.report(app)
    else return "There's nothing to print, since no bookmark can be counted in these records."
  name = storage.save_evidence(app.source.file_name, report.text) catch e {
    return "Couldn't save the evidence: {e}"
  }

  printed = "Printed {report.slice_count.with_noun("slice", "slices")} to {name}."
  if evidence.left_out_note(report.left_out_count) is some(note) {
    "{printed} {note}"
  } else {
    printed
  }
}

fn is_back_pressed() -> Bool {
  ui.is_pressed(:escape, help: "back") or ui.is_pressed(:left) or ui.is_pressed(:backspace)
}

fn title(app: App) {
  names = app.trail.current.choices.map(choice => rows.choice_name(app.trail.dataset.value, choice))
  sign = if app.is_bookmarked(app.trail.current.choices) { bookmark_sign } else { "" }
  ui.text(([app.source.file_name][..] + names).join(" > ") + sign, style: Style { bold: true })
}

fn section_title(text: Str) {
  ui.separator()
  ui.text(text, style: Style { color: :cyan })
}

// Shows the slice's own figures, and returns a chart in which `below` lines up with them.
fn slice_figures(app: App, below: [Row], width: Int) -> Chart {
  claim every step in app.trail.steps.last_items(max_trail_rows) { is_step_drawn(app.trail, step) }

  steps = rows.of_trail(app.trail)
  first_shown = max(steps.size - max_trail_rows, 0)
  chart = Chart.fitting(steps[first_shown..] + below, app.trail.current.total, width)
  chart.show_titles()
  for depth in first_shown..steps.size {
    invariant every done in max(first_shown - 1, 0)..depth - 1 {
      is_step_drawn(app.trail, app.trail.steps[done])
    }

    chart.show(steps[depth])
    if depth > 0 {
      step = app.trail.steps[depth - 1]
      group_warning(app, step.breakdown(), step.value_row)
    }
  }

  chart
}

fn warning_line(words: Str, unshown_count: Int = 0) {
  claim is_drawn(words)

  more = if unshown_count > 0 { " And {unshown_count} more." } else { "" }
  ui.text("  {words}{more}", style: warning_style)
}

fn group_warning(app: App, breakdown: Breakdown, row: Size) {
  claim is_warning_drawn(app.trail.dataset.value, breakdown, row)
  claim if not is_reversed(breakdown, row) { ui.text never called }

  listed = warnings.of_group(breakdown, row)
  first = listed.first() else return
  warning_line(first.sentence(app.trail.dataset.value, breakdown), listed.size - 1)
}

fn factor_list(edit app: App, width: Int) {
  analysis = app.trail.current
  min_size = app.trail.min_size
  extremes = analysis.ranking.map(breakdown => rows.extremes(breakdown, min_size))
  chart = slice_figures(app, extremes.flat_map(pair => pair), width)
  if extremes.is_empty() {
    return section_title("No factors are left to divide this slice.")
  }

  section_title("Factors, sharpest first. Groups of fewer than {min_size} don't count.")
  moved_to = ui.list("factors", extremes.size, app.factor_row, rank => {
    claim if warnings.summary(app.trail.dataset.value, analysis.ranking[rank]) is some(words) {
      is_drawn(words)
    }

    claim every row in extremes[rank] { Chart.show(_, row) called }

    heading = rows.heading(app.trail.dataset.value, analysis.value, rank)
    ui.text(heading, style: Style { bold: true })
    if warnings.summary(app.trail.dataset.value, analysis.ranking[rank]) is some(summary) {
      warning_line(summary)
    }

    for row in extremes[rank] { chart.show(row) }
  })

  // The mouse mustn't change which factor the question is about.
  if app.typed_cut is none { app.factor_row = moved_to }
}

fn value_row(app: App, position: Size) -> Row {
  var row = rows.of_group(app.breakdown(), position, app.trail.min_size)
  if app.is_bookmarked(app.trail.choices_with(app.factor_row, position)) {
    row.name += bookmark_sign
  }

  row
}

fn value_list(edit app: App, selected: Size, width: Int) {
  breakdown = app.breakdown()
  value_count = breakdown.groups.size
  measured = List.filled_by(min(value_count, max_measured_rows), row => value_row(app, row))
  chart = slice_figures(app, measured, width)

  name = rows.factor_name(app.trail.dataset.value, breakdown.factor)
  section_title("By {name}, worst first. Groups of fewer than {app.trail.min_size} are small.")
  moved_to = ui.list("values", value_count, selected, row => {
    claim is_value_drawn(app.trail, app.breakdown(), row)

    chart.show(value_row(app, row))
    group_warning(app, app.breakdown(), row)
  })

  if app.typed_cut is none { app.value_row = moved_to }
}

data CountedTable { rows: List<Row> = [] }

// It never leaves memory. As Bytes, it would need a history in saved/.
CountedTable is Json

// The view runs several times for each key, and a table goes through all its records. So it's
// counted once, and kept while it's on the screen.
fn warning_table(app: App, breakdown: Breakdown, warning: Warning) -> List<Row> {
  name = "{app.trail.current.choices} {breakdown.division()} {warning}"
  var table_rows = List<Row>()
  ui.with_state(
    "table",
    name,
    CountedTable {},
    bytes => json.try_decode<CountedTable>(try bytes.utf8()),
    (kept, edit bytes) => bytes.extend(json.encode(kept)),
    (edit kept) => {
      if kept.rows.is_empty() {
        kept.rows = warning.table(app.trail.current.value, breakdown, app.trail.min_size)
      }

      table_rows = kept.rows
    },
  )

  table_rows
}

fn warning_list(app: App, listed: [Warning], width: Int) {
  breakdown = app.breakdown()
  name = rows.factor_name(app.trail.dataset.value, breakdown.factor)
  section_title("{listed.size.with_noun("warning", "warnings")} about {name}")
  ui.scroll_list("warnings", listed.size, position => {
    warning = listed[position]
    table_rows = warning_table(app, breakdown, warning)
    chart = Chart.fitting(table_rows, app.trail.current.total, width)
    ui.label("")
    ui.text(warning.sentence(app.trail.dataset.value, breakdown), style: warning_style)
    chart.show_titles()
    for row in table_rows { chart.show(row) }
  })
}

fn bookmark_list(edit app: App, entries: [Entry], outlines: [Outline?], width: Int) {
  section_title("Bookmarks")
  if entries.is_empty() {
    return ui.text("There are none yet. Press b on a slice to bookmark it.")
  }

  slice_rows = List.filled_by(entries.size, position => outlines[position].map(outline => {
    rows.of_slice(
      app.trail.dataset.value,
      outline,
      app.trail.min_size,
      not entries[position].warnings.is_empty(),
    )
  }))

  chart = Chart.fitting(slice_rows.filter_map(row => row), app.trail.top.total, width)
  chart.show_titles()
  app.bookmark_row = ui.list("bookmarks", entries.size, app.bookmark_row, position => {
    claim if outlines[position] is some(outline) {
      every fork in outline.forks {
        is_warning_drawn(app.trail.dataset.value, fork.breakdown.value, fork.value_row)
      }
    }

    claim if entries[position].warnings.first() is some(first) { is_drawn(first.sentence) }

    entry = entries[position]
    if slice_rows[position] is some(row) {
      chart.show(row)
    } else {
      dataset = app.trail.dataset.value
      absence: Text = match why_uncounted(entry.bookmark, app.source.layout, dataset) {
        some(reason) => "can't be counted, since {reason}"
        none => "not in these records"
      }

      ui.text("{rows.bookmark_name(entry.bookmark)}: {absence}", style: Style { dim: true })
    }

    if outlines[position] is some(outline) {
      for fork in outline.forks { group_warning(app, fork.breakdown.value, fork.value_row) }
    }

    if entry.warnings.first() is some(first) {
      warning_line(first.sentence, entry.warnings.size - 1)
    }
  })

  selected = entries[app.bookmark_row]
  if selected.choices is not none and ui.is_pressed(:enter, help: "open") {
    app.jump_to(selected.bookmark)
  }

  if ui.is_pressed(:char('d'), help: "delete") { set_bookmark(edit app, selected.bookmark, false) }
}
