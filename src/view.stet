// What the screen shows, and what each key does.
import extra/term_ui as ui
import extra/tui { Style }
import ./app { App }
import ./chart { Chart }
import ./rows { Row }

// A list that scrolls takes this many columns for its scrollbar.
const scrollbar_width = 1

// The title names every step, so a deep slice needn't fill the screen with their figures.
const max_trail_rows = 3

// This runs again after every key, so it changes the state only inside a handler.
pub fn show(edit app: App) {
  ui.column(padding: (1, 0), () => {
    title(app)
    ui.with_size((width, _) => if app.value_row is some(row) {
      value_list(edit app, row, width - scrollbar_width)
    } else {
      factor_list(edit app, width - scrollbar_width)
    })

    ui.key_help()
  })

  if ui.is_pressed(:enter, help: "open") or ui.is_pressed(:right) { app.go_in() }
  if is_back_pressed() { app.go_back() }
  if ui.is_pressed(:char('q'), help: "quit") { ui.quit() }
}

fn is_back_pressed() -> Bool {
  ui.is_pressed(:escape, help: "back") or ui.is_pressed(:left) or ui.is_pressed(:backspace)
}

fn title(app: App) {
  names = app.trail.current.choices.map(choice => rows.choice_name(app.trail.dataset.value, choice))
  ui.text(([app.file_name][..] + names).join(" > "), style: Style { bold: true })
}

fn section_title(text: Str) {
  ui.separator()
  ui.text(text, style: Style { color: :cyan })
}

// Shows the slice's own figures, and returns a chart in which `below` lines up with them.
fn slice_figures(app: App, below: [Row], width: Int) -> Chart {
  steps = rows.of_trail(app.trail)
  above = steps.last_items(max_trail_rows)
  chart = Chart.fitting(above + below, app.trail.current.total, width)
  chart.show_titles()
  for row in above { chart.show(row) }
  chart
}

fn factor_list(edit app: App, width: Int) {
  analysis = app.trail.current
  min_size = app.trail.min_size
  extremes = analysis.ranking.map(breakdown => rows.extremes(breakdown, min_size))
  chart = slice_figures(app, extremes.flat_map(pair => pair), width)
  if extremes.is_empty() {
    return section_title("No factors are left to divide this slice.")
  }

  section_title("Factors, sharpest first. Groups of fewer than {min_size} don't count.")
  app.factor_row = ui.list("factors", extremes.size, app.factor_row, rank => {
    heading = rows.heading(app.trail.dataset.value, analysis.value, rank)
    ui.text(heading, style: Style { bold: true })
    for row in extremes[rank] { chart.show(row) }
  })
}

fn value_list(edit app: App, selected: Size, width: Int) {
  analysis = app.trail.current
  breakdown = analysis.ranking[app.factor_row]
  values = breakdown.groups.map(group => rows.of_group(group, app.trail.min_size))
  chart = slice_figures(app, values, width)

  name = rows.factor_name(app.trail.dataset.value, breakdown.factor)
  section_title("By {name}, worst first. Groups of fewer than {app.trail.min_size} are small.")
  app.value_row = ui.list("values", values.size, selected, row => chart.show(values[row]))
}
