// What the screen shows, and what each key does.
import extra/term_ui as ui
import extra/tui { Style }
import ./app { App }
import ./chart { Chart }
import ./rows { Row }

// A list that scrolls takes this many columns for its scrollbar.
const scrollbar_width = 1

// This runs again after every key, so it changes the state only inside a handler.
pub fn show(edit app: App) {
  ui.column(padding: (1, 0), () => {
    ui.label(app.file_name, style: Style { bold: true })
    ui.with_size((width, _) => factor_list(edit app, width - scrollbar_width))
    ui.key_help()
  })

  if ui.is_pressed(:char('q'), help: "quit") { ui.quit() }
}

fn section_title(title: Str) {
  ui.separator()
  ui.label(title, style: Style { color: :cyan })
}

fn factor_list(edit app: App, width: Int) {
  analysis = app.analysis
  extremes = analysis.ranking.map(breakdown => rows.extremes(breakdown, app.min_size))
  totals: List<Row> = [Row { name: "All records", tally: analysis.total }]
  chart = Chart.fitting(totals + extremes.flat_map(pair => pair), analysis.total, width)
  chart.show_titles()
  for row in totals { chart.show(row) }

  section_title("Factors, sharpest first. Groups of fewer than {app.min_size} don't count.")
  app.factor_row = ui.list("factors", extremes.size, app.factor_row, rank => {
    ui.text(rows.heading(app.dataset.value, analysis.value, rank), style: Style { bold: true })
    for row in extremes[rank] { chart.show(row) }
  })
}
