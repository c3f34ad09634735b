// Draws a table of reject rates on the screen, with each row's range as a bar beside its figures.
import extra/term_ui as ui
import extra/tui { Run, Style }
import ./rows { Columns, Row }
import ./tally { Tally }

const min_bar_width = 10
const max_bar_width = 50
const gap = "  "

// The bars run from 0 to `top_percent`. A dotted line marks the rate of `baseline`.
pub type Chart { columns: Columns, bar_width: Int, top_percent: Int, baseline: Tally }

pub fn Chart.fitting(table_rows: [Row], baseline: Tally, width: Int) -> Chart {
  columns = Columns.fitting(table_rows, width)
  room = width - columns.width() - gap.size

  // A small group's range is so wide that it would squeeze all the others into a corner.
  var highest = baseline.estimate()?.high else 1.0
  for row in table_rows {
    if not row.is_small and row.tally.estimate() is some(range) {
      highest = highest.max_ignoring_nan(range.high)
    }
  }

  Chart {
    columns,
    bar_width: if room < min_bar_width { 0 } else { min(room, max_bar_width) },
    top_percent: (highest * 20.0).ceil().to_int_clamped(1, 20) * 5,
    baseline,
  }
}

pub fn Chart.show_titles(self) {
  axis = if @bar_width > 0 { gap + "0" + "{@top_percent}%".pad_start(@bar_width - 1) } else { "" }
  ui.text(@columns.titles() + axis, style: Style { dim: true })
}

// The text wraps on a narrow screen, so that no figure is cut off.
pub fn Chart.show(self, row: Row) {
  claim any ui.styled_text(drawn, wraps) returned _ {
    wraps and drawn.first() is some(run) and rows.has_figures(run.text, row)
  }

  var runs: List<Run> = [
    Run { text: @columns.lines(row).join("\n"), style: Style { dim: row.is_small } },
  ]
  if @bar_width > 0 {
    runs.push(Run { text: gap + @bar(row.tally), style: @bar_style(row) })
  }

  ui.styled_text(runs)
}

// Red and green are for a large group whose whole range is on one side of the baseline.
fn Chart.bar_style(self, row: Row) -> Style {
  if row.is_small { return Style { dim: true } }
  (some(range), some(usual)) = (row.tally.estimate(), @baseline.estimate()) else return Style {}
  if range.low > usual.rate { return Style { color: :red } }
  Style { color: if range.high < usual.rate { :green } else { :usual } }
}

// A rate that's off the scale gives `bar_width`, which is just past the last cell.
fn Chart.cell(self, rate: F64) -> Int {
  (rate * 100.0 / F64(@top_percent) * F64(@bar_width - 1)).round().to_int_clamped(0, @bar_width)
}

fn Chart.bar(self, counts: Tally) -> Text {
  range = counts.estimate() else return ""
  usual = @baseline.estimate().map(estimate => @cell(estimate.rate))
  var bar = ""
  for cell in 0..@bar_width {
    bar.add(match cell {
      _ if cell == @cell(range.rate) => "●"
      _ if cell == @bar_width - 1 and @cell(range.high) > cell => "›"
      _ if @cell(range.low) <= cell <= @cell(range.high) => "─"
      _ if usual == cell => "┊"
      else => " "
    })
  }

  bar
}
