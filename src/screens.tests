// Runs the view with no terminal, for view.tests and the view_*.tests files.
import io
import extra/term_ui as ui
import ./app { App }
import ./bookmarks { Bookmark }
import ./evidence
import ./records { Dataset, Layout }
import ./samples
import ./slices { MinSize }
import ./view

pub const down = "\x1b[B"
pub const home = "\x1b[H"
pub const escape = "\x1b"

pub data Browser { app: App, session: ui.Session }

pub fn Browser.new(
  take dataset: Dataset,
  size: (Int, Int) = (80, 24),
  min_size: MinSize = 30,
) -> Browser {
  layout = Layout { ordered_columns: dataset.scales.map((factor, _) => dataset.factors[factor]) }
  Browser { app: samples.app(dataset, min_size, layout), session: ui.Session.new(size) }
}

pub fn Browser.reading(file: Str, layout: Layout) -> Browser {
  app = samples.app(records.parse(file, layout), layout: layout)
  Browser { app, session: ui.Session.new((140, 24)) }
}

pub fn uneven_browser() -> Browser {
  Browser.new(samples.dataset("n,press", samples.uneven_presses(), ["n"]), (160, 40))
}

// Types the keys, and returns the screen's lines, without their bars and padding.
pub fn Browser.press(edit self, keys: Str) -> List<Text> {
  @session.send_keys(keys, uses_alt: false)
  frame = @session.render((edit provider) => with ui.View = edit provider { view.show(edit @app) })
  var plain = frame.text()
  for mark in ["─", "●", "┊", "›"] { plain = plain.replace(mark, "") }
  plain.lines().map(line => samples.squeezed(line)).filter(line => not line.is_empty())
}

// The keys that select a factor.
pub fn Browser.keys_to(self, factor: Size) -> Text {
  home + down.repeat(@app.trail.current.rank_of(factor))
}

// The words of the evidence for the bookmarks.
pub fn Browser.printed(self) -> Text {
  samples.squeezed(evidence.report(@app)?.text else panic("nothing was printed"))
}

// As if the program had started with these bookmarks saved.
pub fn Browser.save(edit self, saved: [Bookmark]) {
  io.save("parts.csv.bookmarks.json", bookmarks.encode(saved)) catch e { panic("{e}") }
  @app.use_bookmarks(saved)
}

// The lines are there, one after another, and no further warning follows them.
pub fn expect_block(screen: [Text], block: [Text]) {
  starts = List.filled_by(screen.size, start => start).filter(start => screen[start] == block[0])
  expect starts.map(start => copy screen[start..].first_items(block.size)).has(copy block)
  expect not screen.join("\n").contains("{block.join("\n")}\n!")
}

// The lines are there, one after another, though each may go on.
pub fn expect_starts(screen: [Text], starts: [Str]) {
  first = screen.find_where(line => line.starts_with(starts[0])) else panic("not in {screen}")
  for at, start in starts { expect screen[first + at].starts_with(start) }
}
