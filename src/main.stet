// rejects FILE
//
// Browses the inspection records in FILE, to find where the rejects cluster.
import cli
import codec
import io
import screen_io { ScreenIo }
import sha256
import terminal
import extra/term_ui as ui
import ./app { App, Source }
import ./evidence
import ./records { Layout }
import ./slices { MinSize }
import ./storage
import ./view

// Only the bookmarks' file is ever replaced. Any other is only read, or saved under a free name.
claim never uses files except [files.read, io.save_new, io.update]
claim never uses io.update except [storage.set_bookmark]
claim never uses storage.set_bookmark except [view.show]

// Finds where the rejects cluster in a CSV file of inspection records.
data Options {
  file: cli.File,
  min_size: MinSize = 30,   // smaller groups don't count in the ranking
  result: Text = "result",  // the column that has each record's result
  pass: List<Text>,         // one more result that means a pass
  reject: List<Text>,       // one more result that means a reject
  missing: List<Text>,      // a word that means the same as a blank cell
  ignore: List<Text>,       // a column that isn't a factor
  ordered: List<Text>,      // a factor of numbers or dates, to cut in two
  print: Bool,              // print the evidence for the bookmarks, and don't open the browser
}

Options is cli.Cli {
  file as "FILE",
  min_size as "--min-size N",
  result as "--result COLUMN",
  pass as "--pass WORD",
  reject as "--reject WORD",
  missing as "--missing WORD",
  ignore as "--ignore COLUMN",
  ordered as "--ordered COLUMN"
}

// How long the program has to finish after a signal such as SIGTERM.
const time_to_stop = 5s

type Failure { message: LogLine }

fn Options.layout(self) -> Layout {
  if @pass.any(word => @reject.any(other => records.same_name(word, other))) {
    fail cli.invalid("rejects", "--pass and --reject were given the same word")
  }

  Layout {
    result_column: @result,
    ignored_columns: @ignore,
    ordered_columns: @ordered,
    pass_words: @pass,
    reject_words: @reject,
    missing_words: @missing,
  }
}

fn load(file: cli.File, layout: Layout, min_size: MinSize) -> App {
  // What's browsed is what the file held, read as the user asked.
  claim before records.parse(contents, used) {
    used == layout and last io.read returned held and held == contents
  }

  claim if succeeds {
    result.trail.min_size == min_size
      and last records.parse returned parsed
      and identical(result.trail.dataset.value, parsed)
  }

  bytes = io.read(file.path()) catch e { fail Failure { message: "{e}" } }
  dataset = records.parse(bytes, layout) catch e { fail Failure { message: "{file}: {e}" } }
  file_name = file.text().split('/').last() else panic("a split has a part")
  source = Source { file_name, sha256: codec.hex(sha256.sha256(bytes)), layout }

  var app = App.new(source, dataset, min_size)
  saved = storage.load_bookmarks(file_name) catch e { fail Failure { message: "{e}" } }
  app.use_bookmarks(saved)
  app
}

// Takes over the terminal, runs the view until it ends, and then puts the terminal back.
fn browse(edit app: App) -> u8 {
  (ending, received) = terminal.full_screen(time_to_stop, screen => with ScreenIo = screen.io() {
    ui.run(
      edit app,
      ui.Options { uses_alt: false },
      (edit draft, edit provider) => with ui.View = edit provider { view.show(edit draft) },
    )
  }) catch e {
    fail Failure { message: "can't use the terminal: {e}" }
  }

  // If a signal stopped the program, it exits by that signal once main has returned.
  if received is some(signal) { Signals.exit_with_signal(signal) }
  match ending {
    :quit => 0
    :interrupted => 130  // as a shell reports Ctrl-C
  }
}

fn run(options: Options, layout: Layout) -> u8 {
  var app = load(options.file, layout, options.min_size)
  if not options.print { return browse(edit app) }
  if app.bookmarks.is_empty() {
    fail Failure { message: "no slices are bookmarked in this folder" }
  }

  report = evidence.report(app)
    else fail Failure { message: "no bookmark can be counted in these records" }
  io.write_stdout(report.text) catch e { fail Failure { message: "output was lost: {e}" } }
  0
}

fn main() -> u8 {
  options = cli.read<Options>("rejects") catch e { return cli.report(e) }
  layout = options.layout() catch e { return cli.report(e) }
  run(options, layout) catch failure { io.report(1, "rejects: {failure.message}") }
}
