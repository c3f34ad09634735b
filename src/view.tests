// A Session runs the view with no terminal.
import ./records { Dataset }
import ./samples

type Browser { app: App, session: ui.Session }

fn Browser.new(take dataset: Dataset, size: (Int, Int) = (80, 24)) -> Browser {
  Browser { app: App.new("parts.csv", dataset, 30), session: ui.Session.new(size) }
}

// Types the keys, and returns the screen's lines, without their bars and padding.
fn Browser.press(edit self, keys: Str) -> List<Text> {
  @session.send_keys(keys, uses_alt: false)
  frame = @session.render((edit provider) => with ui.View = edit provider { show(edit @app) })
  frame.text()
    .lines()
    .map(line => {
      var plain: Text = line
      for mark in ["─", "●", "┊", "›"] { plain = plain.replace(mark, "") }
      plain.words().list().join(" ")
    })
    .filter(line => not line.is_empty())
}

test "it opens on the factors, sharpest first" {
  var browser = Browser.new(samples.handles())
  expect browser.press("")[..10] == [
    "parts.csv",
    "Rejects Rate 95% range 0 30%",
    "All records 116/800 14.5% 12.2-17.2%",
    "Factors, sharpest first. Groups of fewer than 30 don't count.",
    "1. cavity (2 values): separation 11.2",
    "worst: 3 100/400 25.0% 21.0-29.5%",
    "best: 1 16/400 4.0% 2.4-6.4%",
    "2. lot (2 values): separation 5.1",
    "worst: B 88/400 22.0% 18.2-26.4%",
    "best: A 28/400 7.0% 4.8-10.0%",
  ]
}
