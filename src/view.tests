// A Session runs the view with no terminal.
import system { FakeDisk }
import ./app { Source }
import ./records { Dataset, Layout }
import ./samples { repeated }

with Fs, Disk, FileInfo, FileControl = FakeDisk.new()

const down = "\x1b[B"
const escape = "\x1b"

type Browser { app: App, session: ui.Session }

fn Browser.new(take dataset: Dataset, size: (Int, Int) = (80, 24)) -> Browser {
  source = Source { file_name: "parts.csv", sha256: "", layout: Layout {} }
  Browser { app: App.new(source, dataset, 30), session: ui.Session.new(size) }
}

// Types the keys, and returns the screen's lines, without their bars and padding.
fn Browser.press(edit self, keys: Str) -> List<Text> {
  @session.send_keys(keys, uses_alt: false)
  frame = @session.render((edit provider) => with ui.View = edit provider { show(edit @app) })
  frame.text()
    .lines()
    .map(line => {
      var plain: Text = line
      for mark in ["─", "●", "┊", "›"] { plain = plain.replace(mark, "") }
      plain.words().list().join(" ")
    })
    .filter(line => not line.is_empty())
}

test "it opens on the factors, sharpest first" {
  var browser = Browser.new(samples.handles())
  expect browser.press("")[..10] == [
    "parts.csv",
    "Rejects Rate 95% range 0 30%",
    "All records 116/800 14.5% 12.2-17.2%",
    "Factors, sharpest first. Groups of fewer than 30 don't count.",
    "1. cavity (2 values): separation 11.2",
    "worst: 3 100/400 25.0% 21.0-29.5%",
    "best: 1 16/400 4.0% 2.4-6.4%",
    "2. lot (2 values): separation 5.1",
    "worst: B 88/400 22.0% 18.2-26.4%",
    "best: A 28/400 7.0% 4.8-10.0%",
  ]
}

test "choosing a value ranks the remaining factors within its slice" {
  var browser = Browser.new(samples.handles())
  expect browser.press("\r")[3..6] == [
    "By cavity, worst first. Groups of fewer than 30 are small.",
    "3 100/400 25.0% 21.0-29.5%",
    "1 16/400 4.0% 2.4-6.4%",
  ]

  lines = browser.press("\r")
  expect lines[0] == "parts.csv > cavity = 3" and lines[3] == "cavity = 3 100/400 25.0% 21.0-29.5%"
  expect lines[5].starts_with("1. lot") and lines[6] == "worst: B 80/200 40.0% 33.4-47.0%"
  expect lines[8] == "2. shift (2 values): could be chance"

  expect browser.press("\r\r\r\r\r").has("No factors are left to divide this slice.")
}

test "going back returns to the rows that were selected" {
  var browser = Browser.new(samples.handles())
  expect browser.press("{down}\r{down}\r")[0] == "parts.csv > lot = A"
  expect browser.press(escape)[0] == "parts.csv"
  expect browser.app.factor_row == 1 and browser.app.value_row == 1
  _ = browser.press(escape)
  _ = browser.press(escape)
  expect browser.app.factor_row == 1 and browser.app.value_row is none
}

test "missing values have a row that opens like any other" {
  lines = [repeated("A", 3, 37), repeated("", 2, 3), "A,\n", "B,\n"]
  var browser = Browser.new(samples.dataset("lot", lines))
  expect browser.press("\r")[1..7] == [
    "Rejects Rate 95% range No result 0 25%",
    "All records 5/45 11.1% 4.8-23.5% 2",
    "By lot, worst first. Groups of fewer than 30 are small.",
    "A 3/40 7.5% 2.5-19.9% 1",
    "(missing) (small) 2/5 40.0% 11.7-77.0%",
    "B (small) 0/0 - - 1",
  ]
  expect browser.press("{down}\r")[3] == "lot = (missing) (small) 2/5 40.0% 11.7-77.0%"
}

test "a reversal is warned about wherever its comparison is shown" {
  var browser = Browser.new(samples.dataset("press,finish", samples.paradox()))
  new_warning = "! new looks worse than old, but is better within every finish they share."
  old_warning = "! old looks better than new, but is worse within every finish they share."

  ranking = browser.press("")
  expect ranking[7].starts_with("2. press")
  expect ranking[8] == "! A comparison reverses within finish."
  expect ranking.count(line => line.starts_with("!")) == 1

  values = browser.press("{down}\r")
  expect values[4].starts_with("new 77/350") and values[5] == new_warning
  expect values[6].starts_with("old 61/350") and values[7] == old_warning

  inside = browser.press("\r")
  expect inside[3].starts_with("press = new 77/350") and inside[4] == new_warning
}

test "a row is marked even when its warning is out of sight" {
  var browser = Browser.new(samples.dataset("press,finish", samples.paradox()), (80, each(6..16)))
  for keys in ["", down, "\r", down, "b", "l"] {
    for line in browser.press(keys) {
      if line.contains("77/350") or line.contains("61/350") { expect line.contains("% !") }
    }
  }
}

test "w shows the counts behind a warning" {
  var browser = Browser.new(samples.dataset("press,finish", samples.paradox()))
  expect not browser.press("w").has("1 warning about finish")

  lines = browser.press("{down}w")
  expect lines[1] == "1 warning about press"
  expect lines.has("Within satin: new 6/87 6.9% 3.1-14.3%")
  expect browser.press(escape).has("! A comparison reverses within finish.")
}

test "a reversal that's only inside a slice is found there" {
  outside = [repeated("B,old,satin", 0, 900), repeated("B,new,satin", 500, 400)]
  lines = samples.paradox().map(text => text.lines().map(line => "A,{line}\n").join("")) + outside
  var browser = Browser.new(samples.dataset("plant,press,finish", lines))
  expect not browser.press("").has("! A comparison reverses within finish.")

  plant_row = browser.app.trail.current.ranking.find_where(breakdown => breakdown.factor == 0)
  inside = browser.press("{down.repeat(plant_row else panic("no plant"))}\r{down}\r")
  expect inside[0] == "parts.csv > plant = A"
    and inside.has("! A comparison reverses within finish.")
}

test "b bookmarks the selected value or the current slice, and b again removes it" {
  var browser = Browser.new(samples.handles())
  lines = browser.press("\rb")
  expect lines.has("Bookmarked cavity = 3.") and lines[4].starts_with("3 * 100/400")

  inside = browser.press("\r")
  expect inside[0] == "parts.csv > cavity = 3 *" and not inside.has("Bookmarked cavity = 3.")
  expect storage.load_bookmarks("parts.csv").size == 1

  expect browser.press("b").has("Removed the bookmark for cavity = 3.")
  expect storage.load_bookmarks("parts.csv").is_empty()
}

test "a bookmark that can't be saved isn't shown as one" {
  var browser = Browser.new(samples.handles())
  Fs.free_bytes = 0
  lines = browser.press("b")
  expect lines[0] == "parts.csv" and lines.any(line => line.starts_with("Couldn't save"))
}

test "l lists the bookmarks, to open or delete" {
  var browser = Browser.new(samples.handles())
  expect browser.press("l").has("There are none yet. Press b on a slice to bookmark it.")
  _ = browser.press(escape)
  expect browser.press("\rb\r\rbl")[3..5]
    == ["cavity = 3 100/400 25.0% 21.0-29.5%", "cavity = 3 and lot = B 80/200 40.0% 33.4-47.0%"]
  expect browser.press("{down}\r")[0] == "parts.csv > cavity = 3 > lot = B *"
  expect browser.press(escape)[5].starts_with("B * 80/200")

  _ = browser.press("ld")
  expect storage.load_bookmarks("parts.csv").map(mark => rows.bookmark_name(mark)) == ["cavity = 3"]
}

test "a bookmark is kept when the records no longer have its slice" {
  var before = Browser.new(samples.handles())
  _ = before.press("\rb")

  var later = Browser.new(samples.dataset(each("cavity", "mold"), [repeated("1", 1, 1)]))
  later.app.bookmarks = before.app.bookmarks
  expect later.press("l\r").has("cavity = 3: not in these records")
}

test "a bookmark is still known for its slice after its column's name changes case" {
  var before = Browser.new(samples.handles())
  _ = before.press("\rb")

  var later = Browser.new(samples.dataset("CAVITY", [repeated("3", 1, 1)]))
  later.app.bookmarks = before.app.bookmarks
  expect later.press("l\r")[0] == "parts.csv > CAVITY = 3 *"
  expect later.press("b").has("Removed the bookmark for CAVITY = 3.")
  expect storage.load_bookmarks("parts.csv").is_empty()
}

test "a bookmark's warning is listed with it" {
  var browser = Browser.new(samples.dataset("press,finish", samples.paradox()))
  expect browser.press("{down}\rbl")[4].starts_with("! new looks worse than old")
}

test "p says why it printed nothing" {
  var browser = Browser.new(samples.handles())
  expect browser.press("p").has("There's nothing to print until you bookmark a slice.")
  _ = browser.press("b")
  Fs.free_bytes = 0
  expect browser.press("p").any(line => line.starts_with("Couldn't save the evidence"))
}

test "whatever is pressed, on a screen of any size, each rate follows its counts" (
  parts: List<samples.Part>,
  choices: List<u8>,
  columns: u8,
  rows_high: u8,
) {
  if parts.sum(part => part.size()) == 0 { return }  // An empty file is refused.
  var browser = Browser.new(samples.of_parts(parts), (Int(columns), Int(rows_high) % 50))
  _ = browser.press("")
  for choice in choices.first_items(30) {
    events = browser.session.active_events()
    browser.session.send_event(events[choice % events.size])
    lines = browser.press("")

    // Below this width, a figure may not fit on one line.
    if columns >= 60 {
      for line in lines { expect_counts_before_rates(line) }
    }
  }
}

fn expect_counts_before_rates(line: Str) {
  words = line.words().list()
  for position, word in words {
    if word.ends_with("%") and word.contains(".") and not word.contains("-") {
      expect words[position - 1].contains("/") and words[position + 1].contains("-")
    }
  }
}
