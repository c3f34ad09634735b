// Getting around, and the figures on every screen. The view_*.tests files have the other topics.
import random
import system { FakeDisk }
import ./samples { Part, repeated }
import ./screens { Browser, down, escape }
import ./slices { MinSize }

with Fs, Disk, FileInfo, FileControl = FakeDisk.new()

test "it opens on the factors, sharpest first" {
  var browser = Browser.new(samples.handles())
  expect browser.press("")[..10] == [
    "parts.csv",
    "Rejects Rate 95% range 0 30%",
    "All records 116/800 14.5% 12.2-17.2%",
    "Factors, sharpest first. Groups of fewer than 30 don't count.",
    "1. cavity (2 values): separation 11.2",
    "worst: 3 100/400 25.0% 21.0-29.5%",
    "best: 1 16/400 4.0% 2.4-6.4%",
    "2. lot (2 values): separation 5.1",
    "worst: B 88/400 22.0% 18.2-26.4%",
    "best: A 28/400 7.0% 4.8-10.0%",
  ]
}

test "choosing a value ranks the remaining factors within its slice" {
  var browser = Browser.new(samples.handles())
  expect browser.press("\r")[3..6] == [
    "By cavity, worst first. Groups of fewer than 30 are small.",
    "3 100/400 25.0% 21.0-29.5%",
    "1 16/400 4.0% 2.4-6.4%",
  ]

  lines = browser.press("\r")
  expect lines[0] == "parts.csv > cavity = 3" and lines[3] == "cavity = 3 100/400 25.0% 21.0-29.5%"
  expect lines[5].starts_with("1. lot") and lines[6] == "worst: B 80/200 40.0% 33.4-47.0%"
  expect lines[8] == "2. shift (2 values): could be chance"

  expect browser.press("\r\r\r\r\r").has("No factors are left to divide this slice.")
}

test "going back returns to the rows that were selected" {
  var browser = Browser.new(samples.handles())
  expect browser.press("{down}\r{down}\r")[0] == "parts.csv > lot = A"
  expect browser.press(escape)[0] == "parts.csv"
  expect browser.app.factor_row == 1 and browser.app.value_row == 1
  _ = browser.press(escape)
  _ = browser.press(escape)
  expect browser.app.factor_row == 1 and browser.app.value_row is none
}

test "missing values have a row that opens like any other" {
  lines = [repeated("A", 3, 37), repeated("", 2, 3), "A,\n", "B,\n"]
  var browser = Browser.new(samples.dataset("lot", lines))
  expect browser.press("\r")[1..7] == [
    "Rejects Rate 95% range No result 0 25%",
    "All records 5/45 11.1% 4.8-23.5% 2",
    "By lot, worst first. Groups of fewer than 30 are small.",
    "A 3/40 7.5% 2.5-19.9% 1",
    "(missing) (small) 2/5 40.0% 11.7-77.0%",
    "B (small) 0/0 - - 1",
  ]
  expect browser.press("{down}\r")[3] == "lot = (missing) (small) 2/5 40.0% 11.7-77.0%"
}

fn expect_counts_before_rates(line: Str) {
  words = line.words().list()
  for position, word in words {
    if word.ends_with("%") and word.contains(".") and not word.contains("-") {
      expect words[position - 1].contains("/") and words[position + 1].contains("-")
    }
  }
}

// A cut at this number, or one of the events that the screen is waiting for.
type Action = cut(u8) | event(u8)

fn check_rates(take dataset: Dataset, min_size: MinSize, size: (u8, u8), actions: [Action]) {
  (columns, rows_high) = size
  var browser = Browser.new(dataset, (Int(columns), Int(rows_high) % 50), min_size)
  _ = browser.press("")
  for action in actions.first_items(30) {
    match action {
      :cut(number) => browser.session.send_keys("c{number}\r")
      :event(choice) => {
        events = browser.session.active_events()
        browser.session.send_event(events[choice % events.size])
      }
    }

    lines = browser.press("")

    // Below this width, a figure may not fit on one line.
    if columns >= 60 {
      for line in lines { expect_counts_before_rates(line) }
    }
  }
}

test "whatever is pressed, on a screen of any size, each rate follows its counts" (
  parts: List<Part>,
  choices: List<u8>,
  size: (u8, u8),
) {
  if parts.sum(part => part.size()) == 0 { return }  // An empty file is refused.
  check_rates(samples.of_parts(parts), 30, size, choices.map(choice => Action.event(choice)))
}

test "whatever is cut and pressed, on a screen of any size, each rate follows its counts" (
  choices: List<u8>,
  size: (u8, u8),
) {
  var rng = random.new(choices.size)
  actions = choices.map(choice => if choice % 3 == 0 {
    Action.cut(choice % 11)
  } else {
    :event(choice / 3)
  })

  check_rates(samples.tangled_readings(edit rng), 10, size, actions)
}
