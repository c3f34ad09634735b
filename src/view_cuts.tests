// The program's cuts, cuts by hand, and a bookmark's own.
import system { FakeDisk }
import ./samples { repeated }
import ./screens { Browser, down, escape, expect_starts }
import ./storage

with Fs, Disk, FileInfo, FileControl = FakeDisk.new()

fn march_browser() -> Browser {
  Browser.new(samples.dataset("date", samples.march_with_undated(), ["date"]))
}

// Night is always worse than day, and both are far worse when n is 4.
fn shift_browser() -> Browser {
  var lines: List<Text> = [repeated("4,day", 15, 35), repeated("4,night", 25, 25)]
  for n in 1..=3 {
    lines += [repeated("{n},day", 2, 48), repeated("{n},night", 8, 42)]
  }

  Browser.new(samples.dataset("n,shift", lines, ["n"]))
}

// The 13th was bookmarked, and the file has been replaced by one whose bad days start on the 9th.
fn after_new_export() -> Browser {
  var before = Browser.new(samples.dataset("date", samples.march(13), ["date"]))
  expect before.press("\rb").has("Bookmarked date >= 2026-03-13.")

  var later = Browser.new(samples.dataset("date", samples.march(9), ["date"]))
  later.app.bookmarks = before.app.bookmarks
  later
}

test "an ordered factor is cut afresh in each slice, until no cut is left" {
  var browser = Browser.new(samples.dataset("date", samples.march(13), ["date"]))
  expect_starts(browser.press(""), ["1. date (cut at 2026-03-13): separation"])
  expect_starts(browser.press("\r"), [
    ">= 2026-03-13 20/80",
    "< 2026-03-13 0/120",
    "(missing) (small) 1/5",
  ])
  expect_starts(browser.press("\r"), ["date >= 2026-03-13 20/80"])
  expect_starts(browser.press("\r"), ["< 2026-03-18 20/50", ">= 2026-03-18 0/30"])

  week = browser.press("\r")
  expect week[0] == "parts.csv > date >= 2026-03-13 > date < 2026-03-18"
  expect week.has("- date (5 values): not ranked")
  expect_starts(browser.press("\r\r"), [
    "and date = 2026-03-13 (small) 4/10",
    "No factors are left",
  ])
}

test "choosing the missing value uses an ordered factor up" {
  var browser = Browser.new(samples.dataset("date", samples.march(13), ["date"]))
  expect_starts(browser.press("\r{down}{down}\r"), [
    "date = (missing) (small) 1/5",
    "No factors are left",
  ])
}

test "numbers go by their size, and equal ones are one value" {
  var browser = Browser.new(samples.dataset("gap", samples.gaps(), ["gap"]))
  expect_starts(browser.press("\r"), [">= 9.5 20/40", "< 9.5 0/40"])
  expect browser.press("\r").has("- gap (2 values): not ranked")
  expect_starts(browser.press("\r"), ["10 (small) 10/20", "9.5 (small) 10/20"])
}

test "the user's minimum size decides which cut is shown, if any" {
  lines = List.filled_by(100, at => "{at + 1},{if at >= 95 { "fail" } else { "pass" }}\n")
  dataset = samples.dataset("n", lines, ["n"])
  var usual = Browser.new(dataset), low = Browser.new(dataset, min_size: 5)
  var high = Browser.new(dataset, min_size: 51)
  expect_starts(usual.press("\r"), [">= 71 5/30", "< 71 0/70"])
  expect_starts(low.press("\r"), [">= 96 5/5", "< 96 0/95"])
  expect high.press("").has("- n (100 values): not ranked")
}

test "c asks where to cut, whether the factor is selected or open" {
  var browser = march_browser()
  expect_starts(browser.press(""), ["1. date (cut at 2026-03-13)"])
  expect browser.press("").last() is some(help) and help.contains("c cut")

  is_open = each(false, true)
  if is_open { _ = browser.press("\r") }
  expect browser.press("c").has("Cut date at:")
  expect browser.press("2026-03-12\x7f1").has("Cut date at: 2026-03-11")
  if not is_open {
    expect_starts(browser.press("\r"), ["1. date (cut by hand at 2026-03-11): separation"])
  }

  expect_starts(browser.press("\r"), [
    ">= 2026-03-11 20/100",
    "(missing) 3/30",
    "< 2026-03-11 0/100",
  ])
}

test "c asks nothing unless an ordered factor is selected" {
  var browser = shift_browser()
  expect browser.press("{down}c").has("Can't cut shift, since it wasn't named with --ordered.")
  expect browser.app.typed_cut is none

  bottom = browser.press("\r".repeat(6))
  expect bottom.has("No factors are left to divide this slice.") and browser.press("c") == bottom
}

test "my cut lasts while I go deeper, and ends when I go back out of its slice" {
  var browser = march_browser()
  top = browser.press("c2026-03-11\r")
  inside = browser.press("\r\r")
  expect_starts(inside, [
    "1. date (cut at 2026-03-18)",
    "worst: < 2026-03-18 20/70",
    "best: >= 2026-03-18 0/30",
  ])
  expect_starts(browser.press("c2026-03-16\r"), [
    "1. date (cut by hand at 2026-03-16): could be chance",
    "worst: < 2026-03-16 12/50",
    "best: >= 2026-03-16 8/50",
  ])
  expect browser.press("\x7f\x7f") == top and browser.press("\r\r") == inside
}

test "my cut moves its factor in the list, and Enter alone restores the program's" {
  var browser = shift_browser()
  first = browser.press("")
  expect_starts(first, ["1. n (cut at 4)"])

  ranking = browser.press("c2\r")
  expect ranking.has("1. shift (2 values): separation 2.7")
  expect ranking.has("2. n (cut by hand at 2): separation 0.5")
  expect_starts(browser.press("\r"), [">= 2 60/300", "< 2 10/100"])
  expect browser.press("\x7fc{each("", "  ")}\r") == first and browser.app.factor_row == 0
}

test "my cut needn't be at a value, and is spelled as the file has it if it is" {
  var browser = shift_browser()
  for (typed, cut) in [("2.5", "2.5"), (" 2.5 ", "2.5"), ("3.0", "3")] {
    expect_starts(browser.press("c{typed}\r"), [
      "1. n (cut by hand at {cut}): separation 3.3",
      "worst: >= {cut} 50/200",
      "best: < {cut} 20/200",
    ])
  }

  night = browser.press("{down}\r\r")
  expect night[0] == "parts.csv > shift = night"
  expect_starts(night, ["1. n (cut at 4)", "worst: >= 4 25/50", "best: < 4 24/150"])
}

test "a value that's refused gets a notice, and changes nothing" {
  (typed, reason) = each(
    ("quit", "that isn't a number like -2 or 9.50"),
    ("blpwc", "that isn't a number like -2 or 9.50"),
    ("2026-03-11", "that isn't a number like -2 or 9.50"),
    ("1", "no record in this slice is below that"),
    ("5", "no record in this slice is at or above that"),
  )
  var browser = shift_browser()
  before = browser.press("c2\r{each("", "\r{down}")}")
  selected = (browser.app.factor_row, browser.app.value_row)
  expect browser.press("c{typed}\r").has("Can't cut n at {typed}, since {reason}.")
  expect browser.press("x") == before and not browser.session.has_quit()
  expect (browser.app.factor_row, browser.app.value_row) == selected and Fs.files.is_empty()
}

test "a cut is refused in a column with no values, and a number in one of dates" {
  lines: List<Text> = [",2026-03-01,pass\n", ",2026-03-02,fail\n"]
  var browser = Browser.new(samples.dataset("n,date", lines, ["n", "date"]))
  expect browser.press("{browser.keys_to(0)}c1\r")
    .has("Can't cut n at 1, since all its values are missing.")
  expect browser.press("{browser.keys_to(1)}c17\r")
    .has("Can't cut date at 17, since that isn't a real date like 2026-10-19.")
}

test "whatever is pressed or clicked before Esc, a cut that's given up changes nothing" (
  choices: List<u8>,
) {
  var browser = shift_browser()
  before = browser.press("c2\r{each("", "\r{down}")}")
  selected = (browser.app.factor_row, browser.app.value_row)
  expect browser.press("c\x7f\t3").has("Cut n at: 3")
  for choice in choices.first_items(20) {
    events = browser.session.active_events().filter(event => event is not :key(:enter | :escape, _))
    browser.session.send_event(events[choice % events.size])
    expect_starts(browser.press(""), ["Cut n at:"])
  }

  expect browser.press(escape) == before
  expect (browser.app.factor_row, browser.app.value_row) == selected
  expect browser.press("c").has("Cut n at:")
}

test "my cut outlasts the list of bookmarks, but not opening one" {
  var browser = march_browser()
  first = browser.press("bx")
  by_hand = browser.press("c2026-03-11\r")
  expect browser.press("\rb{down}b\x7fl\x7f") == by_hand

  // These are all the records, a side of my cut and the missing value.
  _ = browser.press("l{down.repeat(each(0..3))}\r")
  expect browser.press("\x7f\x7f") == first
}

test "a side has one bookmark however I spell its cut, though no record has that value" {
  var browser = shift_browser()
  expect browser.press("c2.5\r\rb").has("Bookmarked n >= 2.5.")
  expect_starts(browser.press("c2.6\r"), [">= 2.6 50/200"])
  expect_starts(browser.press("c2.50\r"), [">= 2.50 * 50/200", "< 2.50 20/200"])
  expect browser.press("b").has("Removed the bookmark for n >= 2.5.")
  expect storage.load_bookmarks("parts.csv").is_empty()
}

test "going back from a bookmark shows its own cut, until the factor is closed" {
  var browser = after_new_export()
  (ranking, best) = (browser.press(""), browser.press("\r"))
  expect_starts(best, [">= 2026-03-09 36/120", "< 2026-03-09 0/80"])
  expect_starts(browser.press("l"), ["date >= 2026-03-13 20/80"])
  expect browser.press("\r")[0] == "parts.csv > date >= 2026-03-13 *"

  own = browser.press(escape)
  expect_starts(own, [">= 2026-03-13 * 20/80", "< 2026-03-13 16/120", "(missing) (small) 1/5"])
  expect_starts(browser.press("{down}\r"), ["date < 2026-03-13 16/120"])
  expect browser.press(escape) == own
  expect browser.press(escape) == ranking and browser.press("\r") == best
}

test "a bookmark's own cut gives way to mine or the program's, and not to a refusal" {
  var browser = after_new_export()
  own = browser.press("l\r\x7f")
  expect browser.press("c2027-01-01\rx") == own and browser.press("c2026-03-11{escape}") == own

  (typed, first_row, heading) = each(
    ("2026-03-11", ">= 2026-03-11 28/100", "1. date (cut by hand at 2026-03-11)"),
    ("", ">= 2026-03-09 36/120", "1. date (cut at 2026-03-09)"),
  )
  expect_starts(browser.press("c{typed}\r"), [first_row])
  expect_starts(browser.press(escape), [heading])
}
