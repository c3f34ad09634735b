// Warnings about the values of one factor.
import io
import system { FakeDisk }
import ./samples { repeated }
import ./screens { Browser, down, escape, expect_block, expect_starts }

with Fs, Disk, FileInfo, FileControl = FakeDisk.new()

test "a reversal is warned about wherever its comparison is shown" {
  var browser = Browser.new(samples.dataset("press,finish", samples.paradox()))
  new_warning = "! new looks worse than old, but is better within every finish they share."
  old_warning = "! old looks better than new, but is worse within every finish they share."

  ranking = browser.press("")
  expect ranking[7].starts_with("2. press")
  expect ranking[8] == "! A comparison reverses within finish."
  expect ranking.count(line => line.starts_with("!")) == 1

  values = browser.press("{down}\r")
  expect values[4].starts_with("new 77/350") and values[5] == new_warning
  expect values[6].starts_with("old 61/350") and values[7] == old_warning

  inside = browser.press("\r")
  expect inside[3].starts_with("press = new 77/350") and inside[4] == new_warning
}

test "a row is marked even when its warning is out of sight" {
  var browser = Browser.new(samples.dataset("press,finish", samples.paradox()), (80, each(6..16)))
  for keys in ["", down, "w", down, down, escape, "\r", down, "b", "l"] {
    for line in browser.press(keys) {
      if line.contains("77/350") or line.contains("61/350") { expect line.contains("% !") }
    }
  }
}

test "w shows the counts behind a warning" {
  var browser = Browser.new(samples.dataset("press,finish", samples.paradox()))
  expect not browser.press("w").has("1 warning about finish")

  lines = browser.press("{down}w")
  expect lines[1] == "1 warning about press"
  expect lines.has("Within satin: new 6/87 6.9% 3.1-14.3%")
  expect browser.press(escape).has("! A comparison reverses within finish.")
}

test "a warning never has the table of the one before it, however fast the keys come" {
  var browser = Browser.new(samples.dataset("press,finish", samples.paradox()))
  expect browser.press("{down}\rw")[4] == "Overall: new 77/350 22.0% 17.9-26.7% !"
  expect browser.press("\x7f{down}w")[4] == "Overall: old 61/350 17.4% 13.8-21.8% !"
}

test "a reversal that's only inside a slice is found there" {
  outside = [repeated("B,old,satin", 0, 900), repeated("B,new,satin", 500, 400)]
  lines = samples.paradox().map(text => text.lines().map(line => "A,{line}\n").join("")) + outside
  var browser = Browser.new(samples.dataset("plant,press,finish", lines))
  expect not browser.press("").has("! A comparison reverses within finish.")

  inside = browser.press("{browser.keys_to(0)}\r{down}\r")
  expect inside[0] == "parts.csv > plant = A"
    and inside.has("! A comparison reverses within finish.")
}

test "records with no finish don't hide a reversal within every finish" {
  // They're a mix of both finishes, so they point the way that the whole does.
  unrecorded = [repeated("old,", 6, 29), repeated("new,", 8, 27)]
  var browser =
    Browser.new(samples.dataset("press,finish", samples.paradox() + unrecorded), (100, 24))
  expect browser.press("").has("! A comparison reverses within finish.")

  lines = browser.press("{down}w")
  expect lines[2]
    == "! new looks worse than old, but is better within every known finish they share."
  expect lines.has("Within (missing): new 8/35 22.9% 12.0-39.1%")
}

test "blanks don't hide a reversal when one small subgroup ties or strays" {
  (new_matte, blanks) = each(
    ("pass", repeated("new,", 8, 27) + repeated("old,", 6, 29)),
    ("fail", repeated("new,", 8, 27) + repeated("old,", 6, 29)),
    ("fail", repeated("new,", 1, 0) + repeated("old,", 0, 1)),
  )
  lines = samples.two_finishes() + ["new,matte,{new_matte}\nold,matte,pass\n", blanks]
  var browser = Browser.new(samples.dataset("press,finish", lines), (140, 24))
  ending = "but isn't within any known finish where both have enough records."
  expect browser.press("{browser.keys_to(0)}\r").has("! new looks worse than old, {ending}")

  between = "! press = new looks worse than press = old, {ending}"
  expect browser.press("b{down}bl").has(between)
  _ = browser.press("p")
  expect samples.squeezed(io.read_text("parts.csv.evidence-1.txt")).contains(between)
}

test "a cut's rows are compared within the other factors" {
  lines = [
    repeated("221,chrome", 20, 80),
    repeated("221,satin", 1, 39),
    repeated("201,chrome", 12, 28),
    repeated("201,satin", 10, 190),
  ]
  var browser = Browser.new(samples.dataset("temp,finish", lines, ["temp"]), (100, 24))
  expect_block(browser.press("{down}\r"), [
    ">= 221 21/140 15.0% 10.0-21.9% !",
    "! >= 221 looks worse than < 221, but is better within every finish they share.",
  ])
}

test "a comparison is checked within the rows of another factor's cut" {
  var unordered = Browser.new(samples.dataset("press,temp", samples.hot_presses()))
  expect not unordered.press("").any(line => line.contains("!"))

  var browser =
    Browser.new(samples.dataset("press,temp", samples.hot_presses(), ["temp"]), (100, 24))
  expect_starts(browser.press(""), ["1. temp (cut at 221)"])
  expect browser.press("").has("! A comparison reverses within temp range.")
  expect_block(browser.press("{down}\r"), [
    "new 21/140 15.0% 10.0-21.9% !",
    "! new looks worse than old, but is better within every temp range they share.",
  ])
  expect_starts(browser.press("w"), [
    "Within < 221: new 1/40",
    "Within < 221: old 10/200",
    "Within >= 221: new 20/100",
    "Within >= 221: old 12/40",
  ])
}

test "a comparison is still checked within each single value of an ordered factor" {
  lines = [
    repeated("new,201", 1, 39),
    repeated("new,211", 20, 80),
    repeated("new,221", 1, 39),
    repeated("old,201", 10, 190),
    repeated("old,211", 12, 28),
    repeated("old,221", 10, 190),
  ]
  var browser = Browser.new(samples.dataset("press,temp", lines, ["temp"]), (100, 24))
  expect browser.press("").any(line => line.contains("temp (cut at 211)"))

  expect browser.press("{browser.keys_to(0)}\r")[5]
    == "! new looks worse than old, but is better within every temp they share."
}

test "other factors are checked within the rows of my cut, in place of the program's" {
  lines = samples.hot_presses() + [repeated("trial,300", 40, 0)]
  var browser = Browser.new(samples.dataset("press,temp", lines, ["temp"]), (100, 24))
  warning = "! new looks worse than old, but is better within every temp range they share."
  for (typed, is_warned) in [("", false), ("210", true), ("", false)] {
    _ = browser.press("\x7f{browser.keys_to(1)}c{typed}\r")
    values = browser.press("{browser.keys_to(0)}\r")
    expect values.any(line => line.starts_with(warning)) == is_warned
  }
}

test "a warning's table is marked by my cut, however fast the keys come" {
  // Within chrome, the presses' comparison reverses again on either side of 210, but not of 202.
  lines = [
    repeated("old,chrome,201", 1, 39),
    repeated("old,chrome,221", 20, 80),
    repeated("new,chrome,202", 10, 190),
    repeated("new,chrome,222", 12, 28),
    repeated("old,satin,", 10, 990),
    repeated("new,satin,", 0, 40),
  ]
  var browser = Browser.new(samples.dataset("press,finish,temp", lines, ["temp"]), (100, 40))
  _ = browser.press("{browser.keys_to(2)}c210\r")
  to_press = browser.keys_to(0)
  marked = browser.press("{to_press}w")
  expect marked.has("Within chrome: old 21/140 15.0% 10.0-21.9% !")

  _ = browser.press("\x7f{browser.keys_to(2)}c202\r")
  expect browser.press("{browser.keys_to(0)}w").has("Within chrome: old 21/140 15.0% 10.0-21.9%")
  expect browser.press("\x7f{browser.keys_to(2)}c210\r{to_press}w") == marked
}

test "a bookmark's warning is listed with it" {
  var browser = Browser.new(samples.dataset("press,finish", samples.paradox()))
  expect browser.press("{down}\rbl")[4].starts_with("! new looks worse than old")
}

test "a bookmark's own cut has its own warnings, on the screen and on paper" {
  lines = [
    repeated("221,chrome", 20, 80),
    repeated("221,satin", 1, 39),
    repeated("211,chrome", 12, 28),
    repeated("201,satin", 10, 190),
  ]
  var browser = Browser.new(samples.dataset("temp,finish", lines, ["temp"]), (100, 24))
  expect browser.press("").any(line => line.contains("temp (cut at 211)"))
  browser.save(samples.bookmarks(["temp >= 221"]))

  figures = "21/140 15.0% 10.0-21.9% !"
  warning = "! >= 221 looks worse than < 221, but is better within every finish they share."
  expect_block(browser.press("l"), ["temp >= 221 {figures}", warning])
  expect_block(browser.press("\r"), ["temp >= 221 {figures}", warning])
  expect_block(browser.press(escape), [">= 221 * {figures}", warning])
  expect_starts(browser.press("w"), ["Within chrome: >= 221 20/100", "Within chrome: < 221 12/40"])

  // The best cut has a warning in the same row, which mustn't get the table that was just shown.
  expect_starts(browser.press("\x7f\x7f\rw"), ["Overall: >= 211 33/180"])
  expect browser.printed().contains(">= 221 (chosen) {figures} {warning}")
}
