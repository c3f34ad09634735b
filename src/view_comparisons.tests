// Warnings about one bookmark against another.
import io
import system { FakeDisk }
import ./samples { repeated }
import ./screens { Browser, expect_block, expect_starts, uneven_browser }
import ./storage

with Fs, Disk, FileInfo, FileControl = FakeDisk.new()

test "two bookmarks are warned about, in whichever order their values were chosen" {
  var browser = Browser.new(samples.two_plants(), (140, 24))
  (new_press, old_press) = ("press = new and plant = A", "press = old and plant = A")
  browser.save(samples.bookmarks([new_press, old_press]))

  new_row = "77/350 22.0% 17.9-26.7% !"
  new_warning =
    "! {new_press} looks worse than {old_press}, but is better within every finish they share."
  expect browser.press("l")[3..].first_items(4) == [
    "{new_press} {new_row}",
    new_warning,
    "{old_press} 61/350 17.4% 13.8-21.8% !",
    "! {old_press} looks better than {new_press}, but is worse within every finish they share.",
  ]
  expect browser.printed().contains("and plant = A {new_row} {new_warning}")
}

test "a coincidence between bookmarks isn't drawn in place of a real reversal" {
  var browser = Browser.new(samples.dataset("press,finish", samples.three_presses()), (140, 24))
  browser.save(samples.bookmarks(["press = new", "press = trial", "press = old"]))
  expect browser.press("l")[3..].first_items(3) == [
    "press = new 21/140 15.0% 10.0-21.9% !",
    "! new looks worse than old, but is better within every finish they share. And 2 more.",
    "! press = new looks worse than press = old, but is better within every finish they share. And 1 more.",
  ]
}

test "two bookmarks are checked within the single values of a factor that they only bound" {
  lines = samples.paradox().map(text => text.replace("chrome", "221").replace("satin", "201"))
  var browser = Browser.new(samples.dataset("press,temp", lines, ["temp"]), (160, 24))
  browser.save(samples.bookmarks(["press = new and temp < 300", "press = old and temp < 300"]))
  expect browser.press("l").has(
    "! press = new and temp < 300 looks worse than press = old and temp < 300, "
      + "but is better within every temp they share. And 1 more."
  )
}

test "two bookmarks are checked within the program's cut, whichever step came first" {
  lines = [
    repeated("day,old,1", 20, 180),
    repeated("day,new,2", 2, 38),
    repeated("day,old,3", 20, 20),
    repeated("day,new,4", 80, 120),
    repeated("night,new,5", 90, 10),
    repeated("night,old,5", 40, 60),
  ]
  var browser = Browser.new(samples.dataset("shift,press,n", lines, ["n"]), (160, 24))
  name = each("press = new and shift = day", "shift = day and press = new")
  browser.save(samples.bookmarks([name, name.replace("new", "old")]))

  warning = "! {name} looks worse than {name.replace("new", "old")}, "
    + "but is better within every n range (cut at 3) they share."
  expect browser.press("lp").has(warning)
  expect samples.squeezed(io.read_text("parts.csv.evidence-1.txt")).contains(warning)
}

test "a needless bound makes two bookmarks' bounds differ" {
  lines = [
    repeated("1,old", 20, 180),
    repeated("2,new", 2, 38),
    repeated("3,old", 20, 20),
    repeated("4,new", 80, 120),
  ]
  needless = each("", "n >= 0 and ")
  (new_press, old_press) = ("{needless}n >= 1 and press = new", "n >= 1 and press = old")
  var browser = Browser.new(samples.dataset("n,press", lines, ["n"]), (180, 24))
  browser.save(samples.bookmarks([new_press, old_press]))

  ending = "within every n range (cut at 3) they share."
  for text in [browser.press("l").join(" "), browser.printed()] {
    expect text.contains("press = new 82/240") and text.contains("press = old 40/240")
    expect text.contains("! {new_press} looks worse than {old_press}, but is better {ending}")
      == needless.is_empty()
    expect text.contains("! {old_press} looks better than {new_press}, but is worse {ending}")
      == needless.is_empty()
    expect text.contains(
      "! new looks worse than old, but is better within every n range they share."
    )
  }
}

const within_cut = "! press = new looks worse than press = old, but is better within every n range"

test "a cut between bookmarks is tried once, and spelled as the first one that has it" {
  var browser = uneven_browser()
  browser.save(samples.bookmarks(["n >= 2.50", "n < 2.5", "press = new", "press = old"]))
  for (keys, cut) in [("l", "2.50"), ("d", "2.5")] {
    expect_block(browser.press(keys), [
      "press = new 84/240 35.0% 29.2-41.3% !",
      "{within_cut} (cut at {cut}) they share.",
    ])
  }
}

test "a cut between bookmarks is spelled as the file has it, if it does" {
  var browser = uneven_browser()
  browser.save(samples.bookmarks(["n >= 3.0", "press = new", "press = old"]))
  listed = browser.press("l")
  expect_starts(listed, ["n >= 3 100/240"])
  expect listed.has("{within_cut} (cut at 3) they share.")
}

test "a bookmark that can't be counted isn't opened, and its bound isn't tried" {
  var browser = uneven_browser()
  saved = samples.bookmarks(["n >= 3 and press = gone", "press = new", "press = old"])
  browser.save(saved)
  listed = browser.press("l")
  expect listed.has("n >= 3 and press = gone: not in these records")
  expect not listed.any(line => line.contains("!")) and not browser.printed().contains(" looks ")
  expect browser.press("\r") == listed

  _ = browser.press("d")
  expect storage.load_bookmarks("parts.csv") == saved[1..]
}

test "my cut doesn't reach the list unless a side is bookmarked" {
  var browser = uneven_browser()
  browser.save(samples.bookmarks(["press = new", "press = old"]))
  listed = browser.press("l")
  expect not listed.any(line => line.contains("!"))
  expect browser.press("\x7fc3\r").has("! A comparison reverses within n range.")
  expect browser.press("l") == listed
}
