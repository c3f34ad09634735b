// Saving, listing, opening, printing and removing bookmarks.
import io
import random
import system { FakeDisk }
import ./bookmarks { Bookmark }
import ./evidence
import ./records { Layout }
import ./rows
import ./samples { repeated }
import ./screens { Browser, down, escape, expect_starts, home, uneven_browser }
import ./slices { Choice }
import ./storage

with Fs, Disk, FileInfo, FileControl = FakeDisk.new()

test "b bookmarks the selected value or the current slice, and b again removes it" {
  var browser = Browser.new(samples.handles())
  lines = browser.press("\rb")
  expect lines.has("Bookmarked cavity = 3.") and lines[4].starts_with("3 * 100/400")

  inside = browser.press("\r")
  expect inside[0] == "parts.csv > cavity = 3 *" and not inside.has("Bookmarked cavity = 3.")
  expect storage.load_bookmarks("parts.csv").size == 1

  expect browser.press("b").has("Removed the bookmark for cavity = 3.")
  expect storage.load_bookmarks("parts.csv").is_empty()
}

test "a bookmark that can't be saved isn't shown as one" {
  var browser = Browser.new(samples.handles())
  Fs.free_bytes = 0
  lines = browser.press("b")
  expect lines[0] == "parts.csv" and lines.any(line => line.starts_with("Couldn't save"))
}

test "l lists the bookmarks, to open or delete" {
  var browser = Browser.new(samples.handles())
  expect browser.press("l").has("There are none yet. Press b on a slice to bookmark it.")
  _ = browser.press(escape)
  expect browser.press("\rb\r\rbl")[3..5]
    == ["cavity = 3 100/400 25.0% 21.0-29.5%", "cavity = 3 and lot = B 80/200 40.0% 33.4-47.0%"]
  expect browser.press("{down}\r")[0] == "parts.csv > cavity = 3 > lot = B *"
  expect browser.press(escape)[5].starts_with("B * 80/200")

  _ = browser.press("ld")
  expect storage.load_bookmarks("parts.csv").map(mark => rows.bookmark_name(mark)) == ["cavity = 3"]
}

test "d deletes the selected bookmark, and no other" {
  var browser = Browser.new(samples.handles())
  var names: List<Text> = ["All records", "cavity = 3", "cavity = 1"]
  selected = each(0..3)
  _ = browser.press("b\rb{down}bl{down.repeat(selected)}d")
  names.remove(selected)
  expect storage.load_bookmarks("parts.csv").map(mark => rows.bookmark_name(mark)) == names
}

test "p says why it printed nothing" {
  var browser = Browser.new(samples.handles())
  expect browser.press("p").has("There's nothing to print until you bookmark a slice.")
  _ = browser.press("b")
  Fs.free_bytes = 0
  expect browser.press("p").any(line => line.starts_with("Couldn't save the evidence"))
}

test "a slice whose records all lack a result is printed, listed and opened" {
  layout = Layout { pass_words: [""], missing_words: ["n/a"] }
  var browser = Browser.reading("lot,result\nA,\nA,fail\nB,n/a\nB,n/a\n", layout)
  browser.save(samples.bookmarks(["lot = B"]))

  row = "lot = B (small) 0/0 - - 2"
  printed = browser.printed()
  expect printed.contains("Slice 1: lot = B") and not printed.contains("left out")
  expect printed.contains("No result All records 1/2 50.0% 9.4-90.6% 2 {row}")
  expect browser.press("l").has(row)
  expect browser.press("\r")[0] == "parts.csv > lot = B *"
}

test "a bookmark is kept when the records no longer have its slice" {
  var before = Browser.new(samples.handles())
  _ = before.press("\rb")

  var later = Browser.new(samples.dataset(each("cavity", "mold"), [repeated("1", 1, 1)]))
  later.app.bookmarks = before.app.bookmarks
  expect later.press("l\r").has("cavity = 3: not in these records")
}

test "a bookmark of the result's column can't be counted, and the list says why" {
  var browser =
    Browser.reading("lot,visual,result\nA,ok,pass\nB,ok,fail\n", Layout { result_column: "visual" })
  browser.save(samples.bookmarks(["visual = ok"]))
  expect browser.press("l").has("visual = ok: can't be counted, since visual is read as the result")
}

test "however the file is read, no slice that it has is said to be absent" {
  file = "lot,shift,visual,result\nA,day,ok,pass\nB,,ng,fail\nn/a,night,ok,fail\n"
  layout = Layout {
    result_column: each("result", "Visual"),
    ignored_columns: each(List<Text>(), ["LOT"], ["shift", "lot"]),
    missing_words: each(List<Text>(), ["N/A"], ["day", "a"]),
  }

  whole = records.parse(file)
  record = whole.records[each(0..3)]
  factors: List<Size> = each([0], [1], [2], [1, 0], [0, 1, 2])
  choices = factors.map(factor => Choice { factor, value: record.values[factor] })
  var browser = Browser.reading(file, layout)
  browser.save([Bookmark.of(whole, choices)])
  listed = browser.press("l").join("\n")
  expect listed.contains(rows.bookmark_name(browser.app.bookmarks[0]))
  expect not listed.contains("not in these records")
}

test "a bookmark is still known for its slice after its column's name changes case" {
  var before = Browser.new(samples.handles())
  _ = before.press("\rb")

  var later = Browser.new(samples.dataset("CAVITY", [repeated("3", 1, 1)]))
  later.app.bookmarks = before.app.bookmarks
  expect later.press("l\r")[0] == "parts.csv > CAVITY = 3 *"
  expect later.press("b").has("Removed the bookmark for CAVITY = 3.")
  expect storage.load_bookmarks("parts.csv").is_empty()
}

test "a column is listed as the file names it, and heads the paper as it was saved" {
  var browser = uneven_browser()
  browser.save(samples.bookmarks(["N >= 3.0"]))
  expect_starts(browser.press("l"), ["n >= 3 100/240"])
  expect browser.printed().contains("Slice 1: N >= 3 =")
  expect browser.press("d").has("Removed the bookmark for N >= 3.0.")
}

test "a bookmark is still known for its slice when the file spells its number another way" {
  (name, counts) = each(("gap = 9.5", "(small) 10/20"), ("gap >= 9.5", "20/40"))
  var browser = Browser.new(samples.dataset("gap", samples.gaps(), ["gap"]))
  browser.save(samples.bookmarks([name.replace("9.5", "+9.50")]))

  expect evidence.report(browser.app) is some(report) and report.text.contains("Slice 1: {name}\n")
  expect_starts(browser.press("l"), ["{name} {counts}"])
  expect browser.press("\r")[0] == "parts.csv > {name} *"
  expect browser.press("b")[0] == "parts.csv > {name}"
  expect storage.load_bookmarks("parts.csv").is_empty()
}

test "a number in a column that isn't ordered keeps its own spelling" {
  lines = [repeated("9.5,9.5", 1, 1), repeated("9.5,9.50", 0, 3)]
  var browser = Browser.new(samples.dataset("gap,lot", lines, ["gap"]))
  browser.save(samples.bookmarks(["lot = 9.50"]))
  expect_starts(browser.press("{down}\r"), ["9.5 (small) 1/2", "9.50 * (small) 0/3"])
  expect_starts(browser.press("l"), ["lot = 9.50 (small) 0/3"])
}

test "a removed bookmark is named as it was reached, unless it was saved with another spelling" {
  (saved, name) = each(
    ("press = new and n >= 4", "n >= 4 and press = new"),
    ("press = new and n >= 4.0", "press = new and n >= 4.0"),
  )
  var browser = uneven_browser()
  browser.save(samples.bookmarks([saved]))
  expect browser.press("\r\r")[0] == "parts.csv > n >= 4"
  expect_starts(browser.press("{browser.keys_to(1)}\r"), ["new * 75/100"])
  expect browser.press("b").has("Removed the bookmark for {name}.")
  expect storage.load_bookmarks("parts.csv").is_empty()
}

// Cuts with the same number are spellings of one.
const spelled_cuts = [("2.5", 0), ("2.50", 0), ("+02.5", 0), ("2.6", 1), ("2.60", 1), ("3", 2)]

test "whatever two windows do, each lists and prints the saved slices once, as first spelled" {
  var rng = random.new(23), windows = [uneven_browser(), uneven_browser()]
  var saved = List<(Text, Int)>(), printed_count = 0
  for _ in 0..150 {
    edit window = windows[rng.below(2)]
    names = saved.map(bookmark => bookmark.0)
    match rng.below(4) {
      0 => {
        listed = window.press("l").filter(line => line.starts_with("n >= "))
        expect listed.map(line => line.words().list()[..3].join(" ")) == names
        if rng.below(3) == 0 and not saved.is_empty() {
          _ = window.press("{home}d")
          saved.remove(0)
        }
      }
      1 => {
        _ = window.press("p")
        text = io.read_text("parts.csv.evidence-1.txt") catch io.Error { reason: :missing, .. } {
          ""
        }

        headings = text.lines().filter(line => line.starts_with("Slice "))
        expect headings.size == names.size
        for at, name in names { expect headings[at] == "Slice {at + 1}: {name}" }
        io.remove("parts.csv.evidence-1.txt")
        printed_count += headings.size
      }
      else => {
        (cut, slice) = spelled_cuts[rng.below(spelled_cuts.size)]
        had_star = window.press("c{cut}\r\r").any(line => line.contains("*"))
        expect window.press("b").any(line => line.contains("*")) != had_star
        if had_star {
          saved.retain(bookmark => bookmark.1 != slice)
        } else if saved.all(bookmark => bookmark.1 != slice) {
          saved.push(("n >= {cut}", slice))
        }
      }
    }

    _ = window.press(escape)
  }

  expect printed_count > 20
}
