// A Session runs the view with no terminal.
import io
import random
import system { FakeDisk }
import ./bookmarks { Condition }
import ./extents
import ./groups { Division }
import ./records { Dataset, Layout }
import ./samples { Part, repeated, row_text, small_min_size }
import ./sides { Side }
import ./slices { Analysis, Choice, MinSize }

with Fs, Disk, FileInfo, FileControl = FakeDisk.new()

const down = "\x1b[B"
const home = "\x1b[H"
const escape = "\x1b"

type Browser { app: App, session: ui.Session }

fn Browser.new(
  take dataset: Dataset,
  size: (Int, Int) = (80, 24),
  min_size: MinSize = 30,
) -> Browser {
  layout = Layout { ordered_columns: dataset.scales.map((factor, _) => dataset.factors[factor]) }
  Browser { app: samples.app(dataset, min_size, layout), session: ui.Session.new(size) }
}

fn Browser.reading(file: Str, layout: Layout) -> Browser {
  app = samples.app(records.parse(file, layout), layout: layout)
  Browser { app, session: ui.Session.new((140, 24)) }
}

// Types the keys, and returns the screen's lines, without their bars and padding.
fn Browser.press(edit self, keys: Str) -> List<Text> {
  @session.send_keys(keys, uses_alt: false)
  frame = @session.render((edit provider) => with ui.View = edit provider { show(edit @app) })
  var plain = frame.text()
  for mark in ["─", "●", "┊", "›"] { plain = plain.replace(mark, "") }
  plain.lines().map(line => samples.squeezed(line)).filter(line => not line.is_empty())
}

// The keys that select a factor.
fn Browser.keys_to(self, factor: Size) -> Text {
  home + down.repeat(@app.trail.current.rank_of(factor))
}

// The words of the evidence for the bookmarks.
fn Browser.printed(self) -> Text {
  samples.squeezed(evidence.report(@app)?.text else panic("nothing was printed"))
}

// As if the program had started with these bookmarks saved.
fn Browser.save(edit self, saved: [Bookmark]) {
  io.save("parts.csv.bookmarks.json", bookmarks.encode(saved)) catch e { panic("{e}") }
  @app.use_bookmarks(saved)
}

test "it opens on the factors, sharpest first" {
  var browser = Browser.new(samples.handles())
  expect browser.press("")[..10] == [
    "parts.csv",
    "Rejects Rate 95% range 0 30%",
    "All records 116/800 14.5% 12.2-17.2%",
    "Factors, sharpest first. Groups of fewer than 30 don't count.",
    "1. cavity (2 values): separation 11.2",
    "worst: 3 100/400 25.0% 21.0-29.5%",
    "best: 1 16/400 4.0% 2.4-6.4%",
    "2. lot (2 values): separation 5.1",
    "worst: B 88/400 22.0% 18.2-26.4%",
    "best: A 28/400 7.0% 4.8-10.0%",
  ]
}

test "choosing a value ranks the remaining factors within its slice" {
  var browser = Browser.new(samples.handles())
  expect browser.press("\r")[3..6] == [
    "By cavity, worst first. Groups of fewer than 30 are small.",
    "3 100/400 25.0% 21.0-29.5%",
    "1 16/400 4.0% 2.4-6.4%",
  ]

  lines = browser.press("\r")
  expect lines[0] == "parts.csv > cavity = 3" and lines[3] == "cavity = 3 100/400 25.0% 21.0-29.5%"
  expect lines[5].starts_with("1. lot") and lines[6] == "worst: B 80/200 40.0% 33.4-47.0%"
  expect lines[8] == "2. shift (2 values): could be chance"

  expect browser.press("\r\r\r\r\r").has("No factors are left to divide this slice.")
}

test "going back returns to the rows that were selected" {
  var browser = Browser.new(samples.handles())
  expect browser.press("{down}\r{down}\r")[0] == "parts.csv > lot = A"
  expect browser.press(escape)[0] == "parts.csv"
  expect browser.app.factor_row == 1 and browser.app.value_row == 1
  _ = browser.press(escape)
  _ = browser.press(escape)
  expect browser.app.factor_row == 1 and browser.app.value_row is none
}

test "missing values have a row that opens like any other" {
  lines = [repeated("A", 3, 37), repeated("", 2, 3), "A,\n", "B,\n"]
  var browser = Browser.new(samples.dataset("lot", lines))
  expect browser.press("\r")[1..7] == [
    "Rejects Rate 95% range No result 0 25%",
    "All records 5/45 11.1% 4.8-23.5% 2",
    "By lot, worst first. Groups of fewer than 30 are small.",
    "A 3/40 7.5% 2.5-19.9% 1",
    "(missing) (small) 2/5 40.0% 11.7-77.0%",
    "B (small) 0/0 - - 1",
  ]
  expect browser.press("{down}\r")[3] == "lot = (missing) (small) 2/5 40.0% 11.7-77.0%"
}

test "a reversal is warned about wherever its comparison is shown" {
  var browser = Browser.new(samples.dataset("press,finish", samples.paradox()))
  new_warning = "! new looks worse than old, but is better within every finish they share."
  old_warning = "! old looks better than new, but is worse within every finish they share."

  ranking = browser.press("")
  expect ranking[7].starts_with("2. press")
  expect ranking[8] == "! A comparison reverses within finish."
  expect ranking.count(line => line.starts_with("!")) == 1

  values = browser.press("{down}\r")
  expect values[4].starts_with("new 77/350") and values[5] == new_warning
  expect values[6].starts_with("old 61/350") and values[7] == old_warning

  inside = browser.press("\r")
  expect inside[3].starts_with("press = new 77/350") and inside[4] == new_warning
}

test "a row is marked even when its warning is out of sight" {
  var browser = Browser.new(samples.dataset("press,finish", samples.paradox()), (80, each(6..16)))
  for keys in ["", down, "w", down, down, escape, "\r", down, "b", "l"] {
    for line in browser.press(keys) {
      if line.contains("77/350") or line.contains("61/350") { expect line.contains("% !") }
    }
  }
}

test "w shows the counts behind a warning" {
  var browser = Browser.new(samples.dataset("press,finish", samples.paradox()))
  expect not browser.press("w").has("1 warning about finish")

  lines = browser.press("{down}w")
  expect lines[1] == "1 warning about press"
  expect lines.has("Within satin: new 6/87 6.9% 3.1-14.3%")
  expect browser.press(escape).has("! A comparison reverses within finish.")
}

test "a warning never has the table of the one before it, however fast the keys come" {
  var browser = Browser.new(samples.dataset("press,finish", samples.paradox()))
  expect browser.press("{down}\rw")[4] == "Overall: new 77/350 22.0% 17.9-26.7% !"
  expect browser.press("\x7f{down}w")[4] == "Overall: old 61/350 17.4% 13.8-21.8% !"
}

test "a reversal that's only inside a slice is found there" {
  outside = [repeated("B,old,satin", 0, 900), repeated("B,new,satin", 500, 400)]
  lines = samples.paradox().map(text => text.lines().map(line => "A,{line}\n").join("")) + outside
  var browser = Browser.new(samples.dataset("plant,press,finish", lines))
  expect not browser.press("").has("! A comparison reverses within finish.")

  inside = browser.press("{browser.keys_to(0)}\r{down}\r")
  expect inside[0] == "parts.csv > plant = A"
    and inside.has("! A comparison reverses within finish.")
}

test "b bookmarks the selected value or the current slice, and b again removes it" {
  var browser = Browser.new(samples.handles())
  lines = browser.press("\rb")
  expect lines.has("Bookmarked cavity = 3.") and lines[4].starts_with("3 * 100/400")

  inside = browser.press("\r")
  expect inside[0] == "parts.csv > cavity = 3 *" and not inside.has("Bookmarked cavity = 3.")
  expect storage.load_bookmarks("parts.csv").size == 1

  expect browser.press("b").has("Removed the bookmark for cavity = 3.")
  expect storage.load_bookmarks("parts.csv").is_empty()
}

test "a bookmark that can't be saved isn't shown as one" {
  var browser = Browser.new(samples.handles())
  Fs.free_bytes = 0
  lines = browser.press("b")
  expect lines[0] == "parts.csv" and lines.any(line => line.starts_with("Couldn't save"))
}

test "l lists the bookmarks, to open or delete" {
  var browser = Browser.new(samples.handles())
  expect browser.press("l").has("There are none yet. Press b on a slice to bookmark it.")
  _ = browser.press(escape)
  expect browser.press("\rb\r\rbl")[3..5]
    == ["cavity = 3 100/400 25.0% 21.0-29.5%", "cavity = 3 and lot = B 80/200 40.0% 33.4-47.0%"]
  expect browser.press("{down}\r")[0] == "parts.csv > cavity = 3 > lot = B *"
  expect browser.press(escape)[5].starts_with("B * 80/200")

  _ = browser.press("ld")
  expect storage.load_bookmarks("parts.csv").map(mark => rows.bookmark_name(mark)) == ["cavity = 3"]
}

test "d deletes the selected bookmark, and no other" {
  var browser = Browser.new(samples.handles())
  var names: List<Text> = ["All records", "cavity = 3", "cavity = 1"]
  selected = each(0..3)
  _ = browser.press("b\rb{down}bl{down.repeat(selected)}d")
  names.remove(selected)
  expect storage.load_bookmarks("parts.csv").map(mark => rows.bookmark_name(mark)) == names
}

test "a bookmark is kept when the records no longer have its slice" {
  var before = Browser.new(samples.handles())
  _ = before.press("\rb")

  var later = Browser.new(samples.dataset(each("cavity", "mold"), [repeated("1", 1, 1)]))
  later.app.bookmarks = before.app.bookmarks
  expect later.press("l\r").has("cavity = 3: not in these records")
}

test "a bookmark is still known for its slice after its column's name changes case" {
  var before = Browser.new(samples.handles())
  _ = before.press("\rb")

  var later = Browser.new(samples.dataset("CAVITY", [repeated("3", 1, 1)]))
  later.app.bookmarks = before.app.bookmarks
  expect later.press("l\r")[0] == "parts.csv > CAVITY = 3 *"
  expect later.press("b").has("Removed the bookmark for CAVITY = 3.")
  expect storage.load_bookmarks("parts.csv").is_empty()
}

test "a bookmark's warning is listed with it" {
  var browser = Browser.new(samples.dataset("press,finish", samples.paradox()))
  expect browser.press("{down}\rbl")[4].starts_with("! new looks worse than old")
}

test "p says why it printed nothing" {
  var browser = Browser.new(samples.handles())
  expect browser.press("p").has("There's nothing to print until you bookmark a slice.")
  _ = browser.press("b")
  Fs.free_bytes = 0
  expect browser.press("p").any(line => line.starts_with("Couldn't save the evidence"))
}

fn expect_counts_before_rates(line: Str) {
  words = line.words().list()
  for position, word in words {
    if word.ends_with("%") and word.contains(".") and not word.contains("-") {
      expect words[position - 1].contains("/") and words[position + 1].contains("-")
    }
  }
}

// A cut at this number, or one of the events that the screen is waiting for.
type Action = cut(u8) | event(u8)

fn check_rates(take dataset: Dataset, min_size: MinSize, size: (u8, u8), actions: [Action]) {
  (columns, rows_high) = size
  var browser = Browser.new(dataset, (Int(columns), Int(rows_high) % 50), min_size)
  _ = browser.press("")
  for action in actions.first_items(30) {
    match action {
      :cut(number) => browser.session.send_keys("c{number}\r")
      :event(choice) => {
        events = browser.session.active_events()
        browser.session.send_event(events[choice % events.size])
      }
    }

    lines = browser.press("")

    // Below this width, a figure may not fit on one line.
    if columns >= 60 {
      for line in lines { expect_counts_before_rates(line) }
    }
  }
}

test "whatever is pressed, on a screen of any size, each rate follows its counts" (
  parts: List<Part>,
  choices: List<u8>,
  size: (u8, u8),
) {
  if parts.sum(part => part.size()) == 0 { return }  // An empty file is refused.
  check_rates(samples.of_parts(parts), 30, size, choices.map(choice => Action.event(choice)))
}

test "whatever is cut and pressed, on a screen of any size, each rate follows its counts" (
  choices: List<u8>,
  size: (u8, u8),
) {
  var rng = random.new(choices.size)
  actions = choices.map(choice => if choice % 3 == 0 {
    Action.cut(choice % 11)
  } else {
    :event(choice / 3)
  })

  check_rates(samples.tangled_readings(edit rng), 10, size, actions)
}

// A model of a slice, which is worked out afresh from its choices, and not by the way that led
// there.
data Place { parts: List<Part>, choices: List<Choice> = [] }

fn Place.dataset(self) -> Dataset { samples.of_parts(@parts) }
fn Place.analysis(self) -> Analysis { slices.analyze(@dataset(), @choices, small_min_size) }

fn Place.inner(self, breakdown: Breakdown, row: Size) -> Place {
  choice = Choice { factor: breakdown.factor, value: breakdown.groups[row].value }
  Place { ..self, choices: @choices + [choice] }
}

fn Place.names(self) -> List<Text> { @choices.map(choice => rows.choice_name(@dataset(), choice)) }

fn Place.row(self, name: Str, is_warned: Bool) -> Text {
  inside = @parts.filter(part => @choices.all(choice => part.value(choice.factor) == choice.value))
  row_text(name, inside, is_warned)
}

fn Place.warning_lines(self, breakdown: Breakdown, row: Size) -> List<Text> {
  listed = breakdown.reversals[row]
  firmest = listed.min_by(reversal => Int(reversal.extent)) else return []
  sentence = Warning { row, reversal: firmest }.sentence(@dataset(), breakdown)
  [if listed.size == 1 { sentence } else { "{sentence} And {listed.size - 1} more." }]
}

// A value's row under this name, and then its warning.
fn Place.value_lines(self, breakdown: Breakdown, row: Size, name: Str) -> List<Text> {
  warning = @warning_lines(breakdown, row)
  [@inner(breakdown, row).row(name, not warning.is_empty())][..] + warning
}

fn Place.value_list(self, breakdown: Breakdown, bookmarked: Size) -> List<Text> {
  var lines = List<Text>()
  for row, group in breakdown.groups {
    sign = if row == bookmarked { " *" } else { "" }
    lines += @value_lines(breakdown, row, rows.value_name(group.value) + sign)
  }

  lines
}

// A factor's heading and, if a comparison reverses, a line that names every factor that it's
// within.
fn Place.factor_lines(self, rank: Size) -> List<Text> {
  (analysis, names) = (@analysis(), @dataset().factors)
  breakdown = analysis.ranking[rank]
  number = if breakdown.separation is :too_few_groups { "-" } else { "{rank + 1}." }
  value_count = breakdown.groups.size.with_noun("value", "values")
  verdict = breakdown.separation.describe(analysis.total)
  heading = "{number} {names[breakdown.factor]} ({value_count}): {verdict}"

  found = breakdown.reversals.flat_map(listed => listed)
  if found.is_empty() { return [heading] }
  others = names.filter(name => found.any(reversal => names[reversal.within.factor] == name))
  caveat = if found.all(reversal => reversal.extent is :everywhere_thin | :where_known_thin) {
    " (on few records)"
  } else {
    ""
  }

  [heading, "! A comparison reverses within {others.join(", and within ")}{caveat}."]
}

fn Place.full_name(self) -> Text { @names().join(" and ") }

// The line about this bookmark's comparisons with the others, if any of them reverses.
fn Place.lines_against(self, others: [Place]) -> List<Text> {
  var found = List<(Int, Text)>()
  for other in others {
    (own, theirs) =
      (slices.members_of(@dataset(), @choices), slices.members_of(@dataset(), other.choices))
    for factor in 0..3 {
      if (@choices + other.choices).any(choice => choice.factor == factor) { continue }
      within = Division { factor }
      (own_side, their_side) = (Side.of(own, within), Side.of(theirs, within))
      reversal =
        extents.between(own_side, own, their_side, theirs, within, small_min_size) else continue
      found.push(
        (
          Int(reversal.extent),
          warnings.sentence(@full_name(), other.full_name(), @dataset().factors[factor], reversal),
        )
      )
    }
  }

  (_, firmest) = found.min_by(pair => pair.0) else return []
  [if found.size == 1 { firmest } else { "{firmest} And {found.size - 1} more." }]
}

// The lines are there, one after another, and no further warning follows them.
fn expect_block(screen: [Text], block: [Text]) {
  starts = List.filled_by(screen.size, start => start).filter(start => screen[start] == block[0])
  expect starts.map(start => copy screen[start..].first_items(block.size)).has(copy block)
  expect not screen.join("\n").contains("{block.join("\n")}\n!")
}

// Goes down to the bottom by random rows, bookmarking each, and then back by each way that there
// is. Returns the depths at which the chosen value had a warning.
fn tour(parts: [Part], edit rng: random.Rng) -> List<Int> {
  io.remove("parts.csv.bookmarks.json") catch e { panic("{e}") }
  var place = Place { parts }, warned_depths = List<Int>()
  var browser = Browser.new(place.dataset(), (180, 30), small_min_size)
  var opened = List<List<Text>>(), left = List<List<Text>>()
  var bookmarked = List<Place>(), step_warnings = List<List<Text>>()
  for depth in 0..3 {
    ranking = browser.press("")
    for shown in 0..3 - depth { expect_block(ranking, place.factor_lines(shown)) }

    rank = rng.below(3 - depth)
    breakdown = place.analysis().ranking[rank]
    row = rng.below(breakdown.groups.size)
    left.push(browser.press("{down.repeat(rank)}\r{down.repeat(row)}bx"))  // x clears the notice.
    expect_block(left[depth], place.value_list(breakdown, row))

    warning = place.warning_lines(breakdown, row)
    if not warning.is_empty() {
      expect warning[0].starts_with(browser.press("w")[2])
      expect browser.press(escape) == left[depth]
      warned_depths.push(depth)
    }

    inner = place.inner(breakdown, row)
    names = inner.names()
    opened.push(browser.press("\r"))
    expect opened[depth][0] == "parts.csv > {names.join(" > ")} *"
    step_name = if depth == 0 { names[0] } else { "and {names[depth]}" }
    expect_block(opened[depth], place.value_lines(breakdown, row, step_name))

    step_warnings.push(warning)
    bookmarked.push(inner)
    place = inner
  }

  var listed = List<Text>()
  for depth, bookmark in bookmarked {
    lines = step_warnings[..depth + 1].flat_map(line => line) + bookmark.lines_against(bookmarked)
    listed.push(bookmark.row(bookmark.full_name(), not lines.is_empty()))
    listed += lines
  }

  for depth in reverse 0..3 {
    expect browser.press(escape) == left[depth]
    _ = browser.press(escape)
  }

  for depth in [2, 0, 1] {
    expect_block(browser.press("l"), listed)
    expect browser.press("{home}{down.repeat(depth)}\r") == opened[depth]
    expect browser.press(escape) == left[depth]
  }

  warned_depths
}

test "going in, going back and opening a bookmark show the slice's own rows and warnings" {
  var rng = random.new(4), warned_depths = Set<Int>()
  for _ in 0..40 {
    parts = samples.tangled_parts(edit rng) + samples.tangled_parts(edit rng)
    warned_depths.extend(tour(parts, edit rng))
  }

  expect warned_depths == Set.of([0, 1])
}

test "records with no finish don't hide a reversal within every finish" {
  // They're a mix of both finishes, so they point the way that the whole does.
  unrecorded = [repeated("old,", 6, 29), repeated("new,", 8, 27)]
  var browser =
    Browser.new(samples.dataset("press,finish", samples.paradox() + unrecorded), (100, 24))
  expect browser.press("").has("! A comparison reverses within finish.")

  lines = browser.press("{down}w")
  expect lines[2]
    == "! new looks worse than old, but is better within every known finish they share."
  expect lines.has("Within (missing): new 8/35 22.9% 12.0-39.1%")
}

test "two bookmarks are warned about, in whichever order their values were chosen" {
  var browser = Browser.new(samples.two_plants(), (140, 24))
  (new_press, old_press) = ("press = new and plant = A", "press = old and plant = A")
  browser.save(samples.bookmarks([new_press, old_press]))

  new_row = "77/350 22.0% 17.9-26.7% !"
  new_warning =
    "! {new_press} looks worse than {old_press}, but is better within every finish they share."
  expect browser.press("l")[3..].first_items(4) == [
    "{new_press} {new_row}",
    new_warning,
    "{old_press} 61/350 17.4% 13.8-21.8% !",
    "! {old_press} looks better than {new_press}, but is worse within every finish they share.",
  ]
  expect browser.printed().contains("and plant = A {new_row} {new_warning}")
}

test "however the file is read, no slice that it has is said to be absent" {
  file = "lot,shift,visual,result\nA,day,ok,pass\nB,,ng,fail\nn/a,night,ok,fail\n"
  layout = Layout {
    result_column: each("result", "Visual"),
    ignored_columns: each(List<Text>(), ["LOT"], ["shift", "lot"]),
    missing_words: each(List<Text>(), ["N/A"], ["day", "a"]),
  }

  whole = records.parse(file)
  record = whole.records[each(0..3)]
  factors: List<Size> = each([0], [1], [2], [1, 0], [0, 1, 2])
  choices = factors.map(factor => Choice { factor, value: record.values[factor] })
  var browser = Browser.reading(file, layout)
  browser.save([Bookmark.of(whole, choices)])
  listed = browser.press("l").join("\n")
  expect listed.contains(rows.bookmark_name(browser.app.bookmarks[0]))
  expect not listed.contains("not in these records")
}

test "a coincidence between bookmarks isn't drawn in place of a real reversal" {
  var browser = Browser.new(samples.dataset("press,finish", samples.three_presses()), (140, 24))
  browser.save(samples.bookmarks(["press = new", "press = trial", "press = old"]))
  expect browser.press("l")[3..].first_items(3) == [
    "press = new 21/140 15.0% 10.0-21.9% !",
    "! new looks worse than old, but is better within every finish they share. And 2 more.",
    "! press = new looks worse than press = old, but is better within every finish they share. And 1 more.",
  ]
}

// The lines are there, one after another, though each may go on.
fn expect_starts(screen: [Text], starts: [Str]) {
  first = screen.find_where(line => line.starts_with(starts[0])) else panic("not in {screen}")
  for at, start in starts { expect screen[first + at].starts_with(start) }
}

test "an ordered factor is cut afresh in each slice, until no cut is left" {
  var browser = Browser.new(samples.dataset("date", samples.march(13), ["date"]))
  expect_starts(browser.press(""), ["1. date (cut at 2026-03-13): separation"])
  expect_starts(browser.press("\r"), [
    ">= 2026-03-13 20/80",
    "< 2026-03-13 0/120",
    "(missing) (small) 1/5",
  ])
  expect_starts(browser.press("\r"), ["date >= 2026-03-13 20/80"])
  expect_starts(browser.press("\r"), ["< 2026-03-18 20/50", ">= 2026-03-18 0/30"])

  week = browser.press("\r")
  expect week[0] == "parts.csv > date >= 2026-03-13 > date < 2026-03-18"
  expect week.has("- date (5 values): not ranked")
  expect_starts(browser.press("\r\r"), [
    "and date = 2026-03-13 (small) 4/10",
    "No factors are left",
  ])
}

test "choosing the missing value uses an ordered factor up" {
  var browser = Browser.new(samples.dataset("date", samples.march(13), ["date"]))
  expect_starts(browser.press("\r{down}{down}\r"), [
    "date = (missing) (small) 1/5",
    "No factors are left",
  ])
}

fn gaps() -> List<Text> {
  [
    repeated("10", 10, 10),
    repeated("9.5", 5, 5),
    repeated("-2", 0, 20),
    repeated("9.50", 5, 5),
    repeated("9", 0, 20),
  ]
}

test "numbers go by their size, and equal ones are one value" {
  var browser = Browser.new(samples.dataset("gap", gaps(), ["gap"]))
  expect_starts(browser.press("\r"), [">= 9.5 20/40", "< 9.5 0/40"])
  expect browser.press("\r").has("- gap (2 values): not ranked")
  expect_starts(browser.press("\r"), ["10 (small) 10/20", "9.5 (small) 10/20"])
}

test "the user's minimum size decides which cut is shown, if any" {
  lines = List.filled_by(100, at => "{at + 1},{if at >= 95 { "fail" } else { "pass" }}\n")
  dataset = samples.dataset("n", lines, ["n"])
  var usual = Browser.new(dataset), low = Browser.new(dataset, min_size: 5)
  var high = Browser.new(dataset, min_size: 51)
  expect_starts(usual.press("\r"), [">= 71 5/30", "< 71 0/70"])
  expect_starts(low.press("\r"), [">= 96 5/5", "< 96 0/95"])
  expect high.press("").has("- n (100 values): not ranked")
}

test "a cut's rows are compared within the other factors" {
  lines = [
    repeated("221,chrome", 20, 80),
    repeated("221,satin", 1, 39),
    repeated("201,chrome", 12, 28),
    repeated("201,satin", 10, 190),
  ]
  var browser = Browser.new(samples.dataset("temp,finish", lines, ["temp"]), (100, 24))
  expect_block(browser.press("{down}\r"), [
    ">= 221 21/140 15.0% 10.0-21.9% !",
    "! >= 221 looks worse than < 221, but is better within every finish they share.",
  ])
}

test "a comparison is checked within the rows of another factor's cut" {
  var unordered = Browser.new(samples.dataset("press,temp", samples.hot_presses()))
  expect not unordered.press("").any(line => line.contains("!"))

  var browser =
    Browser.new(samples.dataset("press,temp", samples.hot_presses(), ["temp"]), (100, 24))
  expect_starts(browser.press(""), ["1. temp (cut at 221)"])
  expect browser.press("").has("! A comparison reverses within temp range.")
  expect_block(browser.press("{down}\r"), [
    "new 21/140 15.0% 10.0-21.9% !",
    "! new looks worse than old, but is better within every temp range they share.",
  ])
  expect_starts(browser.press("w"), [
    "Within < 221: new 1/40",
    "Within < 221: old 10/200",
    "Within >= 221: new 20/100",
    "Within >= 221: old 12/40",
  ])
}

test "a comparison is still checked within each single value of an ordered factor" {
  lines = [
    repeated("new,201", 1, 39),
    repeated("new,211", 20, 80),
    repeated("new,221", 1, 39),
    repeated("old,201", 10, 190),
    repeated("old,211", 12, 28),
    repeated("old,221", 10, 190),
  ]
  var browser = Browser.new(samples.dataset("press,temp", lines, ["temp"]), (100, 24))
  expect browser.press("").any(line => line.contains("temp (cut at 211)"))

  expect browser.press("{browser.keys_to(0)}\r")[5]
    == "! new looks worse than old, but is better within every temp they share."
}

// The 13th was bookmarked, and the file has been replaced by one whose bad days start on the 9th.
fn after_new_export() -> Browser {
  var before = Browser.new(samples.dataset("date", samples.march(13), ["date"]))
  expect before.press("\rb").has("Bookmarked date >= 2026-03-13.")

  var later = Browser.new(samples.dataset("date", samples.march(9), ["date"]))
  later.app.bookmarks = before.app.bookmarks
  later
}

test "going back from a bookmark shows its own cut, until the factor is closed" {
  var browser = after_new_export()
  (ranking, best) = (browser.press(""), browser.press("\r"))
  expect_starts(best, [">= 2026-03-09 36/120", "< 2026-03-09 0/80"])
  expect_starts(browser.press("l"), ["date >= 2026-03-13 20/80"])
  expect browser.press("\r")[0] == "parts.csv > date >= 2026-03-13 *"

  own = browser.press(escape)
  expect_starts(own, [">= 2026-03-13 * 20/80", "< 2026-03-13 16/120", "(missing) (small) 1/5"])
  expect_starts(browser.press("{down}\r"), ["date < 2026-03-13 16/120"])
  expect browser.press(escape) == own
  expect browser.press(escape) == ranking and browser.press("\r") == best
}

test "a bookmark's own cut has its own warnings, on the screen and on paper" {
  lines = [
    repeated("221,chrome", 20, 80),
    repeated("221,satin", 1, 39),
    repeated("211,chrome", 12, 28),
    repeated("201,satin", 10, 190),
  ]
  var browser = Browser.new(samples.dataset("temp,finish", lines, ["temp"]), (100, 24))
  expect browser.press("").any(line => line.contains("temp (cut at 211)"))
  browser.save(samples.bookmarks(["temp >= 221"]))

  figures = "21/140 15.0% 10.0-21.9% !"
  warning = "! >= 221 looks worse than < 221, but is better within every finish they share."
  expect_block(browser.press("l"), ["temp >= 221 {figures}", warning])
  expect_block(browser.press("\r"), ["temp >= 221 {figures}", warning])
  expect_block(browser.press(escape), [">= 221 * {figures}", warning])
  expect_starts(browser.press("w"), ["Within chrome: >= 221 20/100", "Within chrome: < 221 12/40"])

  // The best cut has a warning in the same row, which mustn't get the table that was just shown.
  expect_starts(browser.press("\x7f\x7f\rw"), ["Overall: >= 211 33/180"])
  expect browser.printed().contains(">= 221 (chosen) {figures} {warning}")
}

test "two bookmarks are checked within the single values of a factor that they only bound" {
  lines = samples.paradox().map(text => text.replace("chrome", "221").replace("satin", "201"))
  var browser = Browser.new(samples.dataset("press,temp", lines, ["temp"]), (160, 24))
  browser.save(samples.bookmarks(["press = new and temp < 300", "press = old and temp < 300"]))
  expect browser.press("l").has(
    "! press = new and temp < 300 looks worse than press = old and temp < 300, "
      + "but is better within every temp they share. And 1 more."
  )
}

test "a bookmark is still known for its slice when the file spells its number another way" {
  (name, counts) = each(("gap = 9.5", "(small) 10/20"), ("gap >= 9.5", "20/40"))
  var browser = Browser.new(samples.dataset("gap", gaps(), ["gap"]))
  browser.save(samples.bookmarks([name.replace("9.5", "+9.50")]))

  expect evidence.report(browser.app) is some(report) and report.text.contains("Slice 1: {name}\n")
  expect_starts(browser.press("l"), ["{name} {counts}"])
  expect browser.press("\r")[0] == "parts.csv > {name} *"
  expect browser.press("b")[0] == "parts.csv > {name}"
  expect storage.load_bookmarks("parts.csv").is_empty()
}

test "a number in a column that isn't ordered keeps its own spelling" {
  lines = [repeated("9.5,9.5", 1, 1), repeated("9.5,9.50", 0, 3)]
  var browser = Browser.new(samples.dataset("gap,lot", lines, ["gap"]))
  browser.save(samples.bookmarks(["lot = 9.50"]))
  expect_starts(browser.press("{down}\r"), ["9.5 (small) 1/2", "9.50 * (small) 0/3"])
  expect_starts(browser.press("l"), ["lot = 9.50 (small) 0/3"])
}

fn march_browser() -> Browser {
  Browser.new(samples.dataset("date", samples.march_with_undated(), ["date"]))
}

// Night is always worse than day, and both are far worse when n is 4.
fn shift_browser() -> Browser {
  var lines: List<Text> = [repeated("4,day", 15, 35), repeated("4,night", 25, 25)]
  for n in 1..=3 {
    lines += [repeated("{n},day", 2, 48), repeated("{n},night", 8, 42)]
  }

  Browser.new(samples.dataset("n,shift", lines, ["n"]))
}

test "c asks where to cut, whether the factor is selected or open" {
  var browser = march_browser()
  expect_starts(browser.press(""), ["1. date (cut at 2026-03-13)"])
  expect browser.press("").last() is some(help) and help.contains("c cut")

  is_open = each(false, true)
  if is_open { _ = browser.press("\r") }
  expect browser.press("c").has("Cut date at:")
  expect browser.press("2026-03-12\x7f1").has("Cut date at: 2026-03-11")
  if not is_open {
    expect_starts(browser.press("\r"), ["1. date (cut by hand at 2026-03-11): separation"])
  }

  expect_starts(browser.press("\r"), [
    ">= 2026-03-11 20/100",
    "(missing) 3/30",
    "< 2026-03-11 0/100",
  ])
}

test "my cut lasts while I go deeper, and ends when I go back out of its slice" {
  var browser = march_browser()
  top = browser.press("c2026-03-11\r")
  inside = browser.press("\r\r")
  expect_starts(inside, [
    "1. date (cut at 2026-03-18)",
    "worst: < 2026-03-18 20/70",
    "best: >= 2026-03-18 0/30",
  ])
  expect_starts(browser.press("c2026-03-16\r"), [
    "1. date (cut by hand at 2026-03-16): could be chance",
    "worst: < 2026-03-16 12/50",
    "best: >= 2026-03-16 8/50",
  ])
  expect browser.press("\x7f\x7f") == top and browser.press("\r\r") == inside
}

test "my cut moves its factor in the list, and Enter alone restores the program's" {
  var browser = shift_browser()
  first = browser.press("")
  expect_starts(first, ["1. n (cut at 4)"])

  ranking = browser.press("c2\r")
  expect ranking.has("1. shift (2 values): separation 2.7")
  expect ranking.has("2. n (cut by hand at 2): separation 0.5")
  expect_starts(browser.press("\r"), [">= 2 60/300", "< 2 10/100"])
  expect browser.press("\x7fc{each("", "  ")}\r") == first and browser.app.factor_row == 0
}

test "my cut needn't be at a value, and is spelled as the file has it if it is" {
  var browser = shift_browser()
  for (typed, cut) in [("2.5", "2.5"), (" 2.5 ", "2.5"), ("3.0", "3")] {
    expect_starts(browser.press("c{typed}\r"), [
      "1. n (cut by hand at {cut}): separation 3.3",
      "worst: >= {cut} 50/200",
      "best: < {cut} 20/200",
    ])
  }

  night = browser.press("{down}\r\r")
  expect night[0] == "parts.csv > shift = night"
  expect_starts(night, ["1. n (cut at 4)", "worst: >= 4 25/50", "best: < 4 24/150"])
}

test "a value that's refused gets a notice, and changes nothing" {
  (typed, reason) = each(
    ("quit", "that isn't a number like -2 or 9.50"),
    ("blpwc", "that isn't a number like -2 or 9.50"),
    ("2026-03-11", "that isn't a number like -2 or 9.50"),
    ("1", "no record in this slice is below that"),
    ("5", "no record in this slice is at or above that"),
  )
  var browser = shift_browser()
  before = browser.press("c2\r{each("", "\r{down}")}")
  selected = (browser.app.factor_row, browser.app.value_row)
  expect browser.press("c{typed}\r").has("Can't cut n at {typed}, since {reason}.")
  expect browser.press("x") == before and not browser.session.has_quit()
  expect (browser.app.factor_row, browser.app.value_row) == selected and Fs.files.is_empty()
}

test "whatever is pressed or clicked before Esc, a cut that's given up changes nothing" (
  choices: List<u8>,
) {
  var browser = shift_browser()
  before = browser.press("c2\r{each("", "\r{down}")}")
  selected = (browser.app.factor_row, browser.app.value_row)
  expect browser.press("c\x7f\t3").has("Cut n at: 3")
  for choice in choices.first_items(20) {
    events = browser.session.active_events().filter(event => event is not :key(:enter | :escape, _))
    browser.session.send_event(events[choice % events.size])
    expect_starts(browser.press(""), ["Cut n at:"])
  }

  expect browser.press(escape) == before
  expect (browser.app.factor_row, browser.app.value_row) == selected
  expect browser.press("c").has("Cut n at:")
}

test "c asks nothing unless an ordered factor is selected" {
  var browser = shift_browser()
  expect browser.press("{down}c").has("Can't cut shift, since it wasn't named with --ordered.")
  expect browser.app.typed_cut is none

  bottom = browser.press("\r".repeat(6))
  expect bottom.has("No factors are left to divide this slice.") and browser.press("c") == bottom
}

test "my cut outlasts the list of bookmarks, but not opening one" {
  var browser = march_browser()
  first = browser.press("bx")
  by_hand = browser.press("c2026-03-11\r")
  expect browser.press("\rb{down}b\x7fl\x7f") == by_hand

  // These are all the records, a side of my cut and the missing value.
  _ = browser.press("l{down.repeat(each(0..3))}\r")
  expect browser.press("\x7f\x7f") == first
}

test "a bookmark's own cut gives way to mine or the program's, and not to a refusal" {
  var browser = after_new_export()
  own = browser.press("l\r\x7f")
  expect browser.press("c2027-01-01\rx") == own and browser.press("c2026-03-11{escape}") == own

  (typed, first_row, heading) = each(
    ("2026-03-11", ">= 2026-03-11 28/100", "1. date (cut by hand at 2026-03-11)"),
    ("", ">= 2026-03-09 36/120", "1. date (cut at 2026-03-09)"),
  )
  expect_starts(browser.press("c{typed}\r"), [first_row])
  expect_starts(browser.press(escape), [heading])
}

test "other factors are checked within the rows of my cut, in place of the program's" {
  lines = samples.hot_presses() + [repeated("trial,300", 40, 0)]
  var browser = Browser.new(samples.dataset("press,temp", lines, ["temp"]), (100, 24))
  warning = "! new looks worse than old, but is better within every temp range they share."
  for (typed, is_warned) in [("", false), ("210", true), ("", false)] {
    _ = browser.press("\x7f{browser.keys_to(1)}c{typed}\r")
    values = browser.press("{browser.keys_to(0)}\r")
    expect values.any(line => line.starts_with(warning)) == is_warned
  }
}

test "a warning's table is marked by my cut, however fast the keys come" {
  // Within chrome, the presses' comparison reverses again on either side of 210, but not of 202.
  lines = [
    repeated("old,chrome,201", 1, 39),
    repeated("old,chrome,221", 20, 80),
    repeated("new,chrome,202", 10, 190),
    repeated("new,chrome,222", 12, 28),
    repeated("old,satin,", 10, 990),
    repeated("new,satin,", 0, 40),
  ]
  var browser = Browser.new(samples.dataset("press,finish,temp", lines, ["temp"]), (100, 40))
  _ = browser.press("{browser.keys_to(2)}c210\r")
  to_press = browser.keys_to(0)
  marked = browser.press("{to_press}w")
  expect marked.has("Within chrome: old 21/140 15.0% 10.0-21.9% !")

  _ = browser.press("\x7f{browser.keys_to(2)}c202\r")
  expect browser.press("{browser.keys_to(0)}w").has("Within chrome: old 21/140 15.0% 10.0-21.9%")
  expect browser.press("\x7f{browser.keys_to(2)}c210\r{to_press}w") == marked
}

test "a side has one bookmark however I spell its cut, though no record has that value" {
  var browser = shift_browser()
  expect browser.press("c2.5\r\rb").has("Bookmarked n >= 2.5.")
  expect_starts(browser.press("c2.6\r"), [">= 2.6 50/200"])
  expect_starts(browser.press("c2.50\r"), [">= 2.50 * 50/200", "< 2.50 20/200"])
  expect browser.press("b").has("Removed the bookmark for n >= 2.5.")
  expect storage.load_bookmarks("parts.csv").is_empty()
}

test "blanks don't hide a reversal when one small subgroup ties or strays" {
  (new_matte, blanks) = each(
    ("pass", repeated("new,", 8, 27) + repeated("old,", 6, 29)),
    ("fail", repeated("new,", 8, 27) + repeated("old,", 6, 29)),
    ("fail", repeated("new,", 1, 0) + repeated("old,", 0, 1)),
  )
  lines = samples.two_finishes() + ["new,matte,{new_matte}\nold,matte,pass\n", blanks]
  var browser = Browser.new(samples.dataset("press,finish", lines), (140, 24))
  ending = "but isn't within any known finish where both have enough records."
  expect browser.press("{browser.keys_to(0)}\r").has("! new looks worse than old, {ending}")

  between = "! press = new looks worse than press = old, {ending}"
  expect browser.press("b{down}bl").has(between)
  _ = browser.press("p")
  expect samples.squeezed(io.read_text("parts.csv.evidence-1.txt")).contains(between)
}

fn uneven_browser() -> Browser {
  Browser.new(samples.dataset("n,press", samples.uneven_presses(), ["n"]), (160, 40))
}

// Cuts with the same number are spellings of one.
const spelled_cuts = [("2.5", 0), ("2.50", 0), ("+02.5", 0), ("2.6", 1), ("2.60", 1), ("3", 2)]

test "whatever two windows do, each lists and prints the saved slices once, as first spelled" {
  var rng = random.new(23), windows = [uneven_browser(), uneven_browser()]
  var saved = List<(Text, Int)>(), printed_count = 0
  for _ in 0..150 {
    edit window = windows[rng.below(2)]
    names = saved.map(bookmark => bookmark.0)
    match rng.below(4) {
      0 => {
        listed = window.press("l").filter(line => line.starts_with("n >= "))
        expect listed.map(line => line.words().list()[..3].join(" ")) == names
        if rng.below(3) == 0 and not saved.is_empty() {
          _ = window.press("{home}d")
          saved.remove(0)
        }
      }
      1 => {
        _ = window.press("p")
        text = io.read_text("parts.csv.evidence-1.txt") catch io.Error { reason: :missing, .. } {
          ""
        }

        headings = text.lines().filter(line => line.starts_with("Slice "))
        expect headings.size == names.size
        for at, name in names { expect headings[at] == "Slice {at + 1}: {name}" }
        io.remove("parts.csv.evidence-1.txt")
        printed_count += headings.size
      }
      else => {
        (cut, slice) = spelled_cuts[rng.below(spelled_cuts.size)]
        had_star = window.press("c{cut}\r\r").any(line => line.contains("*"))
        expect window.press("b").any(line => line.contains("*")) != had_star
        if had_star {
          saved.retain(bookmark => bookmark.1 != slice)
        } else if saved.all(bookmark => bookmark.1 != slice) {
          saved.push(("n >= {cut}", slice))
        }
      }
    }

    _ = window.press(escape)
  }

  expect printed_count > 20
}

test "two bookmarks are checked within the program's cut, whichever step came first" {
  lines = [
    repeated("day,old,1", 20, 180),
    repeated("day,new,2", 2, 38),
    repeated("day,old,3", 20, 20),
    repeated("day,new,4", 80, 120),
    repeated("night,new,5", 90, 10),
    repeated("night,old,5", 40, 60),
  ]
  var browser = Browser.new(samples.dataset("shift,press,n", lines, ["n"]), (160, 24))
  name = each("press = new and shift = day", "shift = day and press = new")
  browser.save(samples.bookmarks([name, name.replace("new", "old")]))

  warning = "! {name} looks worse than {name.replace("new", "old")}, "
    + "but is better within every n range (cut at 3) they share."
  expect browser.press("lp").has(warning)
  expect samples.squeezed(io.read_text("parts.csv.evidence-1.txt")).contains(warning)
}

const within_cut = "! press = new looks worse than press = old, but is better within every n range"

test "a cut between bookmarks is tried once, and spelled as the first one that has it" {
  var browser = uneven_browser()
  browser.save(samples.bookmarks(["n >= 2.50", "n < 2.5", "press = new", "press = old"]))
  for (keys, cut) in [("l", "2.50"), ("d", "2.5")] {
    expect_block(browser.press(keys), [
      "press = new 84/240 35.0% 29.2-41.3% !",
      "{within_cut} (cut at {cut}) they share.",
    ])
  }
}

test "a cut between bookmarks is spelled as the file has it, if it does" {
  var browser = uneven_browser()
  browser.save(samples.bookmarks(["n >= 3.0", "press = new", "press = old"]))
  listed = browser.press("l")
  expect_starts(listed, ["n >= 3 100/240"])
  expect listed.has("{within_cut} (cut at 3) they share.")
}

test "a bookmark that can't be counted isn't opened, and its bound isn't tried" {
  var browser = uneven_browser()
  saved = samples.bookmarks(["n >= 3 and press = gone", "press = new", "press = old"])
  browser.save(saved)
  listed = browser.press("l")
  expect listed.has("n >= 3 and press = gone: not in these records")
  expect not listed.any(line => line.contains("!")) and not browser.printed().contains(" looks ")
  expect browser.press("\r") == listed

  _ = browser.press("d")
  expect storage.load_bookmarks("parts.csv") == saved[1..]
}

test "my cut doesn't reach the list unless a side is bookmarked" {
  var browser = uneven_browser()
  browser.save(samples.bookmarks(["press = new", "press = old"]))
  listed = browser.press("l")
  expect not listed.any(line => line.contains("!"))
  expect browser.press("\x7fc3\r").has("! A comparison reverses within n range.")
  expect browser.press("l") == listed
}

test "a removed bookmark is named as it was reached, unless it was saved with another spelling" {
  (saved, name) = each(
    ("press = new and n >= 4", "n >= 4 and press = new"),
    ("press = new and n >= 4.0", "press = new and n >= 4.0"),
  )
  var browser = uneven_browser()
  browser.save(samples.bookmarks([saved]))
  expect browser.press("\r\r")[0] == "parts.csv > n >= 4"
  expect_starts(browser.press("{browser.keys_to(1)}\r"), ["new * 75/100"])
  expect browser.press("b").has("Removed the bookmark for {name}.")
  expect storage.load_bookmarks("parts.csv").is_empty()
}

test "a needless bound makes two bookmarks' bounds differ" {
  lines = [
    repeated("1,old", 20, 180),
    repeated("2,new", 2, 38),
    repeated("3,old", 20, 20),
    repeated("4,new", 80, 120),
  ]
  needless = each("", "n >= 0 and ")
  (new_press, old_press) = ("{needless}n >= 1 and press = new", "n >= 1 and press = old")
  var browser = Browser.new(samples.dataset("n,press", lines, ["n"]), (180, 24))
  browser.save(samples.bookmarks([new_press, old_press]))

  ending = "within every n range (cut at 3) they share."
  for text in [browser.press("l").join(" "), browser.printed()] {
    expect text.contains("press = new 82/240") and text.contains("press = old 40/240")
    expect text.contains("! {new_press} looks worse than {old_press}, but is better {ending}")
      == needless.is_empty()
    expect text.contains("! {old_press} looks better than {new_press}, but is worse {ending}")
      == needless.is_empty()
    expect text.contains(
      "! new looks worse than old, but is better within every n range they share."
    )
  }
}

test "a bookmark of the result's column can't be counted, and the list says why" {
  var browser =
    Browser.reading("lot,visual,result\nA,ok,pass\nB,ok,fail\n", Layout { result_column: "visual" })
  browser.save(samples.bookmarks(["visual = ok"]))
  expect browser.press("l").has("visual = ok: can't be counted, since visual is read as the result")
}

test "a slice whose records all lack a result is printed, listed and opened" {
  layout = Layout { pass_words: [""], missing_words: ["n/a"] }
  var browser = Browser.reading("lot,result\nA,\nA,fail\nB,n/a\nB,n/a\n", layout)
  browser.save(samples.bookmarks(["lot = B"]))

  row = "lot = B (small) 0/0 - - 2"
  printed = browser.printed()
  expect printed.contains("Slice 1: lot = B") and not printed.contains("left out")
  expect printed.contains("No result All records 1/2 50.0% 9.4-90.6% 2 {row}")
  expect browser.press("l").has(row)
  expect browser.press("\r")[0] == "parts.csv > lot = B *"
}

test "a column is listed as the file names it, and heads the paper as it was saved" {
  var browser = uneven_browser()
  browser.save(samples.bookmarks(["N >= 3.0"]))
  expect_starts(browser.press("l"), ["n >= 3 100/240"])
  expect browser.printed().contains("Slice 1: N >= 3 =")
  expect browser.press("d").has("Removed the bookmark for N >= 3.0.")
}

test "a cut is refused in a column with no values, and a number in one of dates" {
  lines: List<Text> = [",2026-03-01,pass\n", ",2026-03-02,fail\n"]
  var browser = Browser.new(samples.dataset("n,date", lines, ["n", "date"]))
  expect browser.press("{browser.keys_to(0)}c1\r")
    .has("Can't cut n at 1, since all its values are missing.")
  expect browser.press("{browser.keys_to(1)}c17\r")
    .has("Can't cut date at 17, since that isn't a real date like 2026-10-19.")
}
