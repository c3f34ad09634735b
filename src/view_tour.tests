// Walks through made-up records, and compares each screen with a model.
import io
import random
import system { FakeDisk }
import ./extents
import ./groups { Division }
import ./records { Dataset }
import ./rows
import ./samples { Part, row_text, small_min_size }
import ./screens { Browser, down, escape, expect_block, home }
import ./sides { Side }
import ./slices { Analysis, Breakdown, Choice }
import ./warnings { Warning }

with Fs, Disk, FileInfo, FileControl = FakeDisk.new()

// A model of a slice, which is worked out afresh from its choices, and not by the way that led
// there.
data Place { parts: List<Part>, choices: List<Choice> = [] }

fn Place.dataset(self) -> Dataset { samples.of_parts(@parts) }
fn Place.analysis(self) -> Analysis { slices.analyze(@dataset(), @choices, small_min_size) }

fn Place.inner(self, breakdown: Breakdown, row: Size) -> Place {
  choice = Choice { factor: breakdown.factor, value: breakdown.groups[row].value }
  Place { ..self, choices: @choices + [choice] }
}

fn Place.names(self) -> List<Text> { @choices.map(choice => rows.choice_name(@dataset(), choice)) }

fn Place.row(self, name: Str, is_warned: Bool) -> Text {
  inside = @parts.filter(part => @choices.all(choice => part.value(choice.factor) == choice.value))
  row_text(name, inside, is_warned)
}

fn Place.warning_lines(self, breakdown: Breakdown, row: Size) -> List<Text> {
  listed = breakdown.reversals[row]
  firmest = listed.min_by(reversal => Int(reversal.extent)) else return []
  sentence = Warning { row, reversal: firmest }.sentence(@dataset(), breakdown)
  [if listed.size == 1 { sentence } else { "{sentence} And {listed.size - 1} more." }]
}

// A value's row under this name, and then its warning.
fn Place.value_lines(self, breakdown: Breakdown, row: Size, name: Str) -> List<Text> {
  warning = @warning_lines(breakdown, row)
  [@inner(breakdown, row).row(name, not warning.is_empty())][..] + warning
}

fn Place.value_list(self, breakdown: Breakdown, bookmarked: Size) -> List<Text> {
  var lines = List<Text>()
  for row, group in breakdown.groups {
    sign = if row == bookmarked { " *" } else { "" }
    lines += @value_lines(breakdown, row, rows.value_name(group.value) + sign)
  }

  lines
}

// A factor's heading and, if a comparison reverses, a line that names every factor that it's
// within.
fn Place.factor_lines(self, rank: Size) -> List<Text> {
  (analysis, names) = (@analysis(), @dataset().factors)
  breakdown = analysis.ranking[rank]
  number = if breakdown.separation is :too_few_groups { "-" } else { "{rank + 1}." }
  value_count = breakdown.groups.size.with_noun("value", "values")
  verdict = breakdown.separation.describe(analysis.total)
  heading = "{number} {names[breakdown.factor]} ({value_count}): {verdict}"

  found = breakdown.reversals.flat_map(listed => listed)
  if found.is_empty() { return [heading] }
  others = names.filter(name => found.any(reversal => names[reversal.within.factor] == name))
  caveat = if found.all(reversal => reversal.extent is :everywhere_thin | :where_known_thin) {
    " (on few records)"
  } else {
    ""
  }

  [heading, "! A comparison reverses within {others.join(", and within ")}{caveat}."]
}

fn Place.full_name(self) -> Text { @names().join(" and ") }

// The line about this bookmark's comparisons with the others, if any of them reverses.
fn Place.lines_against(self, others: [Place]) -> List<Text> {
  var found = List<(Int, Text)>()
  for other in others {
    (own, theirs) =
      (slices.members_of(@dataset(), @choices), slices.members_of(@dataset(), other.choices))
    for factor in 0..3 {
      if (@choices + other.choices).any(choice => choice.factor == factor) { continue }
      within = Division { factor }
      (own_side, their_side) = (Side.of(own, within), Side.of(theirs, within))
      reversal =
        extents.between(own_side, own, their_side, theirs, within, small_min_size) else continue
      found.push(
        (
          Int(reversal.extent),
          warnings.sentence(@full_name(), other.full_name(), @dataset().factors[factor], reversal),
        )
      )
    }
  }

  (_, firmest) = found.min_by(pair => pair.0) else return []
  [if found.size == 1 { firmest } else { "{firmest} And {found.size - 1} more." }]
}

// Goes down to the bottom by random rows, bookmarking each, and then back by each way that there
// is. Returns the depths at which the chosen value had a warning.
fn tour(parts: [Part], edit rng: random.Rng) -> List<Int> {
  io.remove("parts.csv.bookmarks.json") catch e { panic("{e}") }
  var place = Place { parts }, warned_depths = List<Int>()
  var browser = Browser.new(place.dataset(), (180, 30), small_min_size)
  var opened = List<List<Text>>(), left = List<List<Text>>()
  var bookmarked = List<Place>(), step_warnings = List<List<Text>>()
  for depth in 0..3 {
    ranking = browser.press("")
    for shown in 0..3 - depth { expect_block(ranking, place.factor_lines(shown)) }

    rank = rng.below(3 - depth)
    breakdown = place.analysis().ranking[rank]
    row = rng.below(breakdown.groups.size)
    left.push(browser.press("{down.repeat(rank)}\r{down.repeat(row)}bx"))  // x clears the notice.
    expect_block(left[depth], place.value_list(breakdown, row))

    warning = place.warning_lines(breakdown, row)
    if not warning.is_empty() {
      expect warning[0].starts_with(browser.press("w")[2])
      expect browser.press(escape) == left[depth]
      warned_depths.push(depth)
    }

    inner = place.inner(breakdown, row)
    names = inner.names()
    opened.push(browser.press("\r"))
    expect opened[depth][0] == "parts.csv > {names.join(" > ")} *"
    step_name = if depth == 0 { names[0] } else { "and {names[depth]}" }
    expect_block(opened[depth], place.value_lines(breakdown, row, step_name))

    step_warnings.push(warning)
    bookmarked.push(inner)
    place = inner
  }

  var listed = List<Text>()
  for depth, bookmark in bookmarked {
    lines = step_warnings[..depth + 1].flat_map(line => line) + bookmark.lines_against(bookmarked)
    listed.push(bookmark.row(bookmark.full_name(), not lines.is_empty()))
    listed += lines
  }

  for depth in reverse 0..3 {
    expect browser.press(escape) == left[depth]
    _ = browser.press(escape)
  }

  for depth in [2, 0, 1] {
    expect_block(browser.press("l"), listed)
    expect browser.press("{home}{down.repeat(depth)}\r") == opened[depth]
    expect browser.press(escape) == left[depth]
  }

  warned_depths
}

test "going in, going back and opening a bookmark show the slice's own rows and warnings" {
  var rng = random.new(4), warned_depths = Set<Int>()
  for _ in 0..40 {
    parts = samples.tangled_parts(edit rng) + samples.tangled_parts(edit rng)
    warned_depths.extend(tour(parts, edit rng))
  }

  expect warned_depths == Set.of([0, 1])
}
