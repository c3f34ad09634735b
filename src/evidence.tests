import random
import ./bookmarks { Condition }
import ./extents
import ./groups { Division }
import ./records { Dataset, Layout }
import ./samples { Part, row_text, small_min_size, squeezed }
import ./tally { Tally }

fn text_of(browser: App) -> Text { report(browser)?.text else panic("nothing was printed") }

fn report_of(take dataset: Dataset, conditions: [Condition], layout: Layout = Layout {}) -> Text {
  var browser = samples.app(dataset, layout: layout)
  browser.bookmarks = [Bookmark { conditions }]
  text_of(browser)
}

fn presses() -> Dataset { samples.dataset("press,finish", samples.paradox()) }

test "a slice prints with its counts, its rivals and its warnings" {
  text = report_of(presses(), [Condition { column: "press", value: "new" }])
  expect text.cut_text("Slice 1: ").1 == """
    press = new
    ====================
                 Rejects    Rate    95% range
    All records  138/700   19.7%   16.9-22.9%
    press = new   77/350   22.0%   17.9-26.7% !

    All records, by press
    ---------------------
                  Rejects    Rate    95% range
    new (chosen)   77/350   22.0%   17.9-26.7% !
      ! new looks worse than old, but is better within every finish they share.
    old            61/350   17.4%   13.8-21.8% !
      ! old looks better than new, but is worse within every finish they share.

    ! new looks worse than old, but is better within every finish they share.
                        Rejects    Rate    95% range
    Overall: new         77/350   22.0%   17.9-26.7% !
    Overall: old         61/350   17.4%   13.8-21.8% !
    Within chrome: new   71/263   27.0%   21.9-32.7%
    Within chrome: old    25/80   31.3%   22.1-42.1%
    Within satin: new      6/87    6.9%    3.1-14.3%
    Within satin: old    36/270   13.3%    9.7-18.0%

    Factors within this slice, sharpest first
    -----------------------------------------
                     Rejects    Rate    95% range
    1. finish (2 values): separation 4.0
      worst: chrome   71/263   27.0%   21.9-32.7%
      best: satin       6/87    6.9%    3.1-14.3%

    """
}

test "a value that wasn't chosen has its warnings on few records counted in one line" {
  dataset = samples.dataset("press,finish", samples.three_presses())
  expect report_of(dataset, [Condition { column: "press", value: "old" }]).contains("""
    new             21/140   15.0%   10.0-21.9% !
      ! new looks worse than old, but is better within every finish they share.
      ! new looks worse than the rest, but is better within every finish they
      share.
      ! new looks worse than trial, but is better within every finish they share
      (on few records).
    old (chosen)    22/240    9.2%    6.1-13.5% !
      ! old looks better than new, but is worse within every finish they share.
      ! old looks better than the rest, but is worse within every finish they
      share.
    trial (small)     2/22    9.1%    2.5-27.9% !
      ! 2 reversals within finish (on few records).


    """)
}

test "the count names each factor once, in the file's order, after the value's other warnings" {
  lines = samples.three_presses()
    .map(text => text.replace("chrome", "chrome,D1").replace("satin", "satin,D2"))
  dataset = samples.dataset("press,finish,die", lines)
  text = report_of(dataset, [Condition { column: "press", value: "old" }])
  expect text.contains("""
    new             21/140   15.0%   10.0-21.9% !
      ! new looks worse than old, but is better within every finish they share.
      ! new looks worse than the rest, but is better within every finish they
      share.
      ! new looks worse than old, but is better within every die they share.
      ! new looks worse than the rest, but is better within every die they share.
      ! 2 reversals within finish, and within die (on few records).
    old (chosen)
    """)
  expect text.contains("""
    trial (small)     2/22    9.1%    2.5-27.9% !
      ! 4 reversals within finish, and within die (on few records).


    """)
}

test "the chosen value's warnings on few records are in full, each with its table" {
  dataset = samples.dataset("press,finish", samples.three_presses())
  text = report_of(dataset, [Condition { column: "press", value: "trial" }])
  expect text.cut_text("Slice 1: ").1 == """
    press = trial
    ======================
                           Rejects    Rate    95% range
    All records             45/402   11.2%    8.4-14.7%
    press = trial (small)     2/22    9.1%    2.5-27.9% !

    All records, by press
    ---------------------
                            Rejects    Rate    95% range
    new                      21/140   15.0%   10.0-21.9% !
      ! new looks worse than old, but is better within every finish they share.
      ! new looks worse than the rest, but is better within every finish they
      share.
      ! new looks worse than trial, but is better within every finish they share
      (on few records).
    old                      22/240    9.2%    6.1-13.5% !
      ! old looks better than new, but is worse within every finish they share.
      ! old looks better than the rest, but is worse within every finish they
      share.
    trial (chosen) (small)     2/22    9.1%    2.5-27.9% !
      ! trial looks better than new, but is worse within every finish they share
      (on few records).
      ! trial looks better than the rest, but is worse within every finish they
      share (on few records).

    ! trial looks better than new, but is worse within every finish they share (on
    few records).
                                  Rejects    Rate    95% range
    Overall: trial (small)           2/22    9.1%    2.5-27.9% !
    Overall: new                   21/140   15.0%   10.0-21.9% !
    Within chrome: trial (small)      1/2   50.0%    9.4-90.6%
    Within chrome: new             20/100   20.0%   13.3-28.9%
    Within satin: trial (small)      1/20    5.0%    0.8-23.7%
    Within satin: new                1/40    2.5%    0.4-12.9%

    ! trial looks better than the rest, but is worse within every finish they
    share (on few records).
                                  Rejects    Rate    95% range
    Overall: trial (small)           2/22    9.1%    2.5-27.9% !
    Overall: the rest              43/380   11.3%    8.5-14.9% !
    Within chrome: trial (small)      1/2   50.0%    9.4-90.6%
    Within chrome: the rest        32/140   22.9%   16.6-30.5%
    Within satin: trial (small)      1/20    5.0%    0.8-23.7%
    Within satin: the rest         11/240    4.6%     2.5-8.1%

    Factors within this slice, sharpest first
    -----------------------------------------
                              Rejects    Rate    95% range
    - finish (2 values): not ranked
      largest: satin (small)     1/20    5.0%    0.8-23.7%

    """
}

test "a printed ranking carries its warnings" {
  expect report_of(presses(), []).contains("  ! A comparison reverses within finish.\n  worst: new")
}

test "the report says how the file was read" {
  text = report_of(presses(), [], Layout { reject_words: ["rework"], ignored_columns: ["a", "b"] })
  expect text.contains("SHA-256: abc\nResult column: result\nAlso read as a reject: rework\n")
  expect text.contains("Columns left out: a, b\n") and not text.contains("Ordered")
  expect report_of(presses(), [], Layout { ordered_columns: ["date", "temp"] })
    .contains("\nOrdered columns: date, temp\n")
}

test "wrapping loses no word" (words: List<Text>) {
  text = words.join(" ")
  expect squeezed(wrapped(text, warning_indent)) == squeezed(text)
}

// The warnings under a value's row. Two or more on few records are counted, unless it was chosen.
fn warning_lines(dataset: Dataset, step: Step, row: Size) -> List<Text> {
  breakdown = step.breakdown()
  listed = warnings.of_group(breakdown, row)
  sentences = listed.map(warning => warning.sentence(dataset, breakdown))
  few = listed.filter(warning => warning.sentence(dataset, breakdown).contains("on few records"))
  if row == step.value_row or few.size < 2 { return sentences }

  names = dataset.factors.filter(
    name => few.any(warning => dataset.factors[warning.reversal.within.factor] == name)
  )
  count: Text = "! {few.size} reversals within {names.join(", and within ")} (on few records)."
  sentences.filter(sentence => not sentence.contains("on few records")) + [count]
}

// Each value's row, counted from the parts, and then its own warnings.
fn values_text(parts: [Part], dataset: Dataset, step: Step) -> Text {
  breakdown = step.breakdown()
  var lines = List<Text>()
  for row, group in breakdown.groups {
    name = rows.value_name(group.value) + if row == step.value_row { " (chosen)" } else { "" }
    own = parts.filter(part => part.value(breakdown.factor) == group.value)
    lines.push(row_text(name, own, not breakdown.reversals[row].is_empty()))
    lines += warning_lines(dataset, step, row)
  }

  lines.join(" ")
}

// The claims say that a warning is somewhere in the report, and this says where.
test "at every step, each value is printed with its own counts and its own warnings" {
  var rng = random.new(3), warned_depths = Set<Int>(), printed = ""
  for round in 0..400 {
    // The smaller sets have more reversals on few records.
    var parts = samples.tangled_parts(edit rng)
    if round < 100 { parts += samples.tangled_parts(edit rng) }
    var browser = samples.app(samples.of_parts(parts), small_min_size)
    var way = copy browser.trail, inside = parts, tables = List<Text>()
    for depth in 0..3 {
      factor_row = rng.below(3 - depth)
      breakdown = way.current.ranking[factor_row]
      way.descend(factor_row, rng.below(breakdown.groups.size))
      browser.bookmarks.push(Bookmark.of(way.dataset.value, way.current.choices))
      tables.push(values_text(inside, way.dataset.value, way.steps[depth]))
      inside.retain(part => part.value(breakdown.factor) == way.current.choices[depth].value)
      if tables[depth].contains("!") { warned_depths.add(depth) }
    }

    text = text_of(browser)
    sections = text.split_text("Slice ")
    expect sections.size == 4
    for depth in 1..=3 {
      blocks = sections[depth].split_text("\n\n").map(block => squeezed(block))
      for table in tables[..depth] { expect blocks.any(block => block.ends_with(table)) }
    }

    printed += tables.join(" ")
  }

  expect warned_depths == Set.of([0, 1])

  // Some counts name two factors, and some come after a warning in full.
  expect printed.contains(", and within ") and printed.contains("they share. ! 2 reversals")
}

// Up to two of the three factors, in any order, with values that the records may not have.
fn any_choices(edit rng: random.Rng) -> List<slices.Choice> {
  factors: List<Size> = [0, 1, 2]
  rng.sample(factors, rng.below(3))
    .map(factor => slices.Choice { factor, value: samples.Value.all[rng.below(3)].text })
}

fn members(dataset: Dataset, choices: [slices.Choice]) -> records.Records {
  dataset.records.filter(
    record => choices.all(choice => record.values[choice.factor] == choice.value)
  )
}

test "any two printed slices have a warning for just the factors within which they reverse" {
  var rng = random.new(6), due_count = 0
  for _ in 0..100 {
    dataset = samples.of_parts(samples.tangled_parts(edit rng) + samples.tangled_parts(edit rng))
    var browser = samples.app(dataset, small_min_size), chosen = List<List<slices.Choice>>()
    for _ in 0..6 {
      choices = any_choices(edit rng)
      if browser.is_bookmarked(choices) { continue }
      browser.bookmarks.push(Bookmark.of(dataset, choices))
      chosen.push(choices)
    }

    text = squeezed(text_of(browser))
    sections = text.split_text("Slice ")
    names = browser.bookmarks.map(bookmark => rows.bookmark_name(bookmark))
    printed = List
      .filled_by(chosen.size, own => own)
      .filter(own => not members(dataset, chosen[own]).is_empty())
    expect sections.size == printed.size + 1
    for position, own in printed {
      for rival in 0..chosen.size {
        (first, second) = (members(dataset, chosen[own]), members(dataset, chosen[rival]))
        is_worse = Tally.of(first).is_worse_than(Tally.of(second))
        opening =
          "! {names[own]} looks {if is_worse { "worse" } else { "better" }} than {names[rival]}, "
        endings = sections[position + 1].split_text(opening)[1..].map(rest => Text(rest.cut('.').0))
        for within, name in dataset.factors {
          is_due = not (chosen[own] + chosen[rival]).any(choice => choice.factor == within)
            and extents.is_reversed_within(
              first,
              second,
              Division { factor: within },
              small_min_size,
            )
          expect endings.count(ending => ending.contains(name)) == Int(is_due)
          due_count += Int(is_due)
        }
      }
    }
  }

  expect due_count > 50
}

// Whether a single record has all of the bookmark's values, in columns that are factors.
fn can_be_counted(dataset: Dataset, bookmark: Bookmark) -> Bool {
  dataset.records.any(record => bookmark.conditions.all(condition => {
    dataset.factors.find(condition.column) is some(factor)
      and record.values[factor] == condition.value
  }))
}

table last_words(left_out_count: Int) -> Text {
  0    => ""
  1    => "\n1 bookmark is left out, since it can't be counted in these records.\n"
  else => "\n{left_out_count} bookmarks are left out, since they can't be counted in these records.\n"
}

// So nothing about such a bookmark can reach the supplier, wherever in the evidence it might go.
test "bookmarks that can't be counted change nothing in the evidence but its last line" {
  layout = each(
    Layout {},
    Layout { ignored_columns: ["lot"] },
    Layout { missing_words: ["b"] },
    Layout { result_column: "visual" },
  )

  columns: List<Text> = ["lot", "shift", "visual", "mold"]
  values: List<Text> = ["a", "b", "", "ok", "theirs"]
  var rng = random.new(9), left_out_counts = Set<Int>()
  for _ in 0..100 {
    lines = samples.tangled_parts(edit rng).map(part => {
      visual = if part.values[2] is :a { "ok" } else { "ng" }
      samples.repeated("{part.value(0)},{part.value(1)},{visual}", part.rejects, part.passes)
    })

    dataset = records.parse("lot,shift,visual,result\n{lines.join("")}", layout)
    var browser = samples.app(dataset, small_min_size, layout)
    for _ in 0..rng.below(5) {
      var conditions = List<Condition>()
      for column in rng.sample(columns, rng.below(3)) {
        conditions.push(Condition { column, value: values[rng.below(values.size)] })
      }

      browser.bookmarks.push(Bookmark { conditions })
    }

    var counted = copy browser
    counted.bookmarks.retain(bookmark => can_be_counted(dataset, bookmark))
    expect (report(browser) is none) == counted.bookmarks.is_empty()
    if counted.bookmarks.is_empty() { continue }

    left_out_count = browser.bookmarks.size - counted.bookmarks.size
    text = text_of(browser)
    expect text == text_of(counted) + last_words(left_out_count)
    for position, bookmark in counted.bookmarks {
      expect text.contains("\nSlice {position + 1}: {rows.bookmark_name(bookmark)}\n")
    }

    left_out_counts.add(left_out_count)
  }

  expect left_out_counts == Set.of([0, 1, 2, 3])
}

fn march_report(first_bad: Int, conditions: [Condition]) -> Text {
  squeezed(report_of(samples.dataset("date", samples.march(first_bad), ["date"]), conditions))
}

fn since(date: Str) -> Condition { Condition { column: "date", value: date, bound: :at_least } }

test "a bad week prints with both of its bounds" {
  text = march_report(13, [since("2026-03-13"), Condition { ..since("2026-03-18"), bound: :below }])
  expect text.contains("Slice 1: date >= 2026-03-13 and date < 2026-03-18 =")
  expect text.contains("and date < 2026-03-18 20/50 40.0% 27.6-53.9%")
}

test "a bookmark prints with its own cut, wherever the best one lies" {
  expect march_report(9, [since("2026-03-13")]).contains(
    ">= 2026-03-13 (chosen) 20/80 25.0% 16.8-35.5% < 2026-03-13 16/120 13.3% 8.3-20.6% "
      + "(missing) (small) 1/5"
  )
}

test "a bound needn't be in the records, nor leave the minimum size" {
  expect march_report(13, [since("2026-03-19 12:00")])
    .contains(">= 2026-03-19 12:00 (chosen) (small) 0/10")
  expect march_report(13, [since("2025-01-01")]).contains(">= 2025-01-01 (chosen) 20/200")
}

test "a bookmark of a single date prints among the single values" {
  text = march_report(9, [Condition { column: "date", value: "2026-03-14" }])
  expect text.contains("2026-03-14 (chosen) (small) 4/10")
    and text.contains("2026-03-01 (small) 0/10")
}

test "a bookmark of the missing date prints beside the best cut" {
  text = march_report(9, [Condition { column: "date", value: "" }])
  expect text.contains(">= 2026-03-09 36/120") and text.contains("(missing) (chosen) (small) 1/5")
}
