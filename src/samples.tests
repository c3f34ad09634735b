// Records for the tests of several modules.
import random
import ./app { App, Source }
import ./bookmarks { Bookmark, Condition }
import ./order { Bound }
import ./records { Dataset, Layout, Record, Records }
import ./slices { Analysis, Breakdown, MinSize }
import ./tally { Tally }

// Lines of CSV for this many rejects and passes, which all have the same values.
pub fn repeated(values: Str, rejects: Size, passes: Size) -> Text {
  "{values},fail\n".repeat(rejects) + "{values},pass\n".repeat(passes)
}

pub fn dataset(factors: Str, lines: [Text], ordered: [Text] = []) -> Dataset {
  layout = Layout { ordered_columns: ordered }
  records.parse("{factors},result\n{lines.join("")}", layout) catch e { panic("a bad sample: {e}") }
}

// The program as it starts on these records, in a file called parts.csv.
pub fn app(take parsed: Dataset, min_size: MinSize = 30, layout: Layout = Layout {}) -> App {
  App.new(Source { file_name: "parts.csv", sha256: "abc", layout }, parsed, min_size)
}

pub fn breakdown_of(analysis: Analysis, factor: Size) -> read Breakdown {
  analysis.ranking[analysis.rank_of(factor)]
}

// The bookmarks with these names, such as "n >= 3 and press = new".
pub fn bookmarks(names: [Text]) -> List<Bookmark> {
  names.map(name => Bookmark { conditions: name.split_text(" and ").map(step => condition(step)) })
}

fn condition(name: Str) -> Condition {
  [column, sign, value] = name.words().list() else panic("a bad condition: {name}")
  Condition { column, value, bound: Bound.all.first_where(bound => bound.sign == sign) }
}

// A model of a condition, for readings that are whole numbers.
pub fn is_met(condition: Condition, cell: Str) -> Bool {
  bound = condition.bound else return cell == condition.value
  (some(reading), some(limit)) = (cell.to_int(), condition.value.to_int()) else return false
  if bound is :below { reading < limit } else { reading >= limit }
}

// Cavity 3 is bad, above all with lot B. Cavity 1 is only bad at night.
pub fn handles() -> Dataset {
  dataset("shift,cavity,lot", [
    repeated("day,1,A", 0, 100),
    repeated("day,1,B", 0, 100),
    repeated("night,1,A", 8, 92),
    repeated("night,1,B", 8, 92),
    repeated("day,3,A", 10, 90),
    repeated("day,3,B", 40, 60),
    repeated("night,3,A", 10, 90),
    repeated("night,3,B", 40, 60),
  ])
}

// Ten parts a day for 20 days, and five with no date. Four a day are rejects from `first_bad` to
// the 17th.
pub fn march(first_bad: Int) -> List<Text> {
  var lines: List<Text> = [repeated("", 1, 4)]
  for day in 1..=20 {
    rejects = if first_bad <= day <= 17 { 4 } else { 0 }
    lines.push(repeated("2026-03-{day.zero_pad(2)}", rejects, 10 - rejects))
  }

  lines
}

// The same days, with enough undated parts to count in the ranking: 3 rejects in 30.
pub fn march_with_undated() -> List<Text> { march(13) + [repeated("", 2, 23)] }

// Numbers that text would put in another order, with two spellings of one.
pub fn gaps() -> List<Text> {
  [
    repeated("10", 10, 10),
    repeated("9.5", 5, 5),
    repeated("-2", 0, 20),
    repeated("9.50", 5, 5),
    repeated("9", 0, 20),
  ]
}

// Generated records use few values, so that their groups overlap.
pub table Value | text: Str {
  a             | "a"
  b             | "b"
  blank         | ""
  c             | "c"
}

pub type Few = Int where 0 <= it <= 6

// Some records that have the same three values.
pub data Part { values: [Value; 3], rejects: Few, passes: Few, has_no_result: Bool }

pub fn Part.value(self, factor: Size) -> Str { @values[factor].text }
pub fn Part.size(self) -> Int { @rejects + @passes + Int(@has_no_result) }

pub fn count(parts: [Part]) -> Tally {
  Tally {
    rejects: parts.sum(part => Int(part.rejects)),
    passes: parts.sum(part => Int(part.passes)),
    no_result: parts.count(part => part.has_no_result),
  }
}

pub fn of_parts(parts: [Part]) -> Dataset {
  var all = Records()
  for part in parts {
    values: List<Text> = part.values.map(value => copy value.text)
    all.grow_by(part.rejects, Frozen.of(Record { values, outcome: :reject }))
    all.grow_by(part.passes, Frozen.of(Record { values, outcome: :pass }))
    if part.has_no_result { all.push(Frozen.of(Record { values, outcome: :no_result })) }
  }

  Dataset { factors: ["lot", "shift", "cavity"], records: all }
}

// Two ordered factors and a plain one, whose comparisons often reverse. As text, 10 would be
// below 9.
pub fn tangled_readings(edit rng: random.Rng) -> Dataset {
  readings = ["", "-1", "2", "9", "10"]
  var lines = List<Text>()
  for _ in 0..12 {
    values = "{readings[rng.below(5)]},{rng.below(2)},{readings[rng.below(5)]}"
    lines.push(repeated(values, rng.below(7), rng.below(7)) + "{values},\n")
  }

  dataset("temp,press,gap", lines, ["temp", "gap"])
}

// Generated lists of parts seldom have a reversal, and these often do.
pub fn tangled_parts(edit rng: random.Rng) -> List<Part> {
  var parts = List<Part>()
  for _ in 0..8 {
    values = [Value.all[rng.below(3)], Value.all[rng.below(3)], Value.all[rng.below(2)]]
    has_no_result = rng.below(4) == 0
    parts.push(Part { values, rejects: rng.below(7), passes: rng.below(7), has_no_result })
  }

  parts
}

// Two lots whose comparison reverses in two shifts, with a few more parts in the other two.
pub fn crossed_parts(edit rng: random.Rng) -> List<Part> {
  var counts: List<(Value, Value, Few, Few)> = [
    (:a, :a, 6, 3),
    (:a, :b, 0, 3),
    (:b, :a, 3, 0),
    (:b, :b, 1, 6),
  ]
  for lot in [Value.a, :b] {
    for shift in [Value.c, :blank] { counts.push((lot, shift, rng.below(4), rng.below(4))) }
  }

  counts.map(((lot, shift, rejects, passes)) => {
    Part { values: [lot, shift, :a], rejects, passes, has_no_result: false }
  })
}

// Charig's kidney stones, as presses. The new one is better on each finish, and worse overall.
pub fn paradox() -> List<Text> {
  [
    repeated("old,satin", 36, 234),
    repeated("old,chrome", 25, 55),
    repeated("new,satin", 6, 81),
    repeated("new,chrome", 71, 192),
  ]
}

// The new press reverses against the old on plenty of records, and against the trial on few.
pub fn three_presses() -> List<Text> {
  [
    repeated("new,chrome", 20, 80),
    repeated("new,satin", 1, 39),
    repeated("old,chrome", 12, 28),
    repeated("old,satin", 10, 190),
    repeated("trial,chrome", 1, 1),
    repeated("trial,satin", 1, 19),
  ]
}

// The presses never ran at quite the same temperature, but their comparison reverses on either side
// of 221.
pub fn hot_presses() -> List<Text> {
  [
    repeated("new,201", 1, 39),
    repeated("new,221", 20, 80),
    repeated("old,202", 10, 190),
    repeated("old,222", 12, 28),
  ]
}

// The presses' comparison reverses in plant A, but not in plant B or over both.
pub fn two_plants() -> Dataset {
  in_a = paradox().map(text => text.lines().map(line => "A,{line}\n").join(""))
  in_b = [
    repeated("B,old,satin", 100, 100),
    repeated("B,old,chrome", 100, 100),
    repeated("B,new,satin", 10, 190),
    repeated("B,new,chrome", 10, 190),
  ]
  dataset("plant,press,finish", in_a + in_b)
}

// The text's words with one space between them, so that padding and wrapping make no difference.
pub fn squeezed(text: Str) -> Text { text.words().list().join(" ") }

pub const small_min_size = 5

// What the row for these parts should say.
pub fn row_text(name: Str, parts: [Part], is_warned: Bool) -> Text {
  counted = count(parts)
  var cells: List<Text> = [name]
  if counted.rejects + counted.passes < small_min_size { cells.push("(small)") }
  cells += counted.figures()
  if is_warned { cells.push("!") }
  if counted.no_result > 0 { cells.push("{counted.no_result}") }
  cells.join(" ")
}

// The G statistic as the textbooks give it, from each cell's count and its expected count.
pub fn g_by_model(tallies: [Tally]) -> F64 {
  rate = F64(tallies.sum(tally => tally.rejects)) / F64(tallies.sum(tally => tally.inspected()))
  var sum = 0.0
  for tally in tallies {
    for (count, share) in [(tally.rejects, rate), (tally.passes, 1.0 - rate)] {
      if count > 0 {
        sum += 2.0 * F64(count) * (F64(count) / (F64(tally.inspected()) * share)).ln()
      }
    }
  }

  sum
}

// The new press is better on chrome and on satin, and worse overall.
pub fn two_finishes() -> List<Text> { three_presses()[..4] }

// By n and press. The presses' comparison reverses on either side of 3, but the program cuts at 4.
pub fn uneven_presses() -> List<Text> {
  [
    repeated("1,old", 40, 160),
    repeated("2,new", 4, 36),
    repeated("3,new", 5, 95),
    repeated("4,old", 20, 20),
    repeated("5,new", 75, 25),
  ]
}
