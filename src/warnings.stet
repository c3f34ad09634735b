// Puts a reversal into words, and lists the counts that show it.
import ./extents { Finding }
import ./groups { Division }
import ./paradox { needs_warning }
import ./records { Dataset, Record }
import ./reversals { Reversal }
import ./rows { Row }
import ./sides
import ./slices { Analysis, Breakdown }
import ./tally { Tally }

// A reversal, and the position of the group that it belongs to.
pub data Warning { row: Size, reversal: Reversal }

// Those that rest on few records come last.
pub fn of_group(breakdown: Breakdown, row: Size) -> List<Warning> {
  claim every warning in result {
    warning.row == row and breakdown.reversals[row].has(warning.reversal)
  }

  claim every reversal in breakdown.reversals[row] { result.has(Warning { row, reversal }) }
  claim if result.first() is some(first) and first.reversal.extent.is_thin() {
    every reversal in breakdown.reversals[row] { reversal.extent.is_thin() }
  }

  breakdown.reversals[row]
    .map(reversal => Warning { row, reversal })
    .sorted_by(warning => warning.reversal.extent.rank())
}

// Two groups both have the reversal between them, and this lists it once, from the worse one.
pub fn of_factor(breakdown: Breakdown) -> List<Warning> {
  claim every warning in result {
    warning.row < breakdown.reversals.size
      and breakdown.reversals[warning.row].has(warning.reversal)
  }

  claim every row, listed in breakdown.reversals {
    every reversal in listed {
      if reversal.rival is :rest or reversal.looks_worse { result.has(Warning { row, reversal }) }
    }
  }

  var found = List<Warning>()
  for row, listed in breakdown.reversals {
    for reversal in listed {
      if reversal.rival is :rest or reversal.looks_worse { found.push(Warning { row, reversal }) }
    }
  }

  found.sort_by(warning => warning.reversal.extent.rank())
  found
}

// One line for a factor in the ranking, or none if none of its comparisons reverses.
pub fn summary(dataset: Dataset, breakdown: Breakdown) -> Text? {
  claim (result is none) == every listed in breakdown.reversals { listed.is_empty() }
  claim if result is some(line) { line.starts_with("! A comparison reverses within ") }

  var others = List<Division>(), is_thin = true
  for listed in breakdown.reversals {
    for reversal in listed {
      others.push_unique(reversal.within)
      if not reversal.extent.is_thin() { is_thin = false }
    }
  }

  if others.is_empty() { return none }
  "! A comparison reverses {within_each(dataset, others)}{caveat(is_thin)}."
}

// One line that stands for several reversals on few records.
pub fn count_line(dataset: Dataset, thin: [Reversal]) -> Text {
  proved require thin.size >= 2 and every reversal in thin { reversal.extent.is_thin() }
  claim result.starts_with("! {thin.size} reversals within ")
    and result.ends_with(" (on few records).")

  var others = List<Division>()
  for reversal in thin { others.push_unique(reversal.within) }
  "! {thin.size} reversals {within_each(dataset, others)}{caveat(true)}."
}

// Names the factors in the file's order, with a range just after its factor.
fn within_each(dataset: Dataset, divisions: [Division]) -> Text {
  names = divisions
    .sorted_by(division => (division.factor, division.cut is not none))
    .map(division => rows.division_name(dataset, division))
  "within {names.join(", and within ")}"
}

fn caveat(is_thin: Bool) -> Str {
  if is_thin { " (on few records)" } else { "" }
}

fn Warning.is_rival(self, row: Int) -> Bool {
  if @reversal.rival is :group(rival) { row == rival } else { row != @row }
}

fn Warning.rival_records(self, breakdown: Breakdown) -> List<Frozen<Record>> {
  var found = List<Frozen<Record>>()
  for row, group in breakdown.groups {
    if @is_rival(row) { found.extend(group.records) }
  }

  found
}

fn Warning.names(self, breakdown: Breakdown) -> (Text, Text) {
  rival: Text = match @reversal.rival {
    :group(row) => rows.group_name(breakdown, row)
    :rest => "the rest"
  }

  (rows.group_name(breakdown, @row), rival)
}

pub fn Warning.sentence(self, dataset: Dataset, breakdown: Breakdown) -> Text {
  spec own_name = rows.group_name(breakdown, @row)
  spec rival_name = if @reversal.rival is :group(row) {
    rows.group_name(breakdown, row)
  } else {
    Text("the rest")
  }

  claim result == sentence(
    own_name,
    rival_name,
    rows.division_name(dataset, @reversal.within),
    @reversal.finding(),
  )

  (own, rival) = @names(breakdown)
  sentence(own, rival, rows.division_name(dataset, @reversal.within), @reversal.finding())
}

pub fn sentence(own_name: Str, rival_name: Str, within_name: Str, found: Finding) -> Text {
  // It names the two sides and the other factor, and points the way that the reversal does.
  claim result.starts_with(
    if found.looks_worse {
      "! {own_name} looks worse than {rival_name}, but "
    } else {
      "! {own_name} looks better than {rival_name}, but "
    }
  )

  claim result.ends_with(match (found.extent, found.looks_worse) {
    (:everywhere, true) => "but is better within every {within_name} they share."
    (:everywhere, false) => "but is worse within every {within_name} they share."
    (:everywhere_thin, true) =>
      "but is better within every {within_name} they share (on few records)."
    (:everywhere_thin, false) =>
      "but is worse within every {within_name} they share (on few records)."
    (:where_known, true) => "but is better within every known {within_name} they share."
    (:where_known, false) => "but is worse within every known {within_name} they share."
    (:where_known_thin, true) =>
      "but is better within every known {within_name} they share (on few records)."
    (:where_known_thin, false) =>
      "but is worse within every known {within_name} they share (on few records)."
    (:where_large, _) => "but isn't within any {within_name} where both have enough records."
    (:where_large_known, _) =>
      "but isn't within any known {within_name} where both have enough records."
  })

  (overall, inside) = if found.looks_worse { ("worse", "better") } else { ("better", "worse") }

  ending = match found.extent {
    :everywhere | :everywhere_thin => "is {inside} within every {within_name} they share"
    :where_known | :where_known_thin => "is {inside} within every known {within_name} they share"
    :where_large => "isn't within any {within_name} where both have enough records"
    :where_large_known => "isn't within any known {within_name} where both have enough records"
  }

  "! {own_name} looks {overall} than {rival_name}, but {ending}{caveat(found.extent.is_thin())}."
}

// Both sides overall, and then in each subgroup where they can be compared. Their other records are
// counted together at the end, so that the rows add up.
pub fn Warning.table(self, analysis: Analysis, breakdown: Breakdown, min_size: Int) -> List<Row> {
  own = breakdown.groups[@row].records
  rival = @rival_records(breakdown)
  var sections: List<Section> = [
    Section { place: "Overall", own: Tally.of(own), rival: Tally.of(rival), is_warned: true },
  ]

  within = @reversal.within
  mixed = mixed_factors(analysis)
  others = analysis.divisions.filter(
    other => mixed.has(other.factor) and other.factor != breakdown.factor and other != within
  )
  own_parts = own.group_by(record => within.value_of(record.value))
  rival_parts = rival.group_by(record => within.value_of(record.value))
  var compared = Set<Text>()
  for value in own_parts.keys().sorted() {
    own_part = own_parts.get(value) else panic("it's one of the keys")
    rival_part = rival_parts.get(value) else continue
    if not sides.are_comparable(Tally.of(own_part), Tally.of(rival_part)) { continue }
    compared.add(value)
    place = "Within {rows.part_name(within.cut, value)}"
    sections.push(Section.of(place, own_part, rival_part, others, min_size))
  }

  own_left = own.filter(record => not compared.has(within.value_of(record.value)))
  rival_left = rival.filter(record => not compared.has(within.value_of(record.value)))
  sections.push(Section.of("Elsewhere", own_left, rival_left, others, min_size))

  (own_name, rival_name) = @names(breakdown)
  sections
    .flat_map(
      section => [(own_name, section.own), (rival_name, section.rival)].map(
        ((name, counts)) => Row {
          ..rows.of_tally("{section.place}: {name}", counts, min_size),
          is_warned: section.is_warned,
        }
      )
    )
    .filter(row => row.tally != Tally {})
}

// A pair of rows in a warning's table.
data Section { place: Text, own: Tally, rival: Tally, is_warned: Bool }

// The pair is a comparison too, which may reverse again within one of the `others`.
fn Section.of(
  place: Str,
  own: [Frozen<Record>],
  rival: [Frozen<Record>],
  others: [Division],
  min_size: Int,
) -> Section {
  claim every other in others {
    if needs_warning(own, rival, other, min_size) { result.is_warned }
  }

  is_warned = others.any(other => extents.is_reversed_within(own, rival, other, min_size))
  Section { place, own: Tally.of(own), rival: Tally.of(rival), is_warned }
}

// Nothing reverses within a factor unless one of its values has both a reject and a pass. Passing
// over the others keeps a column of serial numbers cheap.
fn mixed_factors(analysis: Analysis) -> List<Size> {
  analysis.ranking.filter_map(breakdown => {
    if breakdown.groups.any(group => reversals.is_mixed(group.tally)) {
      breakdown.factor
    } else {
      none
    }
  })
}
