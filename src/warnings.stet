// Puts a reversal into words, and lists the counts that show it.
import ./records { Dataset, Record }
import ./reversals { Reversal, Side }
import ./rows { Row }
import ./slices { Breakdown }
import ./tally { Tally }

// A reversal, and the position of the group that it belongs to.
pub data Warning { row: Size, reversal: Reversal }

// Those that rest on few records come last.
pub fn of_group(breakdown: Breakdown, row: Size) -> List<Warning> {
  breakdown.reversals[row]
    .map(reversal => Warning { row, reversal })
    .sorted_by(warning => Int(warning.reversal.extent))
}

// Two groups both have the reversal between them, and this lists it once, from the worse one.
pub fn of_factor(breakdown: Breakdown) -> List<Warning> {
  var found = List<Warning>()
  for row, listed in breakdown.reversals {
    for reversal in listed {
      warning = Warning { row, reversal }
      if reversal.rival is :rest or warning.looks_worse(breakdown) { found.push(warning) }
    }
  }

  found.sort_by(warning => Int(warning.reversal.extent))
  found
}

// One line for a factor in the ranking, or none if none of its comparisons reverses.
pub fn summary(dataset: Dataset, breakdown: Breakdown) -> Text? {
  var others = List<Size>(), is_thin = true
  for listed in breakdown.reversals {
    for reversal in listed {
      others.push_unique(reversal.within)
      if reversal.extent != :everywhere_thin { is_thin = false }
    }
  }

  if others.is_empty() { return none }
  names = others.sorted().map(factor => rows.factor_name(dataset, factor)).join(", and within ")
  "! A comparison reverses within {names}{caveat(is_thin)}."
}

fn caveat(is_thin: Bool) -> Str {
  if is_thin { " (on few records)" } else { "" }
}

fn Warning.is_rival(self, row: Int) -> Bool {
  if @reversal.rival is :group(rival) { row == rival } else { row != @row }
}

fn Warning.looks_worse(self, breakdown: Breakdown) -> Bool {
  rival = match @reversal.rival {
    :group(row) => breakdown.groups[row].tally
    :rest => Tally.of(@rival_records(breakdown))
  }

  breakdown.groups[@row].tally.is_worse_than(rival)
}

fn Warning.rival_records(self, breakdown: Breakdown) -> List<Frozen<Record>> {
  var found = List<Frozen<Record>>()
  for row, group in breakdown.groups {
    if @is_rival(row) { found.extend(group.records) }
  }

  found
}

fn Warning.names(self, breakdown: Breakdown) -> (Text, Text) {
  rival: Text = match @reversal.rival {
    :group(row) => rows.value_name(breakdown.groups[row].value)
    :rest => "the rest"
  }

  (rows.value_name(breakdown.groups[@row].value), rival)
}

pub fn Warning.sentence(self, dataset: Dataset, breakdown: Breakdown) -> Text {
  (own, rival) = @names(breakdown)
  (overall, inside) = if @looks_worse(breakdown) {
    ("worse", "better")
  } else {
    ("better", "worse")
  }

  within = rows.factor_name(dataset, @reversal.within)
  reversal = if @reversal.extent is :where_large {
    "isn't within any {within} where both have enough records"
  } else {
    "is {inside} within every {within} they share{caveat(@reversal.extent == :everywhere_thin)}"
  }

  "! {own} looks {overall} than {rival}, but {reversal}."
}

// Both sides overall, and then in each subgroup where they can be compared. Their other records are
// counted together at the end, so that the rows add up.
pub fn Warning.table(self, breakdown: Breakdown, min_size: Int) -> List<Row> {
  own = Side.of(breakdown.groups[@row].records, @reversal.within)
  rival = Side.of(@rival_records(breakdown), @reversal.within)

  var sections: List<(Text, Tally, Tally)> = [("Overall", own.total, rival.total)]
  var own_left = own.total, rival_left = rival.total
  for value in own.parts.keys().sorted() {
    if not reversals.are_comparable(own.part(value), rival.part(value)) { continue }
    sections.push(("Within {rows.value_name(value)}", own.part(value), rival.part(value)))
    own_left = own_left.without(own.part(value))
    rival_left = rival_left.without(rival.part(value))
  }

  sections.push(("Elsewhere", own_left, rival_left))

  (own_name, rival_name) = @names(breakdown)
  sections.flat_map(
    ((place, own_tally, rival_tally)) => [
      rows.of_tally("{place}: {own_name}", own_tally, min_size),
      rows.of_tally("{place}: {rival_name}", rival_tally, min_size),
    ].filter(row => row.tally != Tally {})
  )
}
