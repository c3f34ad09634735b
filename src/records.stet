// Reads inspection records from CSV. One column has the result, and each of the others is a factor.
import csv
import unicode

pub type Outcome = pass | reject | no_result

// `values` has one for each factor.
pub data Record { values: List<Text>, outcome: Outcome }

// Slices share their records, so that opening one copies no text.
pub type Records = List<Frozen<Record>>

pub data Dataset { factors: List<Text>, records: Records }

// The value of a factor whose cell was blank.
pub const missing: Str = ""

const pass_words = ["pass", "passed", "ok", "good", "accept", "accepted"]
const reject_words = ["fail", "failed", "reject", "rejected", "nok", "ng", "bad", "scrap"]

// How to read a file. Names and words are compared whatever their case.
pub data Layout {
  result_column: Text = "result",
  ignored_columns: List<Text> = [],
  // These come before the usual words.
  pass_words: List<Text> = [],
  reject_words: List<Text> = [],
  missing_words: List<Text> = [],
}

pub type Problem =
  | not_utf8
  | no_records
  | no_result_column(name: Text)
  | no_column_to_ignore(name: Text)
  | repeated_column(name: Text)
  | unknown_result(line: Int, word: Text)

pub Problem is Shown {
  fn text(self) -> LogLine {
    match self {
      :not_utf8 => "it isn't UTF-8 text, so export it as CSV UTF-8"
      :no_records => "it has no records"
      :no_result_column(name) => "no column is named {name}, so name the result's with --result"
      :no_column_to_ignore(name) => "there's no column named {name} to ignore"
      :repeated_column(name) => "two columns are named {name}"
      :unknown_result(line, word) =>
        "line {line}: say what the result {word} means, with --pass, --reject or --missing"
    }
  }
}

// It's never none. Being optional lets a proof use it on names that the code never compares.
fn key_of(name: Str) -> Text? { unicode.name_key(name) }

pub spec fn is_same_name(first: Str, second: Str) -> Bool { key_of(first) == key_of(second) }

pub fn same_name(first: Str, second: Str) -> Bool {
  claim result == is_same_name(first, second)

  key_of(first) == key_of(second)
}

pub spec fn are_distinct_names(names: [Text]) -> Bool {
  every i, first in names {
    every j, second in names { i == j or not is_same_name(first, second) }
  }
}

fn Layout.is_missing(self, cell: Str) -> Bool {
  cell.is_empty() or @missing_words.any(word => same_name(word, cell))
}

// Returns none for a word that it doesn't know, since a guess would change the counts.
fn Layout.outcome(self, cell: Str) -> Outcome? {
  if @pass_words.any(word => same_name(word, cell)) { return :pass }
  if @reject_words.any(word => same_name(word, cell)) { return :reject }
  if @is_missing(cell) { return :no_result }

  key = unicode.name_key(cell)
  if pass_words.has(key) { :pass } else if reject_words.has(key) { :reject } else { none }
}

fn column_names(header: [Text]) -> List<Text> {
  var names = List<Text>(), keys = Set<Text>()
  for column, cell in header {
    title = unicode.trim(cell)
    name: Text = if title.is_empty() { "column {column + 1}" } else { title }
    if not keys.add(unicode.name_key(name)) { fail Problem.repeated_column(name) }
    names.push(name)
  }

  names
}

pub fn parse(bytes: [u8], layout: Layout = Layout {}) -> Dataset {
  text = bytes.utf8() else fail Problem.not_utf8
  if text.is_blank() { fail Problem.no_records }

  var reader = csv.named_reader(text, csv.guess_separator(text))
  names = column_names(reader.names)
  result_column = names.find_where(name => same_name(name, layout.result_column))
    else fail Problem.no_result_column(layout.result_column)

  var factor_columns = List.filled_by(names.size, column => column)
  factor_columns.retain(column => column != result_column)
  for ignored in layout.ignored_columns {
    ignored_column = names.find_where(name => same_name(name, ignored))
      else fail Problem.no_column_to_ignore(ignored)
    factor_columns.retain(column => column != ignored_column)
  }

  var records = Records()
  while reader.next() {
    cells = reader.row.map(cell => unicode.trim(cell))

    // Spreadsheets export the empty rows below a table as lines of commas.
    if cells.all(cell => cell.is_empty()) { continue }

    outcome = layout.outcome(cells[result_column])
      else fail Problem.unknown_result(reader.line, cells[result_column])
    values: List<Text> = factor_columns.map(column => {
      if layout.is_missing(cells[column]) { copy missing } else { copy cells[column] }
    })

    records.push(Frozen.of(Record { values, outcome }))
  }

  if records.is_empty() { fail Problem.no_records }
  Dataset { factors: factor_columns.map(column => names[column]), records }
}
