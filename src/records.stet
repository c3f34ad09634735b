// Reads inspection records from CSV. One column has the result, and each of the others is a factor.
import csv
import unicode
import ./order { Kind, Scale }

pub type Outcome = pass | reject | no_result

// `values` has one for each factor.
pub data Record { values: List<Text>, outcome: Outcome }

// Slices share their records, so that opening one copies no text.
pub type Records = List<Frozen<Record>>

// `scales` has one for each ordered factor, by its position.
pub data Dataset { factors: List<Text>, records: Records, scales: Map<Size, Scale> = Map() }

pub fn Dataset.can_cut(self, factor: Size, value: Str) -> Bool {
  @scales.get(factor) is some(scale) and scale.can_place(value)
}

// How the records spell a value, which only differs if its factor is ordered.
pub fn Dataset.spelling(self, factor: Size, value: Str) -> Text {
  claim result == value or (order.is_equal(result, value) and @scales.has(factor))

  @scales.get(factor)?.spelling(value) else value
}

pub spec fn has_scale(dataset: Dataset, column: Str) -> Bool {
  any factor, _ in dataset.scales {
    dataset.factors.get(factor) is some(name) and is_same_name(name, column)
  }
}

pub fn Dataset.is_ordered(self, column: Str) -> Bool {
  claim result == has_scale(self, column)

  @scales.any((factor, _) => same_name(@factors[factor], column))
}

// The value of a factor whose cell was blank.
pub const missing: Str = ""

const pass_words = ["pass", "passed", "ok", "good", "accept", "accepted"]
const reject_words = ["fail", "failed", "reject", "rejected", "nok", "ng", "bad", "scrap"]

// How to read a file. Names and words are compared whatever their case.
pub data Layout {
  result_column: Text = "result",
  ignored_columns: List<Text> = [],
  ordered_columns: List<Text> = [],
  // These come before the usual words.
  pass_words: List<Text> = [],
  reject_words: List<Text> = [],
  missing_words: List<Text> = [],
}

pub type Problem =
  | not_utf8
  | no_records
  | no_result_column(name: Text)
  | no_column_to_ignore(name: Text)
  | no_factor_to_order(name: Text)
  | repeated_column(name: Text)
  | unknown_result(line: Int, word: Text)
  | unordered_cell(line: Int, column: Text, cell: Text, expected: Kind?)

pub Problem is Shown {
  fn text(self) -> LogLine {
    match self {
      :not_utf8 => "it isn't UTF-8 text, so export it as CSV UTF-8"
      :no_records => "it has no records"
      :no_result_column(name) => "no column is named {name}, so name the result's with --result"
      :no_column_to_ignore(name) => "there's no column named {name} to ignore"
      :no_factor_to_order(name) => "there's no factor named {name} to order"
      :repeated_column(name) => "two columns are named {name}"
      :unknown_result(line, word) =>
        "line {line}: say what the result {word} means, with --pass, --reject or --missing"
      :unordered_cell(line, column, cell, expected) => match expected {
        some(:number) => "line {line}: {column} is ordered by number, but {cell} isn't a number"
        some(:date) =>
          "line {line}: {column} is ordered by date, but {cell} isn't a real date like 2026-10-19"
        none => "line {line}: {column} is ordered, but {cell} isn't a number or a real date like 2026-10-19"
      }
    }
  }
}

// It's never none. Being optional lets a proof use it on names that the code never compares.
fn key_of(name: Str) -> Text? { unicode.name_key(name) }

pub spec fn is_same_name(first: Str, second: Str) -> Bool { key_of(first) == key_of(second) }

pub fn same_name(first: Str, second: Str) -> Bool {
  claim result == is_same_name(first, second)

  key_of(first) == key_of(second)
}

pub spec fn are_distinct_names(names: [Text]) -> Bool {
  every i, first in names {
    every j, second in names { i == j or not is_same_name(first, second) }
  }
}

spec fn is_among(name: Str, names: [Text]) -> Bool {
  any other in names { is_same_name(other, name) }
}

pub spec fn is_blank_to(layout: Layout, cell: Str) -> Bool {
  cell == "" or is_among(cell, layout.missing_words)
}

// Whether the cell is the number or date that one of the user's words is. As with any word, case
// and spaces around it don't matter.
fn is_reading_of(word: Str, cell: Str) -> Bool {
  order.is_same_reading(unicode.trim(word).upper_ascii(), cell)
}

pub spec fn is_blank_reading_to(layout: Layout, cell: Str) -> Bool {
  opaque
  any word in layout.missing_words { is_reading_of(word, cell) }
}

// The user's words come first. After them, a blank is no result, and so never a pass or a reject.
spec fn means(layout: Layout, cell: Str, outcome: Outcome) -> Bool {
  is_own_pass = is_among(cell, layout.pass_words)
  is_own_reject = not is_own_pass and is_among(cell, layout.reject_words)
  is_usual = not is_own_pass and not is_own_reject and not is_blank_to(layout, cell)
  match outcome {
    :pass => is_own_pass or (is_usual and key_of(cell) is some(key) and pass_words.has(key))
    :reject => is_own_reject or (is_usual and key_of(cell) is some(key) and reject_words.has(key))
    :no_result => not is_own_pass and not is_own_reject and not is_usual
  }
}

// A blank or one of the user's words is missing. In an ordered column, so is any spelling of one.
pub fn Layout.is_missing(self, cell: Str, is_in_ordered: Bool) -> Bool {
  claim result == (is_blank_to(self, cell) or (is_in_ordered and is_blank_reading_to(self, cell)))

  cell.is_empty()
    or @missing_words.any(
      word => same_name(word, cell) or (is_in_ordered and is_reading_of(word, cell))
    )
}

pub fn Layout.ignores(self, column: Str) -> Bool {
  @ignored_columns.any(name => same_name(name, column))
}

pub fn Layout.orders(self, column: Str) -> Bool {
  @ordered_columns.any(name => same_name(name, column))
}

// Returns none for a word that it doesn't know, since a guess would change the counts.
fn Layout.outcome(self, cell: Str) -> Outcome? {
  claim every outcome: Outcome { (result == outcome) == means(self, cell, outcome) }

  if @pass_words.any(word => same_name(word, cell)) { return :pass }
  if @reject_words.any(word => same_name(word, cell)) { return :reject }
  if @is_missing(cell, is_in_ordered: false) { return :no_result }

  key = try key_of(cell)
  if pass_words.has(key) { :pass } else if reject_words.has(key) { :reject } else { none }
}

spec fn are_names_of(names: [Text], header: [Text]) -> Bool {
  names.size == header.size and every column, cell in header {
    unicode.trim(cell) == "" or names[column] == unicode.trim(cell)
  }
}

fn column_names(header: [Text]) -> List<Text> {
  claim if succeeds { are_names_of(result, header) and are_distinct_names(result) }

  var names = List<Text>(), keys = Set<Text?>()
  for column, cell in header {
    invariant every name in names { keys.has(key_of(name)) }

    title = unicode.trim(cell)
    name: Text = if title.is_empty() { "column {column + 1}" } else { title }
    if not keys.add(key_of(name)) { fail Problem.repeated_column(name) }
    names.push(name)
  }

  names
}

// Where the result and each factor are in a row.
data Columns { names: List<Text>, outcome: Size, factors: List<Size> }

// Every column is a factor, in the file's order, unless it's the result's or is ignored.
spec fn are_columns_of(columns: Columns, header: [Text], layout: Layout) -> Bool {
  names = columns.names
  are_names_of(names, header)
    and are_distinct_names(names)
    and names.get(columns.outcome) is some(name)
    and is_same_name(name, layout.result_column)
    and (every column in columns.factors { column < names.size })
    and (every later in 0..columns.factors.size {
      every earlier in 0..later { columns.factors[earlier] < columns.factors[later] }
    })
    and every column, other in names {
      columns.factors.has(column)
        == (column != columns.outcome and not is_among(other, layout.ignored_columns))
    }
}

fn Layout.columns(self, header: [Text]) -> Columns {
  claim if succeeds { are_columns_of(result, header, self) }

  names = column_names(header)
  outcome = names.find_where(name => same_name(name, @result_column))
    else fail Problem.no_result_column(@result_column)

  for ignored in @ignored_columns {
    if not names.any(name => same_name(name, ignored)) { fail Problem.no_column_to_ignore(ignored) }
  }

  factors = List
    .filled_by(names.size, column => Size(column))
    .filter(column => { column != outcome and not @ignores(names[column]) })

  Columns { names, outcome, factors }
}

// Just the factors that the user named have a scale.
spec fn are_scales_of(scales: Map<Size, Scale>, columns: Columns, layout: Layout) -> Bool {
  every factor, column in columns.factors {
    scales.has(factor) == is_ordered(column, columns, layout)
  }
}

spec fn is_ordered(column: Int, columns: Columns, layout: Layout) -> Bool {
  columns.names.get(column) is some(name) and is_among(name, layout.ordered_columns)
}

// An empty scale for each ordered factor.
fn Layout.scales(self, columns: Columns) -> Map<Size, Scale> {
  claim if succeeds { are_scales_of(result, columns, self) }

  var scales = Map<Size, Scale>()
  for ordered in @ordered_columns {
    if not columns.factors.any(column => same_name(ordered, columns.names[column])) {
      fail Problem.no_factor_to_order(ordered)
    }
  }

  for factor, column in columns.factors {
    if @orders(columns.names[column]) { scales[factor] = Scale.new() }
  }

  scales
}

spec fn is_filled(row: [Text]) -> Bool {
  any cell in row { unicode.trim(cell) != "" }
}

// In an ordered column, it may be another spelling of the same number or date, and no spelling of
// a missing one is a measurement.
spec fn is_value_of(value: Str, cell: Str, may_respell: Bool, layout: Layout) -> Bool {
  if is_blank_to(layout, cell) { return value == missing }
  if may_respell and is_blank_reading_to(layout, cell) { return value == missing }
  value == cell or (may_respell and value != missing and order.is_equal(value, cell))
}

// The record has this row's own result, and its own cell for each factor.
spec fn is_record_of(record: Record, row: [Text], columns: Columns, layout: Layout) -> Bool {
  opaque
  row.get(columns.outcome) is some(word)
    and means(layout, unicode.trim(word), record.outcome)
    and record.values.size == columns.factors.size
    and every factor, column in columns.factors {
      row.get(column) is some(cell)
        and is_value_of(
          record.values[factor],
          unicode.trim(cell),
          is_ordered(column, columns, layout),
          layout,
        )
    }
}

// Returns none for a row of blanks. Spreadsheets export the empty rows below a table that way.
fn Layout.record(
  self,
  columns: Columns,
  edit scales: Map<Size, Scale>,
  row: [Text],
  line: Int,
) -> Record? {
  proved require are_scales_of(scales, columns, self)
  claim if succeeds { are_scales_of(scales, columns, self) }
  claim if succeeds {
    if result is some(record) {
      is_filled(row) and is_record_of(record, row, columns, self)
    } else {
      not is_filled(row)
    }
  }

  cells = row.map(cell => unicode.trim(cell))
  if cells.all(cell => cell.is_empty()) { return none }

  outcome =
    @outcome(cells[columns.outcome]) else fail Problem.unknown_result(line, cells[columns.outcome])
  var values = List<Text>()
  values.reserve(columns.factors.size)
  for factor, column in columns.factors {
    invariant are_scales_of(scales, columns, self)
    invariant values.size == factor and every at, value in values {
      cells.get(columns.factors[at]) is some(done)
        and is_value_of(value, done, is_ordered(columns.factors[at], columns, self), self)
    }

    cell = cells[column]
    if @is_missing(cell, is_in_ordered: scales.has(factor)) {
      values.push(missing)
    } else if edit scales.get(factor) is some(scale) {
      spelling = scale.add(cell)
        else fail Problem.unordered_cell(line, columns.names[column], cell, scale.kind)
      values.push(spelling)
    } else {
      values.push(cell)
    }
  }

  Record { values, outcome }
}

// There's one record for each row that isn't blank, in the same order.
spec fn are_records_of(
  records: [Frozen<Record>],
  rows: [List<Text>],
  columns: Columns,
  layout: Layout,
) -> Bool {
  filled = rows.filter(row => is_filled(row))
  records.size == filled.size
    and every at, record in records { is_record_of(record.value, filled[at], columns, layout) }
}

// `rows` has the cells that the CSV standard finds in `text`.
spec fn are_rows_of(rows: [List<Text>], text: [u8], separator: u8) -> Bool {
  cells = csv.table_of(text, separator)
  rows.size == cells.size and every at, row in rows { is_spelled(row, cells[at]) }
}

spec fn is_spelled(row: [Text], cells: [List<u8>]) -> Bool {
  row.size == cells.size and every column, cell in row { cell.bytes == cells[column] }
}

fn Layout.records(
  self,
  columns: Columns,
  edit scales: Map<Size, Scale>,
  edit reader: csv.Reader,
) -> Records {
  proved require not reader.is_exact() and are_scales_of(scales, columns, self)
  claim if succeeds { are_scales_of(scales, columns, self) }
  claim if succeeds {
    every rows: List<List<Text>> {
      if are_rows_of(rows, (old reader).remaining(), (old reader).separator_byte()) {
        are_records_of(result, rows, columns, self)
      }
    }
  }

  spec text = reader.remaining()
  spec separator = reader.separator_byte()
  spec var done = 0
  var records = Records()
  while reader.next() {
    invariant not reader.is_exact() and reader.separator_byte() == separator
    invariant are_scales_of(scales, columns, self)
    invariant 0 <= done <= csv.table_of(text, separator).size
    invariant csv.table_of(text, separator)[done..] == csv.table_of(reader.remaining(), separator)
    invariant every rows: List<List<Text>> {
      if are_rows_of(rows, text, separator) { are_records_of(records, rows[..done], columns, self) }
    }

    prove done < csv.table_of(text, separator).size
      and is_spelled(reader.row, csv.table_of(text, separator)[done])
    prove every rows: List<List<Text>> {
      if are_rows_of(rows, text, separator) { identical(rows[done], reader.row) }
    }

    if @record(columns, edit scales, reader.row, reader.line) is some(record) {
      records.push(Frozen.of(record))
    }

    spec done += 1
  }

  records
}

// The first row names the columns, and the others are the records.
spec fn is_dataset_of(dataset: Dataset, rows: [List<Text>], layout: Layout) -> Bool {
  rows.size > 0 and any columns: Columns {
    are_columns_of(columns, rows[0], layout)
      and dataset.factors.size == columns.factors.size
      and (every factor, column in columns.factors {
        columns.names.get(column) == dataset.factors[factor]
      })
      and are_scales_of(dataset.scales, columns, layout)
      and are_records_of(dataset.records, rows[1..], columns, layout)
  }
}

pub fn parse(bytes: [u8], layout: Layout = Layout {}) -> Dataset {
  claim if succeeds {
    are_distinct_names(result.factors) and not result.records.is_empty()
  }

  claim if succeeds {
    bytes.utf8() is some(text) and every rows: List<List<Text>> {
      if are_rows_of(rows, csv.without_bom(text, true), csv.guess_separator(text)) {
        is_dataset_of(result, rows, layout)
      }
    }
  }

  text = bytes.utf8() else fail Problem.not_utf8
  if text.is_blank() { fail Problem.no_records }

  separator = csv.guess_separator(text)
  var reader = csv.named_reader(text, separator)
  spec body = csv.without_bom(text, true)
  spec header = reader.names
  spec rest = reader.remaining()
  columns = layout.columns(reader.names)
  prove header.size > 0
  prove csv.is_next_row(header, body, separator, false)
  prove csv.table_of(body, separator)
    == [csv.cells_of(csv.skip_to_record(body, false), separator)] + csv.table_of(rest, separator)
  prove is_spelled(header, csv.table_of(body, separator)[0])
  prove every rows: List<List<Text>> {
    if are_rows_of(rows, body, separator) {
      rows.size > 0 and identical(rows[0], header) and are_rows_of(rows[1..], rest, separator)
    }
  }

  var scales = layout.scales(columns)
  records = layout.records(columns, edit scales, edit reader)
  if records.is_empty() { fail Problem.no_records }
  Dataset { factors: columns.factors.map(column => columns.names[column]), records, scales }
}
