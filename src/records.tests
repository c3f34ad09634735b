fn outcomes(text: Str, layout: Layout = Layout {}) -> List<Outcome> {
  parse(text, layout).records.map(record => record.outcome)
}

fn values(text: Str, layout: Layout = Layout {}) -> List<Text> {
  parse(text, layout).records.map(record => record.values.join("|"))
}

test "every column but the result is a factor" {
  text = "cavity, Result ,shift\n1,pass,day\n2,fail,night\n"
  expect parse(text).factors == ["cavity", "shift"]
  expect values(text) == ["1|day", "2|night"]
  expect outcomes(text) == [:pass, :reject]
}

test "a spreadsheet's export is read as it is" {
  text = "\u{feff}lot;;result\r\n\"A;1\";x;OK\r\n B\u{a0};y;NOK\r\n;;\r\n"
  expect parse(text).factors == ["lot", "column 2"]
  expect values(text) == ["A;1|x", "B|y"]
  expect outcomes(text) == [:pass, :reject]
}

test "a record with a blank cell is kept" {
  text = "lot,result\n ,fail\nA,\n"
  expect values(text) == ["", "A"]
  expect outcomes(text) == [:reject, :no_result]
}

// The claims take these words from the code's own lists.
test "each usual word means what the README says" {
  for word in "pass passed ok good accept accepted".words() {
    expect outcomes("lot,result\nA,{word}\n") == [:pass]
  }

  for word in "fail failed reject rejected nok ng bad scrap".words() {
    expect outcomes("lot,result\nA,{word}\n") == [:reject]
  }
}

test "the user's words come before the usual ones" {
  layout = Layout {
    result_column: "verdict",
    pass_words: ["0"],
    reject_words: ["1", "OK"],
    missing_words: ["n/a"],
  }

  text = "lot,verdict\nN/A,0\nA,1\nA,ok\nA,n/a\nA,good\n"
  expect outcomes(text, layout) == [:pass, :reject, :reject, :no_result, :pass]
  expect values(text, layout)[0] == missing
}

test "a blank result is a pass only if the user says so" {
  text = "lot,result\nA,\nA,fail\n"
  expect outcomes(text) == [:no_result, :reject]
  expect outcomes(text, Layout { pass_words: [""] }) == [:pass, :reject]
}

test "a row of blanks is never a record, and a line of spaces is refused" {
  expect outcomes("lot,result\n,fail\n,\n", Layout { pass_words: [""] }) == [:reject]
  expect parse("lot,result\nA,pass\n  \n") fails csv.ParseError { line: 3, kind: :wrong_cell_count }
}

test "two ditto marks join their rows, and values that only look alike stay apart" {
  expect outcomes("lot,result\n\",fail\n\",pass\n") == [:pass]
  expect values("lot,result\n\u{fc},pass\nu\u{308},pass\n") == ["\u{fc}", "u\u{308}"]
}

test "an ignored column is no factor" {
  layout = Layout { ignored_columns: ["Serial"] }
  expect values("serial,lot,result\n1,A,pass\n", layout) == ["A"]
  expect parse("lot,result\nA,pass\n", layout) fails Problem.no_column_to_ignore("Serial")
}

test "equal values of an ordered column are spelled as the file first has them" {
  layout = Layout { ordered_columns: ["GAP", "date", "gap"], missing_words: ["n/a"] }
  text = """
    result,lot,gap,date
    pass,9.5,,n/a
    pass,9.5,9.50,2026-03-01 00:00
    fail,9.50,9.5,2026-03-01
    ,9.50,0,2026-03-01T00:01
    """
  expect values(text, layout) == [
    "9.5||",
    "9.5|9.50|2026-03-01 00:00",
    "9.50|9.50|2026-03-01 00:00",
    "9.50|0|2026-03-01T00:01",
  ]
}

test "a missing number or date covers its other spellings, in an ordered column alone" {
  // Each item has the spellings of one value, between bars.
  readings: List<Text> = each(
    ["-999|-999.0|-0999.00", "999|+999.0", "0|-0|0.00", "-99.9"],
    ["1900-01-01|1900-01-01 00:00|1900-01-01T00:00:00", "1900-01-01 00:01|1900-01-01T00:01:00"],
  )
  cells = readings.flat_map(spellings => spellings.split('|').map(cell => Text(cell)))
  text = "n,lot,result\n" + cells.map(cell => "{cell},{cell},pass\n").join("")
  for spellings in readings {
    for word in spellings.split('|') {
      for typed in [Text(word), " {word.lower_ascii()} "] {
        layout = Layout { ordered_columns: ["n"], missing_words: ["-", "", "999.", typed] }
        expect values(text, layout) == cells.map(cell => {
          own = readings.first_where(other => other.split('|').has(cell)) else panic("it's listed")
          ordered = if own == spellings { missing } else { own.cut('|').0 }
          "{ordered}|{if cell == word { missing } else { cell[..] }}"
        })
      }
    }
  }
}

test "a missing number doesn't set its column's kind, or change how a result is read" {
  layout = Layout { ordered_columns: ["date"], missing_words: ["0"] }
  expect values("date,result\n0.0,pass\n2026-03-01,pass\n", layout) == ["", "2026-03-01"]
  expect parse("date,result\n0.,pass\n", layout) fails Problem.unordered_cell(2, "date", "0.", none)
  expect parse("date,result\n2026-03-01,0.0\n", layout) fails Problem.unknown_result(2, "0.0")
}

test "an ordered column is all numbers or all dates, even where there's no result" {
  layout = Layout { ordered_columns: ["n"] }
  expect parse("n,result\n,pass\nx,pass\n", layout) fails Problem.unordered_cell(3, "n", "x", none)
  expect parse("n,result\n1,pass\n\n2026-03-01,\n", layout) fails Problem.unordered_cell(
    4,
    "n",
    "2026-03-01",
    some(:number),
  )
  expect values("n,result\n,pass\n", layout) == [""]
}

test "a file that can't be counted exactly is refused" {
  expect parse("lot,result\nA,pass\nA,rework\n") fails Problem.unknown_result(3, "rework")
  expect parse("lot,result\nA,pass\nA\n") fails csv.ParseError { line: 3, kind: :wrong_cell_count }
  expect parse("lot,Lot ,result\nA,B,pass\n") fails Problem.repeated_column("Lot")
  expect parse("lot,verdict\nA,pass\n") fails Problem.no_result_column("result")
  expect parse(each("", "lot,result\n")) fails Problem.no_records
  expect parse([0xff, 0xfe]) fails Problem.not_utf8
}

test "a damaged file is refused, or gives each record a value for each factor" (
  position: u8,
  new_byte: u8?,
) {
  var input = copy "lot,shift,result\r\n\"A,1\",day,pass\nB,,fail\n".bytes
  index = Int(position) % input.size
  if new_byte is some(byte) { input[index] = byte } else { input.truncate(index) }
  dataset = parse(input) catch _ { return }
  expect dataset.records.all(record => record.values.size == dataset.factors.size)
}

table Cell | written: Str    | value: Str {
  plain    | "A"             | "A"
  padded   | " b\u{a0}"      | "b"
  blank    | ""              | ""
  unknown  | "N/A"           | ""
  awkward  | "1,5;\"x\"|\ny" | "1,5;\"x\"|\ny"
}

table Verdict | written: Str | outcome: Outcome {
  passed      | "OK"         | :pass
  failed      | " Scrap"     | :reject
  blank       | ""           | :no_result
  unknown     | "n/a"        | :no_result
}

// The claims on `parse` would hold if it refused every file.
test "a well-formed file is accepted, whatever its separator and wherever its result is" (
  parts: List<(Cell, Cell, Verdict)>,
) {
  result_column = each(0..3)
  var lines: List<List<Text>> = [["lot", "shift"]], expected = List<Record>()
  lines[0].insert(result_column, "Result")
  for (lot, shift, verdict) in parts {
    var line: List<Text> = [lot.written, shift.written]
    line.insert(result_column, verdict.written)
    lines.push(line)
    if line.join("") != "" {
      expected.push(Record { values: [lot.value, shift.value], outcome: verdict.outcome })
    }
  }

  var writer = csv.Writer.for_programs(each(',', ';', '\t', '|'))
  for line in lines { writer.write_row(line) }

  text = writer.take_text()
  layout = Layout { missing_words: ["n/a"] }
  if expected.is_empty() {
    expect parse(text, layout) fails Problem.no_records
  } else {
    expect parse(text, layout).records.map(record => record.value) == expected
  }
}
