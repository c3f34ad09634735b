import ./samples { repeated }

test "columns line up, whatever the script" {
  table_rows = [
    Row { name: "日本", tally: Tally { rejects: 30, passes: 970, no_result: 2 }, is_warned: true },
    Row { name: "B", tally: Tally { rejects: 1 }, is_small: true },
  ]
  columns = Columns.fitting(table_rows, 80)
  expect [columns.titles()][..] + table_rows.flat_map(row => columns.lines(row)) == [
    "             Rejects    Rate    95% range   No result",
    "日本         30/1000    3.0%     2.1-4.3% !         2",
    "B (small)        1/1  100.0%  20.6-100.0%            ",
  ]
}

test "a long name is kept whole, on a line of its own" {
  row = Row { name: "Hartwell zinc alloy 2026-000017", tally: Tally { passes: 20 } }
  expect Columns.fitting([row], 37).lines(row)
    == ["Hartwell zinc alloy 2026-000017", "          0/20    0.0%    0.0-16.2%  "]
}

test "a value can't pass for the missing one, or send the terminal a command" {
  expect value_name("") == "(missing)" and value_name("(missing)") == "\"(missing)\""
  expect value_name("a\x1b[2J\n") == "a\u{fffd}[2J\u{fffd}"
}

fn extreme_titles(min_size: slices.MinSize) -> List<Text> {
  lines = [
    repeated("awful", 3, 0),
    repeated("clean", 0, 4),
    repeated("fair", 2, 8),
    repeated("poor", 4, 6),
    repeated("good", 1, 19),
  ]
  breakdown = slices.analyze(samples.dataset("lot", lines), [], min_size).ranking[0]
  extremes(breakdown, min_size).map(row => row.title())
}

test "a small group is never called the worst or the best" {
  expect extreme_titles(3) == ["  worst: awful", "  best: clean"]
  expect extreme_titles(4) == ["  worst: poor", "  best: clean"]
  expect extreme_titles(10) == ["  worst: poor", "  best: good"]
  expect extreme_titles(11) == ["  largest: good"]
  expect extreme_titles(21) == ["  largest: good (small)"]
}
