test "a bar shows the range, the rate and the baseline" {
  chart = Chart {
    columns: Columns.fitting([], 80),
    bar_width: 11,
    top_percent: 50,
    baseline: Tally { rejects: 5, passes: 95 },
  }

  expect chart.bar(Tally { rejects: 30, passes: 70 }) == " ┊  ──●──  "
  expect chart.bar(Tally { rejects: 1 }) == " ┊  ──────›"
  expect chart.bar(Tally { no_result: 1 }) == ""
}
