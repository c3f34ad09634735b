import ./samples { repeated }

test "each record is in the group of its value, and the missing value has a group" {
  dataset = samples.dataset("lot", [repeated("A", 1, 2), repeated("", 3, 0), "A,\n", "B,pass\n"])
  expect split(dataset.records, Division { factor: 0 }).map(group => (group.value, group.tally))
    == [
      ("A", Tally { rejects: 1, passes: 2, no_result: 1 }),
      ("", Tally { rejects: 3 }),
      ("B", Tally { passes: 1 }),
    ]
}

test "a cut puts its own value above it, and a missing value on neither side" {
  lines = [repeated("10", 1, 0), repeated("9", 0, 2), repeated("", 4, 0), "9.50,\n", "-20,pass\n"]
  parts = split(samples.dataset("gap", lines).records, Division { factor: 0, cut: "9.5" })
  expect parts.map(group => (group.value, group.tally)) == [
    (">=", Tally { rejects: 1, no_result: 1 }),
    ("<", Tally { passes: 3 }),
    ("", Tally { rejects: 4 }),
  ]
}

test "a small group is listed after the large ones, however bad its rate" {
  lines = [repeated("tiny", 2, 0), repeated("good", 0, 9), "unread,\n", repeated("bad", 2, 3)]
  var groups = split(samples.dataset("lot", lines).records, Division { factor: 0 })
  sort_worst_first(edit groups, 5)
  expect groups.map(group => group.value) == ["bad", "good", "tiny", "unread"]
}

test "groups with one rate go by their size, and then by their value" {
  lines = [repeated("c", 1, 2), "none,\n", repeated("a", 1, 2), repeated("b", 2, 4), "clean,pass\n"]
  var groups = split(samples.dataset("lot", lines).records, Division { factor: 0 })
  sort_worst_first(edit groups, 30)
  expect groups.map(group => group.value) == ["b", "a", "c", "clean", "none"]
}
