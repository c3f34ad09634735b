import ./samples

const lot = Condition { column: "lot", value: "A" }
const shift = Condition { column: "shift", value: "" }

test "a slice has one bookmark, whichever way it was reached" {
  var marks = List<Bookmark>()
  set(edit marks, samples.handles(), Bookmark { conditions: [lot] }, true)
  set(edit marks, samples.handles(), Bookmark { conditions: [lot, shift] }, true)
  set(edit marks, samples.handles(), Bookmark { conditions: [shift, lot] }, true)
  expect marks.size == 2

  set(edit marks, samples.handles(), Bookmark { conditions: [shift, lot] }, false)
  expect marks == [Bookmark { conditions: [lot] }]
}

test "bookmarks read back as they were saved" (marks: List<Bookmark>) {
  expect decode(encode(marks)) == marks
}

test "a bookmark with no bound is read and written as it was before there were bounds" {
  old_file = `{"bookmarks":[{"conditions":[{"column":"lot","value":"A"}]}]}`
  expect decode(old_file) == [Bookmark { conditions: [lot] }]
  expect encode(decode(old_file)) == json.pretty(old_file) + "\n"
}

test "a value and each side of it are different slices" {
  var marks = List<Bookmark>()
  bounds: List<Bound?> = [none, :below, :at_least]
  for bound in bounds {
    set(
      edit marks,
      samples.handles(),
      Bookmark { conditions: [Condition { column: "n", value: "1", bound }] },
      true,
    )
  }

  expect marks.size == 3
}

test "two spellings of a value are one slice only while its column is ordered" {
  marks = ["9.5", "9.50"].map(value => Bookmark { conditions: [Condition { column: "n", value }] })
  lines: List<Text> = ["9.5,9.5,pass\n"]
  expect distinct(marks, samples.dataset("n,gap", lines, ["gap"])) == marks

  ordered = samples.dataset("N,gap", lines, ["n"])
  expect distinct(marks, ordered) == marks[..1]

  // Both stay saved, for a window that doesn't order it.
  var saved = copy marks
  set(edit saved, ordered, Bookmark { conditions: [lot] }, each(true, false))
  expect saved[..2] == marks
}
