const lot = Condition { column: "lot", value: "A" }
const shift = Condition { column: "shift", value: "" }

test "a slice has one bookmark, whichever way it was reached" {
  var marks = List<Bookmark>()
  set(edit marks, Bookmark { conditions: [lot] }, true)
  set(edit marks, Bookmark { conditions: [lot, shift] }, true)
  set(edit marks, Bookmark { conditions: [shift, lot] }, true)
  expect marks.size == 2

  set(edit marks, Bookmark { conditions: [shift, lot] }, false)
  expect marks == [Bookmark { conditions: [lot] }]
}

test "bookmarks read back as they were saved" (marks: List<Bookmark>) {
  expect decode(encode(marks)) == marks
}
