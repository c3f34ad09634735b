import ./bookmarks { Condition }
import ./samples

test "a bookmark is told each --ordered that it lacks, and none that wouldn't help" {
  bookmark = Bookmark {
    conditions: ["temp", "temp", "gap"].map(column => Condition {
      column,
      value: "9",
      bound: :below,
    }),
  }

  (both, one) = (samples.dataset("temp,gap", ["1,1,pass\n"]), samples.dataset("temp", ["1,pass\n"]))
  layout = Layout { ordered_columns: ["TEMP"], missing_words: ["9"] }
  expect why_uncounted(bookmark, Layout {}, both)
    == "it needs --ordered temp, and it needs --ordered gap"
  expect why_uncounted(bookmark, layout, both) == "it needs --ordered gap"
  expect why_uncounted(bookmark, layout, one) is none
  expect why_uncounted(bookmark, Layout { ..layout, ignored_columns: ["gap"] }, one)
    == "gap is left out, and it needs --ordered gap"
}
