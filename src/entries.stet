// What the records say about each bookmark. The list and the evidence are both made from this.
import printf
import ./bookmarks { Bookmark }
import ./comparisons
import ./records { Dataset, Layout }
import ./rows
import ./slices { Choice, MinSize }
import ./survey { Survey, is_looked_up }

// `choices` is the bookmark's slice, or none if that can't be counted. The warnings are about how
// it compares with the other bookmarks.
pub data Entry {
  bookmark: Bookmark,
  choices: List<Choice>?,
  warnings: List<comparisons.BookmarkWarning>,
}

// There's an entry for each bookmark, with its slice and every warning that's due.
pub spec fn are_entries(
  entries: [Entry],
  saved: [Bookmark],
  dataset: Dataset,
  min_size: MinSize,
) -> Bool {
  bookmarked = entries.map(entry => entry.choices)
  entries.size == saved.size and every at, entry in entries {
    entry.bookmark == saved[at]
      and is_looked_up(entry.choices, entry.bookmark, dataset)
      and comparisons.has_firm_first(entry.warnings)
      and if entry.choices is some(own) {
        comparisons.has_all_among(entry.warnings, dataset, own, bookmarked, min_size)
      }
  }
}

pub fn entries_of(edit survey: Survey, saved: [Bookmark]) -> List<Entry> {
  claim identical(survey.dataset, old survey.dataset) and survey.min_size == old survey.min_size
  claim are_entries(result, saved, survey.dataset.value, survey.min_size)

  var bookmarked = List<List<Choice>?>()
  for done, bookmark in saved {
    invariant bookmarked.size == done
      and every at, choices in bookmarked { is_looked_up(choices, saved[at], survey.dataset.value) }

    bookmarked.push(survey.look_up(bookmark))
  }

  found = comparisons.find(edit survey, bookmarked)
  entries = List.filled_by(saved.size, at => Entry {
    bookmark: saved[at],
    choices: bookmarked[at],
    warnings: found[at],
  })

  prove identical(entries.map(entry => entry.choices), bookmarked)
  entries
}

// Says why a bookmark's slice can't be counted, if that's down to the options and not the records.
pub fn why_uncounted(bookmark: Bookmark, layout: Layout, dataset: Dataset) -> Text? {
  var reasons = List<Text>()
  if why_hidden(bookmark, layout) is some(reason) { reasons.push(reason) }

  // The option would be refused for a column that the file doesn't have.
  columns = dataset.factors + layout.ignored_columns
  for condition in bookmark.conditions {
    if condition.bound is not none
        and columns.any(column => records.same_name(column, condition.column))
        and not layout.orders(condition.column) {
      reasons.push_unique("it needs --ordered {printf.replace_control_chars(condition.column)}")
    }
  }

  if reasons.is_empty() { none } else { reasons.join(", and ") }
}

fn why_hidden(bookmark: Bookmark, layout: Layout) -> Text? {
  for condition in bookmark.conditions {
    column = printf.replace_control_chars(condition.column)
    if records.same_name(condition.column, layout.result_column) {
      return "{column} is read as the result"
    }

    if layout.ignores(condition.column) { return "{column} is left out" }

    is_blank = layout.is_missing(condition.value, layout.orders(condition.column))
    if condition.bound is none and condition.value != records.missing and is_blank {
      return "{rows.value_name(condition.value)} is read as blank"
    }
  }

  none
}
