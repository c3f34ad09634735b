// What the records say about each bookmark. The list and the evidence are both made from this.
import ./bookmarks { Bookmark }
import ./comparisons
import ./records { Dataset }
import ./slices { Choice, MinSize }
import ./survey { Survey, is_looked_up }

// `choices` is the bookmark's slice, or none if that can't be counted. The warnings are about how
// it compares with the other bookmarks.
pub data Entry { bookmark: Bookmark, choices: List<Choice>?, warnings: List<comparisons.Warning> }

// There's an entry for each bookmark, with its slice and every warning that's due.
pub spec fn are_entries(
  entries: [Entry],
  saved: [Bookmark],
  dataset: Dataset,
  min_size: MinSize,
) -> Bool {
  bookmarked = entries.map(entry => entry.choices)
  entries.size == saved.size and every at, entry in entries {
    entry.bookmark == saved[at]
      and is_looked_up(entry.choices, entry.bookmark, dataset)
      and comparisons.has_firm_first(entry.warnings)
      and if entry.choices is some(own) {
        comparisons.has_all_among(entry.warnings, dataset, own, bookmarked, min_size)
      }
  }
}

pub fn entries_of(edit survey: Survey, saved: [Bookmark]) -> List<Entry> {
  claim identical(survey.dataset, old survey.dataset) and survey.min_size == old survey.min_size
  claim are_entries(result, saved, survey.dataset.value, survey.min_size)

  var bookmarked = List<List<Choice>?>()
  for done, bookmark in saved {
    invariant bookmarked.size == done
      and every at, choices in bookmarked { is_looked_up(choices, saved[at], survey.dataset.value) }

    bookmarked.push(survey.look_up(bookmark))
  }

  found = comparisons.find(edit survey, bookmarked)
  entries = List.filled_by(saved.size, at => Entry {
    bookmark: saved[at],
    choices: bookmarked[at],
    warnings: found[at],
  })

  prove identical(entries.map(entry => entry.choices), bookmarked)
  entries
}
