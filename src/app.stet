// The state of the browser, and what the user can do to it. It knows nothing about the terminal.
import unicode
import ./bookmarks { Bookmark, name_choices }
import ./entries { Entry, are_entries, entries_of }
import ./order
import ./records { Dataset, Layout }
import ./slices { Breakdown, Choice, MinSize, is_reversed }
import ./survey { Outline, Survey, is_looked_up, is_outline }
import ./trail { Trail, arrives, leads_to, stays }
import ./warnings { Warning }

// Where the records came from, and how they were read. The name has no folder.
pub data Source { file_name: Text, sha256: Text, layout: Layout }

// What fills the screen. The warnings are about the selected factor. Each entry that can be
// counted has an outline in the same place.
pub type Page =
  | browser
  | warnings(Frozen<List<Warning>>)
  | bookmarks(entries: List<Entry>, outlines: List<Outline?>)

// `factor_row` is the selected factor. `value_row` is its selected value, or none if it isn't open.
pub type App {
  pub readonly source: Source,
  pub readonly trail: Trail,
  pub factor_row: Size = 0,
  pub value_row: Size? = none,
  // What has been typed so far, while the user is being asked where to cut the selected factor.
  pub typed_cut: Text? = none,
  pub page: Page = :browser,
  pub bookmarks: List<Bookmark> = [],
  pub bookmark_row: Size = 0,
  // What the last key did, or why it couldn't.
  pub notice: Text = "",
  // It's kept, so that listing the bookmarks again only counts what's new.
  survey: Survey,
}
  claim identical(@survey.dataset, @trail.dataset) and @survey.min_size == @trail.min_size

pub fn App.new(take source: Source, take dataset: Dataset, min_size: MinSize) -> App {
  start = Trail.new(Frozen.of(dataset), min_size)
  App { source, survey: Survey.new(start), trail: start }
}

// The selected factor's groups.
pub fn App.breakdown(self) -> read Breakdown { @trail.breakdown(@factor_row) }

// Opens the selected factor, or goes into the slice of the selected value.
pub fn App.go_in(edit self) {
  claim if old @value_row is some(row) {
    leads_to(old @trail, old @factor_row, row, @trail.current.choices) and @value_row is none
  } else {
    identical(@trail, old @trail)
      and @factor_row == old @factor_row
      and (@value_row is none) == @trail.current.ranking.is_empty()
  }

  if @value_row is some(row) {
    @trail.descend(@factor_row, row)
    (@factor_row, @value_row) = (0, none)
  } else if not @trail.current.ranking.is_empty() {
    @value_row = 0
  }
}

// Undoes one `go_in`.
pub fn App.go_back(edit self) {
  // It leaves a slice with that slice's own row selected.
  claim if old @value_row is none and not (old @trail).current.choices.is_empty() {
    @value_row is some(row) and leads_to(@trail, @factor_row, row, (old @trail).current.choices)
  } else {
    stays(old @trail, @trail) and @factor_row == old @factor_row and @value_row is none
  }

  // A bookmark's own cut doesn't outlast the list of its rows.
  claim if old @value_row is not none { @trail.pinned is none }

  if @value_row is not none {
    @value_row = none
    @trail.unpin()
  } else if @trail.ascend() is some(step) {
    (@factor_row, @value_row) = (step.factor_row, step.value_row)
  }
}

// Cuts the selected factor where the user typed. If that's blank, the program chooses again.
pub fn App.cut_at(edit self, typed: Str) {
  claim if fails { identical(self, old self) }

  // The factor stays selected wherever it's now ranked, and stays open if it was.
  claim @breakdown().factor == (old self).breakdown().factor
    and (@value_row is none) == (old @value_row is none)

  // Its rows are those of the typed cut, which is measured like a plain factor.
  claim if succeeds and unicode.trim(typed) != "" {
    @breakdown().cut is some(cut)
      and order.is_equal(cut, unicode.trim(typed))
      and @breakdown().tried.is_empty()
  }

  factor = @breakdown().factor
  @trail.cut(factor, unicode.trim(typed))
  @factor_row = @trail.current.ranking.find_where(breakdown => breakdown.factor == factor)
    else panic("a cut leaves its factor in the ranking")
  if @value_row is not none { @value_row = 0 }

  // The ranking has each cut by hand that the trail has.
  proof slices.ranked_is_right(
    @trail.current.value, @trail.dataset.value, @trail.min_size, @factor_row,
  )
}

pub fn App.has_warnings(self) -> Bool {
  claim result
    == (@factor_row < @trail.current.ranking.size and match @value_row {
      some(row) => is_reversed(@breakdown(), row)
      none => any row in 0..@breakdown().groups.size { is_reversed(@breakdown(), row) }
    })

  if @trail.current.ranking.is_empty() { return false }
  breakdown = @breakdown()
  if @value_row is some(row) { return not breakdown.reversals[row].is_empty() }
  breakdown.reversals.any(listed => not listed.is_empty())
}

// Explains the warnings of the selected value or factor.
pub fn App.open_warnings(edit self) {
  claim @page is :warnings(listed)
    and listed.value == match @value_row {
      some(row) => warnings.of_group(@breakdown(), row)
      none => warnings.of_factor(@breakdown())
    }

  breakdown = @breakdown()
  @page = :warnings(Frozen.of(match @value_row {
    some(row) => warnings.of_group(breakdown, row)
    none => warnings.of_factor(breakdown)
  }))
}

// The slice of the selected value, or the current slice if no factor is open.
pub fn App.selected_slice(self) -> Bookmark {
  claim if @value_row is some(row) {
    name_choices(result.conditions, @trail.dataset.value, @trail.choices_with(@factor_row, row))
  } else {
    name_choices(result.conditions, @trail.dataset.value, @trail.current.choices)
  }

  choices = match @value_row {
    some(row) => @trail.choices_with(@factor_row, row)
    none => @trail.current.choices
  }

  Bookmark.of(@trail.dataset.value, choices)
}

// Takes the bookmarks that the file now has. If they're being listed, the list follows.
pub fn App.use_bookmarks(edit self, saved: [Bookmark]) {
  before = replace(edit @bookmarks, bookmarks.distinct(saved, @trail.dataset.value))
  if @page is :bookmarks(_, _) and @bookmarks != before { @open_bookmarks() }
}

pub fn App.is_bookmarked(self, choices: [Choice]) -> Bool {
  bookmarks.has(@bookmarks, @trail.dataset.value, Bookmark.of(@trail.dataset.value, choices))
}

pub fn App.entries(self) -> List<Entry> {
  claim are_entries(result, @bookmarks, @trail.dataset.value, @trail.min_size)

  var survey = copy @survey
  entries_of(edit survey, @bookmarks)
}

pub fn App.open_bookmarks(edit self) {
  claim @page is :bookmarks(entries, outlines)
    and are_entries(entries, @bookmarks, @trail.dataset.value, @trail.min_size)
    and outlines.size == entries.size
    and every at, entry in entries {
      match entry.choices {
        some(choices) => outlines[at] is some(own)
          and is_outline(own, choices, @trail.dataset.value, @trail.min_size)
        none => outlines[at] is none
      }
    }

  entries = entries_of(edit @survey, @bookmarks)
  var outlines = List<Outline?>()
  for entry in entries {
    outlines.push(if entry.choices is some(choices) { @survey.outline(choices) } else { none })
  }

  @page = :bookmarks(entries, outlines)
}

// Opens a bookmark's slice, if it can be counted.
pub fn App.jump_to(edit self, bookmark: Bookmark) {
  claim any found: List<Choice>? {
    is_looked_up(found, bookmark, @trail.dataset.value) and match found {
      some(choices) =>
        arrives(old @trail, choices, @trail) and @value_row is none and @page is :browser
      none => identical(@trail, old @trail) and identical(@page, old @page)
    }
  }

  choices = @survey.look_up(bookmark) else return
  @trail = @trail.follow(choices)
  (@factor_row, @value_row) = (0, none)
  @page = :browser
}
