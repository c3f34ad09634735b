// Bookmarked slices are listed and printed together, so each invites a comparison with every other.
// The steps that led to them don't cover that, since they depend on the order of the choices.
import ./bookmarks { Bookmark }
import ./extents { Finding, holds_between }
import ./groups { Division, divide_alike }
import ./order
import ./paradox { needs_warning }
import ./records { Dataset }
import ./rows
import ./slices { Choice, MinSize, slice_of }
import ./survey { Survey }
import ./warnings

fn is_free(choices: [Choice], factor: Int) -> Bool {
  choices.all(choice => not choice.fixes(factor))
}

// Several cuts may have been tried in one factor, and no table shows them.
fn name_with_cut(dataset: Dataset, within: Division) -> Text {
  name = rows.division_name(dataset, within)
  if within.cut is some(cut) { "{name} (cut at {rows.value_name(cut)})" } else { name }
}

fn sentence(
  dataset: Dataset,
  own: [Choice],
  rival: [Choice],
  within: Division,
  found: Finding,
) -> Text {
  own_name = rows.bookmark_name(Bookmark.of(dataset, own))
  rival_name = rows.bookmark_name(Bookmark.of(dataset, rival))
  warnings.sentence(own_name, rival_name, name_with_cut(dataset, within), found)
}

// One bookmark reverses against another. `rival` is that one's position among the bookmarks.
pub data BookmarkWarning { rival: Size, within: Division, finding: Finding, sentence: Text }

// The records bear out the warning's reversal, and its sentence is the one for these two slices.
spec fn is_about(
  warning: BookmarkWarning,
  dataset: Dataset,
  own: [Choice],
  rival: [Choice],
  min_size: Int,
) -> Bool {
  opaque
  holds_between(
    warning.finding,
    slice_of(dataset, own),
    slice_of(dataset, rival),
    warning.within,
    min_size,
  )
    and sentence(dataset, own, rival, warning.within, warning.finding) returns _
    and sentence(dataset, own, rival, warning.within, warning.finding) == warning.sentence
}

spec fn neither_fixes(own: [Choice], rival: [Choice], factor: Int) -> Bool {
  (every choice in own { choice.factor != factor or choice.bound is not none })
    and every choice in rival { choice.factor != factor or choice.bound is not none }
}

// A bound that no record has may be spelled another way in each bookmark.
fn is_same_cut(first: Division, second: Division) -> Bool {
  claim result
    == (divide_alike(first, second) and (first == second or are_of_one_kind(first, second)))

  (some(cut), some(other)) = (first.cut, second.cut) else return first == second
  first.factor == second.factor and (cut == other or order.is_same_reading(cut, other))
}

// This is true of any two cuts in one factor, since it's only cut at values of its own kind.
spec fn are_of_one_kind(first: Division, second: Division) -> Bool {
  first.cut is some(cut)
    and second.cut is some(other)
    and order.kind_of(cut) is some(kind)
    and order.kind_of(other) == kind
}

fn is_among(choice: Choice, others: [Choice]) -> Bool {
  others.any(other => {
    other.group_value() == choice.group_value() and is_same_cut(other.division(), choice.division())
  })
}

// The conditions that two slices share.
fn in_common(own: [Choice], rival: [Choice]) -> List<Choice> {
  own.filter(choice => is_among(choice, rival))
}

fn have_same_bounds(own: [Choice], rival: [Choice], factor: Int) -> Bool {
  own.all(choice => choice.factor != factor or is_among(choice, rival))
    and rival.all(choice => choice.factor != factor or is_among(choice, own))
}

spec fn is_bookmarked_cut(within: Division, bookmarked: [List<Choice>?]) -> Bool {
  any slice in bookmarked {
    slice is some(choices) and any choice in choices {
      choice.bound is not none and divide_alike(choice.division(), within)
    }
  }
}

// The program cuts there in the slice of the conditions that the two share.
spec fn is_common_cut(
  within: Division,
  dataset: Dataset,
  own: [Choice],
  rival: [Choice],
  min_size: MinSize,
) -> Bool {
  in_common(own, rival) returns _
    and slices.is_program_division(within, dataset, in_common(own, rival), min_size)
}

// The two slices have to be compared within this division.
spec fn is_due(
  within: Division,
  dataset: Dataset,
  own: [Choice],
  rival: [Choice],
  bookmarked: [List<Choice>?],
  min_size: MinSize,
) -> Bool {
  opaque
  within.factor < dataset.factors.size
    and neither_fixes(own, rival, within.factor)
    and if within.cut is not none {
      dataset.scales.has(within.factor)
        and have_same_bounds(own, rival, within.factor)
        and (is_bookmarked_cut(within, bookmarked)
          or is_common_cut(within, dataset, own, rival, min_size))
    }
}

// There's a warning for each division that's due, if the two slices reverse within it.
spec fn has_all(
  listed: [BookmarkWarning],
  dataset: Dataset,
  own: [Choice],
  rival: [Choice],
  bookmarked: [List<Choice>?],
  min_size: MinSize,
) -> Bool {
  every within: Division {
    if is_due(within, dataset, own, rival, bookmarked, min_size)
        and needs_warning(slice_of(dataset, own), slice_of(dataset, rival), within, min_size) {
      any warning in listed {
        divide_alike(warning.within, within) and is_about(warning, dataset, own, rival, min_size)
      }
    }
  }
}

// The same against each of the bookmarked slices.
pub spec fn has_all_among(
  listed: [BookmarkWarning],
  dataset: Dataset,
  own: [Choice],
  bookmarked: [List<Choice>?],
  min_size: MinSize,
) -> Bool {
  opaque
  every other in bookmarked {
    if other is some(rival) { has_all(listed, dataset, own, rival, bookmarked, min_size) }
  }
}

// The list of bookmarks draws only the first warning, so it's on few records only if they all are.
pub spec fn has_firm_first(listed: [BookmarkWarning]) -> Bool {
  if listed.first() is some(first) and first.finding.extent.is_thin() {
    every warning in listed { warning.finding.extent.is_thin() }
  }
}

spec fn has_like(divisions: [Division], wanted: Division) -> Bool {
  any division in divisions { divide_alike(division, wanted) }
}

// The first spelling of a cut stays.
fn add_once(edit divisions: List<Division>, more: [Division]) {
  claim every wanted: Division {
    if has_like(old divisions, wanted) or has_like(more, wanted) { has_like(divisions, wanted) }
  }

  for division in more {
    if not divisions.any(other => is_same_cut(other, division)) { divisions.push(division) }
  }
}

// The bookmarked slices, and every cut that one of them has as a bound.
type Bookmarked { slices: List<List<Choice>?>, cuts: List<Division> }
  claim every within: Division {
    if is_bookmarked_cut(within, @slices) { has_like(@cuts, within) }
  }

fn Bookmarked.of(bookmarked: [List<Choice>?]) -> Bookmarked {
  claim result.slices == bookmarked

  var found = List<Division>()
  for slice in bookmarked {
    bounds = (slice else continue).filter(choice => choice.bound is not none)
    add_once(edit found, bounds.map(choice => choice.division()))
  }

  Bookmarked { slices: bookmarked, cuts: found }
}

// What two slices are compared within, in the file's order.
fn divisions_between(
  edit survey: Survey,
  own: [Choice],
  rival: [Choice],
  bookmarked: Bookmarked,
) -> List<Division> {
  claim identical(survey.dataset, old survey.dataset) and survey.min_size == old survey.min_size
  claim every within: Division {
    if is_due(within, survey.dataset.value, own, rival, bookmarked.slices, survey.min_size) {
      has_like(result, within)
    }
  }

  var found = List<Division>()
  for factor in 0..survey.dataset.factors.size {
    found += divisions_in_factor(edit survey, factor, own, rival, bookmarked)
  }

  found
}

// The factor's single values, and then its cuts.
fn divisions_in_factor(
  edit survey: Survey,
  factor: Size,
  own: [Choice],
  rival: [Choice],
  bookmarked: Bookmarked,
) -> List<Division> {
  claim identical(survey.dataset, old survey.dataset) and survey.min_size == old survey.min_size
  claim every within: Division {
    if within.factor == factor
        and is_due(within, survey.dataset.value, own, rival, bookmarked.slices, survey.min_size) {
      has_like(result, within)
    }
  }

  if not is_free(own, factor) or not is_free(rival, factor) { return [] }

  var found: List<Division> = [Division { factor }]
  if survey.dataset.scales.has(factor) and have_same_bounds(own, rival, factor) {
    candidates = bookmarked.cuts + survey.divisions(in_common(own, rival))
    cuts = candidates.filter(cut => cut.factor == factor)

    prove every within: Division {
      if is_common_cut(within, survey.dataset.value, own, rival, survey.min_size) {
        has_like(candidates, within)
      }
    }

    add_once(edit found, cuts)
  }

  found
}

// `position` is the rival's place among the bookmarks.
fn compare(
  edit survey: Survey,
  own: [Choice],
  rival: [Choice],
  position: Size,
  within: Division,
) -> BookmarkWarning? {
  claim identical(survey.dataset, old survey.dataset) and survey.min_size == old survey.min_size
  claim if result is some(warning) {
    warning.within == within
      and is_about(warning, survey.dataset.value, own, rival, survey.min_size)
  } else {
    not needs_warning(
      slice_of(survey.dataset.value, own),
      slice_of(survey.dataset.value, rival),
      within,
      survey.min_size,
    )
  }

  (own_members, rival_members) = (survey.members(own), survey.members(rival))
  (own_side, rival_side) = (survey.side(own, within), survey.side(rival, within))
  finding = try extents.between(
    own_side.value, own_members.value, rival_side.value, rival_members.value, within,
    survey.min_size,
  )
  words = sentence(survey.dataset.value, own, rival, within, finding)
  BookmarkWarning { rival: position, within, finding, sentence: words }
}

fn against(
  edit survey: Survey,
  own: [Choice],
  rival: [Choice],
  position: Size,
  bookmarked: Bookmarked,
) -> List<BookmarkWarning> {
  claim identical(survey.dataset, old survey.dataset) and survey.min_size == old survey.min_size
  claim has_all(result, survey.dataset.value, own, rival, bookmarked.slices, survey.min_size)

  // This saves looking for the slice's own cuts.
  if own == rival { return [] }

  spec dataset = survey.dataset.value
  spec min_size = survey.min_size
  divisions = divisions_between(edit survey, own, rival, bookmarked)
  var found = List<BookmarkWarning>()
  for done, division in divisions {
    invariant every within: Division {
      if has_like(divisions[..done], within)
          and needs_warning(slice_of(dataset, own), slice_of(dataset, rival), within, min_size) {
        any warning in found {
          divide_alike(warning.within, within) and is_about(warning, dataset, own, rival, min_size)
        }
      }
    }

    proof paradox.spelling_is_ignored(
      slice_of(dataset, own),
      slice_of(dataset, rival),
      division,
      min_size,
    )
    if compare(edit survey, own, rival, position, division) is some(warning) { found.push(warning) }
  }

  found
}

// One slice's warnings about the bookmarked ones, with those that rest on few records last. A
// bookmark that can't be counted is none, and is passed over.
fn against_each(
  edit survey: Survey,
  own: [Choice],
  bookmarked: Bookmarked,
) -> List<BookmarkWarning> {
  claim identical(survey.dataset, old survey.dataset) and survey.min_size == old survey.min_size
  claim has_firm_first(result)
  claim has_all_among(result, survey.dataset.value, own, bookmarked.slices, survey.min_size)

  var found = List<BookmarkWarning>()
  for position, other in bookmarked.slices {
    invariant every earlier in bookmarked.slices[..position] {
      if earlier is some(rival) {
        has_all(found, survey.dataset.value, own, rival, bookmarked.slices, survey.min_size)
      }
    }

    if other is some(rival) {
      found += against(edit survey, own, rival, position, bookmarked)
    }
  }

  found.sorted_by(warning => warning.finding.extent.rank())
}

// Returns each slice's warnings about the others.
pub fn find(edit survey: Survey, bookmarked: [List<Choice>?]) -> List<List<BookmarkWarning>> {
  claim identical(survey.dataset, old survey.dataset) and survey.min_size == old survey.min_size
  claim every listed in result { has_firm_first(listed) }
  claim result.size == bookmarked.size and every at, slice in bookmarked {
    if slice is some(own) {
      has_all_among(result[at], (old survey).dataset.value, own, bookmarked, old survey.min_size)
    }
  }

  rivals = Bookmarked.of(bookmarked)
  var found = List<List<BookmarkWarning>>()
  for slice in bookmarked {
    found.push(if slice is some(own) { against_each(edit survey, own, rivals) } else { [] })
  }

  found
}
