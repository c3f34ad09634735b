// Bookmarked slices are listed and printed together, so each invites a comparison with every other.
// The steps that led to them don't cover that, since they depend on the order of the choices.
import ./bookmarks { Bookmark }
import ./groups { Division }
import ./paradox { needs_warning }
import ./records { Dataset }
import ./reversals { Reversal, holds_between }
import ./rows
import ./slices { Choice, MinSize, slice_of }
import ./survey { Survey }
import ./warnings

fn is_free(choices: [Choice], factor: Int) -> Bool {
  choices.all(choice => not choice.fixes(factor))
}

fn sentence(dataset: Dataset, own: [Choice], rival: [Choice], reversal: Reversal) -> Text {
  own_name = rows.bookmark_name(Bookmark.of(dataset, own))
  rival_name = rows.bookmark_name(Bookmark.of(dataset, rival))
  warnings.sentence(dataset, own_name, rival_name, reversal)
}

pub data Warning { reversal: Reversal, sentence: Text }

// The records bear out the warning's reversal, and its sentence is the one for these two slices.
spec fn is_about(
  warning: Warning,
  dataset: Dataset,
  own: [Choice],
  rival: [Choice],
  min_size: Int,
) -> Bool {
  opaque
  holds_between(warning.reversal, slice_of(dataset, own), slice_of(dataset, rival), min_size)
    and sentence(dataset, own, rival, warning.reversal) returns _
    and sentence(dataset, own, rival, warning.reversal) == warning.sentence
}

spec fn neither_fixes(own: [Choice], rival: [Choice], factor: Int) -> Bool {
  (every choice in own { choice.factor != factor or choice.bound is not none })
    and every choice in rival { choice.factor != factor or choice.bound is not none }
}

// There's a warning for each factor that neither slice fixes, if they reverse within it.
spec fn has_all(
  listed: [Warning],
  dataset: Dataset,
  own: [Choice],
  rival: [Choice],
  min_size: MinSize,
) -> Bool {
  every factor in 0..dataset.factors.size {
    if neither_fixes(own, rival, factor)
        and needs_warning(
          slice_of(dataset, own),
          slice_of(dataset, rival),
          Division { factor },
          min_size,
        ) {
      any warning in listed {
        warning.reversal.within == Division { factor }
          and is_about(warning, dataset, own, rival, min_size)
      }
    }
  }
}

// The same against each of the bookmarked slices.
pub spec fn has_all_among(
  listed: [Warning],
  dataset: Dataset,
  own: [Choice],
  bookmarked: [List<Choice>?],
  min_size: MinSize,
) -> Bool {
  every other in bookmarked {
    if other is some(rival) { has_all(listed, dataset, own, rival, min_size) }
  }
}

// The list of bookmarks draws only the first warning, so it's on few records only if they all are.
pub spec fn has_firm_first(listed: [Warning]) -> Bool {
  if listed.first() is some(first) and first.reversal.extent.is_thin() {
    every warning in listed { warning.reversal.extent.is_thin() }
  }
}

// `position` is the rival's place among the bookmarks.
fn against(edit counted: Survey, own: [Choice], rival: [Choice], position: Size) -> List<Warning> {
  claim identical(counted.dataset, old counted.dataset) and counted.min_size == old counted.min_size
  claim has_all(result, counted.dataset.value, own, rival, counted.min_size)

  dataset = counted.dataset
  own_members = counted.members(own)
  rival_members = counted.members(rival)
  var found = List<Warning>()
  for factor in 0..dataset.factors.size {
    if not is_free(own, factor) or not is_free(rival, factor) { continue }
    within = Division { factor }
    own_side = counted.side(own, within)
    rival_side = counted.side(rival, within)
    reversal = reversals.between(
      own_side.value,
      own_members.value,
      rival_side.value,
      rival_members.value,
      :group(position),
      within,
      counted.min_size,
    ) else continue
    found.push(Warning { reversal, sentence: sentence(dataset.value, own, rival, reversal) })
  }

  found
}

// One slice's warnings about the bookmarked ones, with those that rest on few records last. A
// bookmark that can't be counted is none, and is passed over.
fn against_each(edit counted: Survey, own: [Choice], bookmarked: [List<Choice>?]) -> List<Warning> {
  claim identical(counted.dataset, old counted.dataset) and counted.min_size == old counted.min_size
  claim has_firm_first(result)
  claim has_all_among(result, counted.dataset.value, own, bookmarked, counted.min_size)

  var found = List<Warning>()
  for position, other in bookmarked {
    invariant every earlier in bookmarked[..position] {
      if earlier is some(rival) {
        has_all(found, counted.dataset.value, own, rival, counted.min_size)
      }
    }

    if other is some(rival) { found += against(edit counted, own, rival, position) }
  }

  found.sorted_by(warning => Int(warning.reversal.extent))
}

// Returns each slice's warnings about the others.
pub fn find(edit counted: Survey, bookmarked: [List<Choice>?]) -> List<List<Warning>> {
  claim every listed in result { has_firm_first(listed) }
  claim result.size == bookmarked.size and every at, slice in bookmarked {
    if slice is some(own) {
      has_all_among(result[at], (old counted).dataset.value, own, bookmarked, old counted.min_size)
    }
  }

  var found = List<List<Warning>>()
  for slice in bookmarked {
    found.push(if slice is some(own) { against_each(edit counted, own, bookmarked) } else { [] })
  }

  found
}
