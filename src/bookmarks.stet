// Bookmarks name their slices by column and value, so they still work when the records are updated.
import json { Json }
import ./order { Bound }
import ./records { Dataset }
import ./slices { Choice }

// The missing value is the empty text. With a bound, it's all the values on that side of `value`.
pub data Condition { column: Text, value: Text, bound: Bound? = none }

// The conditions are in the order in which they were chosen.
pub data Bookmark { conditions: List<Condition> }

data Saved { bookmarks: List<Bookmark> }
Saved is Json { is_saved = true }

// Each condition has the column, the value and the bound of the choice in the same place.
pub spec fn name_choices(conditions: [Condition], dataset: Dataset, choices: [Choice]) -> Bool {
  conditions.size == choices.size and every at, choice in choices {
    choice.factor < dataset.factors.size
      and records.is_same_name(dataset.factors[choice.factor], conditions[at].column)
      and choice.value == conditions[at].value
      and choice.bound == conditions[at].bound
  }
}

pub fn Bookmark.of(dataset: Dataset, choices: [Choice]) -> Bookmark {
  claim name_choices(result.conditions, dataset, choices)

  Bookmark {
    conditions: choices.map(choice => Condition {
      column: dataset.factors[choice.factor],
      value: choice.value,
      bound: choice.bound,
    }),
  }
}

// A number or a date may be spelled in any way if it's a bound, or if its column is ordered.
spec fn ask_the_same(dataset: Dataset, first: Condition, second: Condition) -> Bool {
  opaque
  may_respell = first.bound is not none or records.has_scale(dataset, first.column)
  first.bound == second.bound
    and records.is_same_name(first.column, second.column)
    and (first.value == second.value
      or (may_respell and order.is_same_reading(first.value, second.value)))
}

// Whatever `second` asks of a record, `first` asks too.
spec fn includes(dataset: Dataset, first: Bookmark, second: Bookmark) -> Bool {
  every wanted in second.conditions {
    any own in first.conditions { ask_the_same(dataset, own, wanted) }
  }
}

pub spec fn name_one_slice(dataset: Dataset, first: Bookmark, second: Bookmark) -> Bool {
  opaque
  includes(dataset, first, second) and includes(dataset, second, first)
}

// `now` is `was` with one slice bookmarked or not, and with all the others as they were, in order.
pub spec fn only_sets(
  was: [Bookmark],
  now: [Bookmark],
  dataset: Dataset,
  slice: Bookmark,
  is_wanted: Bool,
) -> Bool {
  (any bookmark in now { name_one_slice(dataset, bookmark, slice) }) == is_wanted
    and now.filter(bookmark => not name_one_slice(dataset, bookmark, slice))
      == was.filter(bookmark => not name_one_slice(dataset, bookmark, slice))
}

fn Condition.is_same(self, dataset: Dataset, other: Condition) -> Bool {
  claim result == ask_the_same(dataset, self, other)

  @bound == other.bound
    and (@value == other.value
      or (order.is_same_reading(@value, other.value)
        and (@bound is not none or dataset.is_ordered(@column))))
    and records.same_name(@column, other.column)
}

// The same slice can be reached by choosing its values in any order.
pub fn Bookmark.is_same_slice(self, dataset: Dataset, other: Bookmark) -> Bool {
  claim result == name_one_slice(dataset, self, other)

  @conditions.all(own => other.conditions.any(theirs => theirs.is_same(dataset, own)))
    and other.conditions.all(theirs => @conditions.any(own => own.is_same(dataset, theirs)))
}

pub fn has(bookmarks: [Bookmark], dataset: Dataset, slice: Bookmark) -> Bool {
  claim result == any bookmark in bookmarks { name_one_slice(dataset, bookmark, slice) }

  bookmarks.any(bookmark => bookmark.is_same_slice(dataset, slice))
}

pub fn set(edit bookmarks: List<Bookmark>, dataset: Dataset, slice: Bookmark, is_wanted: Bool) {
  claim only_sets(old bookmarks, bookmarks, dataset, slice, is_wanted)

  // Adding one loses none, and never gives a slice a second.
  claim if is_wanted {
    bookmarks
      == if has(old bookmarks, dataset, slice) { old bookmarks } else { old bookmarks + [slice] }
  }

  if not is_wanted {
    bookmarks.retain(bookmark => not bookmark.is_same_slice(dataset, slice))
  } else if not has(bookmarks, dataset, slice) {
    bookmarks.push(slice)
  }
}

// The first bookmark of each slice. The file may have more, since 9.5 and 9.50 are two slices to a
// window that doesn't order their column.
pub fn distinct(saved: [Bookmark], dataset: Dataset) -> List<Bookmark> {
  claim every bookmark in saved {
    any kept in result { name_one_slice(dataset, kept, bookmark) }
  }

  claim every later, kept in result {
    saved.has(kept)
      and every earlier in 0..later { not name_one_slice(dataset, result[earlier], kept) }
  }

  var found = List<Bookmark>()
  for bookmark in saved { set(edit found, dataset, bookmark, true) }
  found
}

pub fn decode(bytes: [u8]) -> List<Bookmark> { json.decode_saved<Saved>(bytes).bookmarks }

pub fn encode(bookmarks: [Bookmark]) -> Text {
  claim decode(result) == bookmarks

  json.pretty(json.encode(Saved { bookmarks })) + "\n"
}
