// Bookmarks name their slices by column and value, so they still work when the records are updated.
import json { Json }
import ./order { Bound }
import ./records { Dataset }
import ./slices { Choice }

// The missing value is the empty text. With a bound, it's all the values on that side of `value`.
pub data Condition { column: Text, value: Text, bound: Bound? = none }

// The conditions are in the order in which they were chosen.
pub data Bookmark { conditions: List<Condition> }

data Saved { bookmarks: List<Bookmark> }
Saved is Json { is_saved = true }

// Each condition has the column, the value and the bound of the choice in the same place.
pub spec fn name_choices(conditions: [Condition], dataset: Dataset, choices: [Choice]) -> Bool {
  conditions.size == choices.size and every at, choice in choices {
    choice.factor < dataset.factors.size
      and records.is_same_name(dataset.factors[choice.factor], conditions[at].column)
      and choice.value == conditions[at].value
      and choice.bound == conditions[at].bound
  }
}

pub fn Bookmark.of(dataset: Dataset, choices: [Choice]) -> Bookmark {
  claim name_choices(result.conditions, dataset, choices)

  Bookmark {
    conditions: choices.map(choice => Condition {
      column: dataset.factors[choice.factor],
      value: choice.value,
      bound: choice.bound,
    }),
  }
}

// The same bookmark, with each value of an ordered factor spelled as these records have it.
pub fn Bookmark.respelled(self, dataset: Dataset) -> Bookmark {
  claim result.conditions.size == @conditions.size and every at, own in @conditions {
    result.conditions[at] == Condition { ..own, value: dataset.spelling(own.column, own.value) }
  }

  Bookmark {
    conditions: @conditions.map(condition => Condition {
      ..condition,
      value: dataset.spelling(condition.column, condition.value),
    }),
  }
}

// Whatever `second` asks of a record, `first` asks too.
spec fn includes(first: Bookmark, second: Bookmark) -> Bool {
  every wanted in second.conditions {
    any own in first.conditions {
      own.value == wanted.value
        and own.bound == wanted.bound
        and records.is_same_name(own.column, wanted.column)
    }
  }
}

pub spec fn name_one_slice(first: Bookmark, second: Bookmark) -> Bool {
  opaque
  includes(first, second) and includes(second, first)
}

// `now` is `was` with one slice bookmarked or not, and with all the others as they were, in order.
pub spec fn only_sets(was: [Bookmark], now: [Bookmark], slice: Bookmark, is_wanted: Bool) -> Bool {
  (any bookmark in now { name_one_slice(bookmark, slice) }) == is_wanted
    and now.filter(bookmark => not name_one_slice(bookmark, slice))
      == was.filter(bookmark => not name_one_slice(bookmark, slice))
}

// A column's name matches whatever its case, as it does when the bookmark is followed.
fn Bookmark.has(self, condition: Condition) -> Bool {
  @conditions.any(
    own => own.value == condition.value
      and own.bound == condition.bound
      and records.same_name(own.column, condition.column)
  )
}

// The same slice can be reached by choosing its values in any order.
pub fn Bookmark.is_same_slice(self, other: Bookmark) -> Bool {
  claim result == name_one_slice(self, other)

  @conditions.all(condition => other.has(condition))
    and other.conditions.all(condition => @has(condition))
}

fn Bookmark.has_in(self, dataset: Dataset, condition: Condition) -> Bool {
  @conditions.any(
    own => own.bound == condition.bound
      and dataset.is_same_value(own.column, own.value, condition.value)
      and records.same_name(own.column, condition.column)
  )
}

// Like `is_same_slice`, however the values of these records' ordered factors are spelled.
pub fn Bookmark.is_same_slice_in(self, dataset: Dataset, other: Bookmark) -> Bool {
  @conditions.all(condition => other.has_in(dataset, condition))
    and other.conditions.all(condition => @has_in(dataset, condition))
}

pub fn has(bookmarks: [Bookmark], slice: Bookmark) -> Bool {
  claim result == any bookmark in bookmarks { name_one_slice(bookmark, slice) }

  bookmarks.any(bookmark => bookmark.is_same_slice(slice))
}

pub fn set(edit bookmarks: List<Bookmark>, slice: Bookmark, is_wanted: Bool) {
  claim only_sets(old bookmarks, bookmarks, slice, is_wanted)

  // Adding one loses none, and never gives a slice a second.
  claim if is_wanted {
    bookmarks == if has(old bookmarks, slice) { old bookmarks } else { old bookmarks + [slice] }
  }

  if not is_wanted {
    bookmarks.retain(bookmark => not bookmark.is_same_slice(slice))
  } else if not has(bookmarks, slice) {
    bookmarks.push(slice)
  }
}

pub fn decode(bytes: [u8]) -> List<Bookmark> { json.decode_saved<Saved>(bytes).bookmarks }

pub fn encode(bookmarks: [Bookmark]) -> Text {
  claim decode(result) == bookmarks

  json.pretty(json.encode(Saved { bookmarks })) + "\n"
}
