// Bookmarks name their slices by column and value, so they still work when the records are updated.
import json { Json }
import ./records { Dataset }
import ./slices { Choice }

// The missing value is the empty text.
pub data Condition { column: Text, value: Text }

// The conditions are in the order in which they were chosen.
pub data Bookmark { conditions: List<Condition> }

data Saved { bookmarks: List<Bookmark> }
Saved is Json { is_saved = true }

pub fn Bookmark.of(dataset: Dataset, choices: [Choice]) -> Bookmark {
  Bookmark {
    conditions: choices.map(choice => Condition {
      column: dataset.factors[choice.factor],
      value: choice.value,
    }),
  }
}

// A column's name matches whatever its case, as it does when the bookmark is followed.
fn Bookmark.has(self, condition: Condition) -> Bool {
  @conditions.any(
    own => own.value == condition.value and records.same_name(own.column, condition.column)
  )
}

// The same slice can be reached by choosing its values in any order.
pub fn Bookmark.is_same_slice(self, other: Bookmark) -> Bool {
  @conditions.all(condition => other.has(condition))
    and other.conditions.all(condition => @has(condition))
}

pub fn has(bookmarks: [Bookmark], slice: Bookmark) -> Bool {
  bookmarks.any(bookmark => bookmark.is_same_slice(slice))
}

pub fn set(edit bookmarks: List<Bookmark>, slice: Bookmark, is_wanted: Bool) {
  if not is_wanted {
    bookmarks.retain(bookmark => not bookmark.is_same_slice(slice))
  } else if not has(bookmarks, slice) {
    bookmarks.push(slice)
  }
}

pub fn decode(bytes: [u8]) -> List<Bookmark> { json.decode_saved<Saved>(bytes).bookmarks }

pub fn encode(bookmarks: [Bookmark]) -> Text {
  json.pretty(json.encode(Saved { bookmarks })) + "\n"
}
