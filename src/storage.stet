// The files that the program writes. They're in the working folder, since the records may be on a
// share that can only be read, and they're named after the records' file.
import io
import ./bookmarks { Bookmark }
import ./records { Dataset }

pub data Damaged { message: LogLine }

pub Damaged is Shown {
  fn text(self) -> LogLine { @message }
}

fn bookmarks_name(file_name: Str) -> Text { "{file_name}.bookmarks.json" }

fn decode(file_name: Str, contents: [u8]?) -> List<Bookmark> {
  bytes = contents else return []
  bookmarks.decode(bytes) catch e {
    fail Damaged { message: "{bookmarks_name(file_name)} is damaged, so mend or remove it: {e}" }
  }
}

pub fn load_bookmarks(file_name: Str) -> List<Bookmark> {
  bytes = io.read("./{bookmarks_name(file_name)}") catch io.Error { reason: :missing, .. } {
    return []
  }

  decode(file_name, bytes)
}

// Adds or removes one bookmark, and returns them all, including those that another window has
// added.
pub fn set_bookmark(
  file_name: Str,
  dataset: Dataset,
  slice: Bookmark,
  is_wanted: Bool,
) -> List<Bookmark> {
  claim before io.update(path, _, _, _) {
    not path.is_valid() or path.bytes.ends_with(".bookmarks.json")
  }

  // What's written is what the file held during this turn, with just that one change.
  claim before bookmarks.encode(now) {
    last decode returned was and bookmarks.only_sets(was, now, dataset, slice, is_wanted)
  }

  var saved = List<Bookmark>()
  io.update("./{bookmarks_name(file_name)}", wait: 5s, contents => {
    saved = decode(file_name, contents)
    bookmarks.set(edit saved, dataset, slice, is_wanted)
    bookmarks.encode(saved).into_bytes()
  })

  saved
}

// Saves a report under the first free number, since an earlier one may have been sent already.
// Returns its name.
pub fn save_evidence(file_name: Str, report: Str) -> Text {
  var number = 0
  loop {
    number += 1
    name = "{file_name}.evidence-{number}.txt"
    io.save_new("./{name}", report, wait: 5s) catch io.Error { reason: :exists, .. } { continue }
    return name
  }
}
