import sim
import system { FakeDisk }
import tasks
import ./bookmarks { Condition }

with Fs, Disk, FileInfo, FileControl = FakeDisk.new()

fn lot(value: Str) -> Bookmark {
  Bookmark { conditions: [Condition { column: "lot", value }] }
}

fn set_lot(value: Str, is_wanted: Bool) -> List<Bookmark> {
  set_bookmark("parts.csv", Dataset { factors: ["lot"], records: [] }, lot(value), is_wanted)
}

fn saved_lots() -> List<Text> {
  load_bookmarks("parts.csv").map(bookmark => bookmark.conditions[0].value)
}

test "bookmarks that can't be read aren't taken for none" {
  io.make_folders("parts.csv.bookmarks.json")
  expect load_bookmarks("parts.csv") fails io.Error { reason: :is_folder, .. }
}

test "a power cut during a change loses no other bookmark, nor a change that was confirmed" {
  for value in ["A", "B"] { _ = set_lot(value, true) }
  (value, is_wanted, wanted) = each(("C", true, "ABC"), ("A", false, "B"))

  Disk.power_loss_after = each(0..12)
  is_confirmed = {
    _ = set_lot(value, is_wanted)
    true
  } catch _ {
    false
  }

  Disk.restart(each(0..10))

  found = saved_lots().join("")
  expect found == wanted or (found == "AB" and not is_confirmed)
}

test "windows that add and remove bookmarks at once each get their way" {
  for value in ["A", "B"] { _ = set_lot(value, true) }
  changes = [("C", true), ("A", false), ("D", true), ("C", true)]
  simulate(only: [], () => {
    _ = tasks.map(changes, ((value, is_wanted)) => set_lot(value, is_wanted))
  })

  expect saved_lots().sorted() == ["B", "C", "D"]
}

test "windows that print at once each get a file, and earlier evidence stays" {
  io.save("parts.csv.evidence-2.txt", "sent")
  reports: List<Text> = ["first", "second", "third"]
  names = simulate(only: [], () => tasks.map(reports, report => save_evidence("parts.csv", report)))

  expect names.map(name => io.read_text("./{name}")) == reports
  expect io.read_text("parts.csv.evidence-2.txt") == "sent"
}
