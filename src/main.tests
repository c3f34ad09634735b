// These tests run the real main on a simulated machine.
import extra/tui
import server/scenarios {
  CommandResult, HostProcess, becomes_true, read_file, run_command, start_command, write_file,
}
import ./bookmarks
import ./samples

const parts = "lot,shift,result\nA,day,pass\nA,night,fail\nB,day,pass\n"

fn with_files(scene: fn()) {
  files = [("parts.csv", parts), ("odd.csv", "serial,lot,verdict\n1,A,0\n2,?,1\n")]
  scenarios.run(main, autostart: false, files: files.map(x => (x.0, x.1.bytes)), scene)
}

fn screen(process: HostProcess) -> Text {
  var pane = tui.Pane.new(80, 24, 0)
  _ = pane.push(process.terminal_output().bytes)
  pane.frame(0).text()
}

// Types the keys, and waits for the screen to show the text.
fn press(process: HostProcess, keys: Str, expected: Str) {
  process.type_text(keys)
  expect becomes_true(5s, () => screen(process).contains(expected))
}

fn start(arguments: Str) -> HostProcess {
  process = start_command(arguments, has_terminal: true)
  expect becomes_true(5s, () => screen(process).contains("quit"))
  process
}

test "q quits, and Ctrl-C isn't a success" with scenarios {
  (key, code) = each(("q", 0), ("\x03", 130))
  with_files(() => {
    process = start("parts.csv")
    process.type_text(key)
    expect process.wait_for_exit(5s) == code
  })
}

test "options say how to read the file" with scenarios {
  with_files(() => {
    process = start("odd.csv --result verdict --pass 0 --reject 1 --missing ? --ignore serial")
    press(process, "", "- lot (2 values): not ranked")
  })
}

test "each option has its own effect on the counts and the ranking" with scenarios {
  with_files(() => {
    process =
      start("odd.csv --result verdict --pass 0 --reject 1 --missing ? --ignore serial --min-size 1")
    shown = samples.squeezed(screen(process))
    expect shown.contains("1. lot (2 values)") and not shown.contains("serial")
    expect shown.contains("worst: (missing) 1/1") and shown.contains("best: A 0/1")
    press(start("parts.csv"), "", "Groups of fewer than 30 don't count.")
  })
}

test "it says why it can't start" with scenarios {
  with_files(() => {
    expect run_command("gone.csv")
      == CommandResult { exit_code: 1, stderr: "rejects: \"gone.csv\": no such file or folder\n" }
    expect run_command("odd.csv --result verdict").stderr
      == "rejects: odd.csv: line 2: say what the result 0 means, with --pass, --reject or --missing\n"
    expect run_command("parts.csv").stderr.starts_with("rejects: can't use the terminal")
    expect run_command("parts.csv --pass x --reject X").exit_code == 2
    expect run_command("parts.csv --min-size 0").exit_code == 2
  })
}

test "a cell that can't be ordered is named, with its line and column" with scenarios {
  cell = each("2026-02-30", "03/01/2026", "17", "n/a")
  with_files(() => {
    write_file("parts.csv", "date,result\n2026-02-28,pass\n{cell},fail\n")
    refusal = run_command("parts.csv --ordered date")
    expect refusal.exit_code == 1
    expect refusal.stderr.contains("line 3: date is ordered") and refusal.stderr.contains(cell)
  })
}

test "a date may have a time, or be missing" with scenarios {
  with_files(() => {
    write_file("parts.csv", "date,result\n2026-02-28,pass\n2026-02-28T14:05,fail\nn/a,pass\n")
    press(start("parts.csv --ordered date --missing n/a"), "", "- date (3 values): not ranked")
  })
}

test "only a factor can be ordered" with scenarios {
  (column, more) = each(("nope", ""), ("result", ""), ("date", " --ignore date"))
  with_files(() => {
    write_file("parts.csv", "date,result\n2026-02-28,pass\n")
    expect run_command("parts.csv --ordered {column}{more}") == CommandResult {
      exit_code: 1,
      stderr: "rejects: parts.csv: there's no factor named {column} to order\n",
    }
  })
}

test "a bookmark is still there after the program is killed" with scenarios {
  with_files(() => {
    first = start("parts.csv")
    press(first, "\rb", "Bookmarked lot = A.")
    first.signal(:kill)
    press(start("./parts.csv"), "\r", "A *")
  })
}

test "two windows that bookmark at once keep both bookmarks" with scenarios {
  with_files(() => {
    (first, second) = (start("parts.csv"), start("parts.csv"))
    first.type_text("\rb")
    press(second, "b", "Bookmarked All records.")
    press(first, "", "Bookmarked lot = A.")
    saved = read_file("parts.csv.bookmarks.json") else panic("nothing was saved")
    expect bookmarks.decode(saved).size == 2
  })
}

test "damaged bookmarks are reported, and left for the user to mend" with scenarios {
  with_files(() => {
    process = start("parts.csv")
    write_file("parts.csv.bookmarks.json", "oops")
    press(process, "b", "Couldn't save the bookmarks")
    expect read_file("parts.csv.bookmarks.json") == "oops"
    expect run_command("parts.csv").stderr.contains(`"parts.csv.bookmarks.json" is damaged`)
  })
}

test "evidence is printed to a new file each time, or to standard output" with scenarios {
  with_files(() => {
    expect run_command("parts.csv --print") == CommandResult {
      exit_code: 1,
      stderr: "rejects: no slices are bookmarked in this folder\n",
    }

    process = start("parts.csv")
    press(process, "\rbp", "Printed 1 slice to parts.csv.evidence-1.txt.")
    first = read_file("parts.csv.evidence-1.txt") else panic("nothing was printed")
    expect first.contains("Slice 1: lot = A")
    expect run_command("parts.csv --print") == CommandResult { stdout: first }

    press(process, "\x1b[Bbp", "Printed 2 slices to parts.csv.evidence-2.txt.")
    expect read_file("parts.csv.evidence-1.txt") == first and read_file("parts.csv") == parts
  })
}

test "a bookmark that an option hides isn't said to be absent from the records" with scenarios {
  with_files(() => {
    press(start("parts.csv"), "\rb", "Bookmarked lot = A.")
    expect run_command("parts.csv --print --ignore lot") == CommandResult {
      exit_code: 1,
      stderr: "rejects: no bookmark can be counted in these records\n",
    }

    press(start("parts.csv --ignore lot"), "l", "lot = A: can't be counted, since lot is left out")
  })
}

// Two suppliers' files have the same name, and lot A-77 has been bookmarked in the first.
fn with_suppliers(scene: fn()) {
  header = "lot,cavity,result\n"
  files = [
    ("a/i.csv", header + samples.repeated("A-77,1", 1, 1)),
    ("b/i.csv", header + samples.repeated("B-12,1", 8, 32) + samples.repeated("B-12,2", 0, 40)),
  ]
  scenarios.run(main, autostart: false, files: files.map(x => (x.0, x.1.bytes)), () => {
    press(start("a/i.csv"), "\rb", "Bookmarked lot = A-77.")
    scene()
  })
}

test "one supplier's evidence doesn't name another's lot" with scenarios {
  (options, reason) =
    each(("", "not in these records"), (" --ignore lot", "can't be counted, since lot is left out"))
  left_out = "1 bookmark is left out, since it can't be counted in these records."
  with_suppliers(() => {
    process = start("b/i.csv{options}")
    press(process, "\rb", "Bookmarked cavity = 1.")
    printed = run_command("b/i.csv --print{options}").stdout
    expect printed.contains("Slice 1: cavity = 1\n") and not printed.contains("A-77")
    expect printed.ends_with("\n\n{left_out}\n")

    press(process, "p", "Printed 1 slice to i.csv.evidence-1.txt.")
    expect samples.squeezed(screen(process)).contains(left_out)
    expect read_file("i.csv.evidence-1.txt") == printed

    for window in [process, start("b/i.csv{options}")] {
      press(window, "l", "lot = A-77: {reason}")
      expect samples.squeezed(screen(window)).contains("cavity = 1 8/40")
    }
  })
}

test "nothing is printed if no bookmark can be counted" with scenarios {
  with_suppliers(() => {
    expect run_command("b/i.csv --print") == CommandResult {
      exit_code: 1,
      stderr: "rejects: no bookmark can be counted in these records\n",
    }

    process = start("b/i.csv")
    press(
      process,
      "p",
      "There's nothing to print, since no bookmark can be counted in these records.",
    )
    expect read_file("i.csv.evidence-1.txt") is none
    press(start("b/i.csv"), "l", "lot = A-77: not in these records")
  })
}

test "a bookmark keeps its bound in a new export, and needs its option" with scenarios {
  with_files(() => {
    write_file("parts.csv", "date,result\n{samples.march(13).join("")}")
    press(start("parts.csv --ordered date"), "\rb", "Bookmarked date >= 2026-03-13.")

    write_file("parts.csv", "date,result\n{samples.march(9).join("")}")
    printed = samples.squeezed(run_command("parts.csv --ordered date --print").stdout)
    expect printed.contains("Ordered columns: date")
      and printed.contains(">= 2026-03-13 (chosen) 20/80")

    expect run_command("parts.csv --print") == CommandResult {
      exit_code: 1,
      stderr: "rejects: no bookmark can be counted in these records\n",
    }

    press(
      start("parts.csv"),
      "l",
      "date >= 2026-03-13: can't be counted, since it needs --ordered date",
    )
  })
}

test "only a bookmarked side of my cut is printed, so p and --print agree" with scenarios {
  with_files(() => {
    write_file("parts.csv", "date,result\n{samples.march_with_undated().join("")}")
    process = start("parts.csv --ordered date")
    press(process, "c2026-03-11\r\rb\x7fbp", "Printed 2 slices")
    expect screen(process).contains("cut by hand at 2026-03-11")

    printed = read_file("parts.csv.evidence-1.txt") else panic("nothing was printed")
    expect run_command("parts.csv --ordered date --print") == CommandResult { stdout: printed }

    words = samples.squeezed(printed)
    (first, some(second)) = words.cut_text("Slice 2: All records") else panic("not in {printed}")
    expect first.contains("Slice 1: date >= 2026-03-11")
      and first.contains("20/100 20.0% 13.3-28.9%")
    expect second.contains("date (cut at 2026-03-13)")
  })
}

test "Ctrl-C still ends the program while it asks where to cut" with scenarios {
  with_files(() => {
    write_file("parts.csv", "n,result\n1,pass\n")
    process = start("parts.csv --ordered n")
    press(process, "cq", "Cut n at: q")
    process.type_text("\x03")
    expect process.wait_for_exit(5s) == 130
  })
}

test "a missing reading isn't a measurement, however it's spelled" with scenarios {
  word = each("-999", "-999.00")
  lines = [
    samples.repeated("-999", 1, 9),
    samples.repeated("-999.0", 20, 20),
    samples.repeated("1", 0, 40),
    samples.repeated("2", 4, 36),
  ]
  with_files(() => {
    write_file("parts.csv", "gap,result\n{lines.join("")}")
    plain = start("parts.csv --missing -999")
    press(plain, "\rb", "Bookmarked gap = -999.0.")
    for row in ["-999.0 * 20/40", "(missing) (small) 1/10"] {
      expect samples.squeezed(screen(plain)).contains(row)
    }

    ordered = start("parts.csv --ordered gap --missing {word}")
    press(ordered, "", "gap (cut at 2)")
    press(ordered, "\r", "By gap")
    for row in ["(missing) 21/50", ">= 2 4/40", "< 2 0/40"] {
      expect samples.squeezed(screen(ordered)).contains(row)
    }

    press(ordered, "l", "gap = -999.0: can't be counted, since -999.0 is read as blank")
  })
}

fn with_uneven_presses(scene: fn()) {
  with_files(() => {
    write_file("parts.csv", "n,press,result\n{samples.uneven_presses().join("")}")
    scene()
  })
}

test "two windows give a slice one bookmark, and each sees the other remove it" with scenarios {
  with_uneven_presses(() => {
    (first, second) = (start("parts.csv --ordered n"), start("parts.csv --ordered n"))
    press(first, "c2.5\r\rb", "Bookmarked")
    press(second, "c2.50\r\rb", ">= 2.50 *")
    for window in [first, second] {
      press(window, "lp", "Printed 1 slice")
      listed = samples.squeezed(screen(window))
      expect listed.contains("n >= 2.5 100/240") and not listed.contains("2.50")
    }

    press(second, "\x7fb", "Removed the bookmark for n >= 2.5.")
    expect not screen(second).contains("*")
    press(first, each("\x7fl", "p"), "There are none yet.")
    press(first, "p", "There's nothing to print")
    expect read_file("parts.csv.evidence-3.txt") is none
  })
}

const saved_twice =
  `{"bookmarks":[{"conditions":[{"column":"n","value":"2.5","bound":"at_least"}]},`
    + `{"conditions":[{"column":"press","value":"new"}]},`
    + `{"conditions":[{"column":"n","value":"2.50","bound":"at_least"}]}]}`

test "a slice that was saved twice is listed, printed and removed as one" with scenarios {
  options = each(" --ordered n", "")
  with_uneven_presses(() => {
    write_file("parts.csv.bookmarks.json", saved_twice)
    printed = run_command("parts.csv --ordered n --print").stdout
    expect printed.lines().filter(line => line.starts_with("Slice "))
      == ["Slice 1: n >= 2.5", "Slice 2: press = new"]
    expect not printed.contains("left out")

    process = start("parts.csv{options}")
    press(process, "l", "n >= 2.5")
    expect screen(process).contains("press = new") and not screen(process).contains("2.50")
    press(process, "d", "Removed the bookmark for n >= 2.5.")

    again = start("parts.csv --ordered n")
    press(again, "l", "press = new")
    expect not screen(again).contains("n >=")
  })
}

test "nothing is listed or printed once the saved bookmarks are damaged" with scenarios {
  key = each("l", "p")
  with_files(() => {
    process = start("parts.csv")
    press(process, "\rb", "Bookmarked lot = A.")
    write_file("parts.csv.bookmarks.json", "oops")
    press(process, key, "is damaged")
    expect not screen(process).contains("lot = A") and read_file("parts.csv.evidence-1.txt") is none
    expect read_file("parts.csv.bookmarks.json") == "oops"
  })
}

test "a warning within my cut is listed and printed while a side is bookmarked" with scenarios {
  new_warning = "! press = new looks worse than press = old, "
    + "but is better within every n range (cut at 3) they share."
  old_warning = "! press = old looks better than press = new, "
    + "but is worse within every n range (cut at 3) they share."
  with_uneven_presses(() => {
    process = start("parts.csv --ordered n")
    press(process, "c3\r\rb\x1b[Bb\x7f\x1b[B\rb\x1b[Bblp", "Printed 4 slices")
    printed = run_command("parts.csv --ordered n --print").stdout
    expect read_file("parts.csv.evidence-1.txt") == printed
    for text in [screen(process), printed] {
      words = samples.squeezed(text)
      expect words.count(new_warning) == 1 and words.count(old_warning) == 1
      expect words.contains("press = new 84/240 35.0% 29.2-41.3% !")
    }

    press(process, "d", "Removed the bookmark for n >= 3.")
    expect samples.squeezed(screen(process)).contains(new_warning)
    press(process, "d", "Removed the bookmark for n < 3.")
    expect not screen(process).contains("!")
  })
}
