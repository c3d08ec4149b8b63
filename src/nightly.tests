// Saving the report with --output. The program runs as a process, with no terminal.
import file_details
import server/scenarios {
  CommandResult, check_all_or_nothing, check_concurrent, main_host, read_file, run_command,
  write_file,
}
import ./processes { open, printed, quit_after, reviewed, with_copies, with_three_copies }
import ./samples { mix }

const nightly = "{reviewed} --output out/report.txt"

// In `audit`, a.c with b.c is copied, and a.c with c.c is unreviewed. `out` is an empty folder.
fn with_one_verdict(story: fn()) {
  with_copies(["theirs/b.c", "theirs/c.c"], () => {
    main_host().edit_disk(disk => disk.folders["out"] = true)
    quit_after(open(), "c")
    story()
  })
}

// Every file and folder, with each file's contents.
fn snapshot() -> (Map<Text, List<u8>>, Map<Text, Bool>) {
  var files = Map<Text, List<u8>>(), folders = Map<Text, Bool>()
  main_host().edit_disk(disk => {
    files = disk.files
    folders = disk.folders
  })

  (files, folders)
}

fn names_in_out() -> List<Text> { snapshot().0.keys().filter(name => name.starts_with("out/")) }

fn saved(arguments: Str, path: Str = "out/report.txt") -> Text {
  outcome = run_command("{arguments} --output {path}")
  expect outcome.exit_code == 0 and outcome.stdout == ""
  read_file(path) else panic("it wasn't saved")
}

fn expect_refusal(arguments: Str, path: Str, reason: Str) {
  before = snapshot()
  stderr = "dotplot: can't use {path} for the report: {reason}\n"
  expect run_command("{arguments} --output {path}") == CommandResult { exit_code: 1, stderr }
  expect snapshot() == before
}

test "the saved report is the printed one" with scenarios {
  with_one_verdict(() => {
    text = saved(reviewed)
    expect text == printed(reviewed) and names_in_out() == ["out/report.txt"]
    expect text.starts_with("""
      Passages: 1 copied, 0 cleared, 1 unreviewed
      Ours: 9 of 9 lines copied
      Theirs: 9 of 18 lines copied
      Stale verdicts: 0

      """)
  })
}

test "a report that's saved in many pieces is the printed one" with scenarios {
  with_one_verdict(() => {
    write_file("theirs/b.c", mix.replace("13;", "13;{" ".repeat(150_000)}"))
    text = saved(reviewed)
    expect text.size > 150_000 and text == printed(reviewed)
  })
}

test "a saved report that lists an unreadable file is the printed one" with scenarios {
  with_one_verdict(() => {
    main_host().edit_disk(disk => with Fs, Disk, FileInfo, FileControl = edit disk {
      file_details.chmod("theirs/c.c", 0)
    })

    text = saved(reviewed)
    expect text.ends_with("theirs/c.c: access is denied\n") and text == printed(reviewed)
  })
}

test "--output needs no review, and --report can be given too" with scenarios {
  with_one_verdict(() => {
    text = saved("ours theirs --report")
    expect text == printed("ours theirs") and text == saved("ours theirs", "other.txt")
    expect text.starts_with("""
      Passages: 0 copied, 0 cleared, 2 unreviewed
      Ours: 0 of 9 lines copied
      Theirs: 0 of 18 lines copied
      """)
  })
}

test "a shorter report replaces all of the last" with scenarios {
  with_one_verdict(() => {
    first = saved(reviewed)
    second = saved("{reviewed} --min-passage 60")
    expect second == printed("{reviewed} --min-passage 60") and second.size < first.size
    expect second.starts_with("Passages: 0 copied, 0 cleared, 0 unreviewed\n")
    expect second.contains("Stale verdicts: 1\n")
  })
}

test "a file that the report replaces keeps its permissions" with scenarios {
  with_three_copies(() => {
    write_file("out.txt", "old")
    main_host().edit_disk(disk => with Fs, Disk, FileInfo, FileControl = edit disk {
      file_details.chmod("out.txt", 0o600)
    })

    expect saved("ours theirs", "out.txt") == printed("ours theirs")
    main_host().edit_disk(disk => with Fs, Disk, FileInfo, FileControl = edit disk {
      expect file_details.metadata("out.txt", follow: false)?.mode == 0o600
    })
  })
}

test "a run that fails changes nothing, whether or not there's a report" with scenarios {
  with_one_verdict(() => {
    if each(true, false) { _ = saved(reviewed) }
    before = snapshot()
    for arguments in ["ourz theirs --review audit", "ours theirs --review missing", "ours out/no"] {
      expect run_command("{arguments} --output out/report.txt").exit_code == 1
      expect snapshot() == before
    }
  })
}

test "a path that can't be used stops the program before it compares anything" with scenarios {
  with_one_verdict(() => {
    expect_refusal("ours theirs", "out", "it's a folder")
    expect_refusal("ours theirs", "nowhere/report.txt", "no such file or folder")
    expect_refusal("ours theirs", "audit/report.txt", "it isn't a folder")
    expect_refusal(
      "ours theirs",
      "/dev/null",
      "it's a pipe, a socket or a device that can't be used here",
    )
  })
}

fn make_link(target: Path, at: Path) {
  main_host().edit_disk(disk => with Fs, Disk, FileInfo, FileControl = edit disk {
    file_details.make_symlink(target, at)
  })
}

test "a review is never replaced, even one that this run wasn't given" with scenarios {
  with_one_verdict(() => {
    make_link("audit", "link")
    for path in ["audit", "./out/../audit", "link"] {
      for arguments in [reviewed, "ours theirs"] {
        expect_refusal(arguments, path, "it's a review")
      }
    }
  })
}

test "--output never replaces a source" with scenarios {
  with_one_verdict(() => {
    make_link("ours/a.c", "link")
    write_file("ours/notes", "Passages: see a.c")
    reason = "it's in OURS or THEIRS, and isn't a report"
    for path in ["ours/a.c", "ours/notes", "out/../theirs/c.c", "link"] {
      expect_refusal("ours theirs", path, reason)
    }

    expect_refusal("link theirs", "ours/a.c", reason)
    expect_refusal("ours theirs/b.c theirs/c.c", "theirs/c.c", reason)
  })
}

test "--output replaces an empty file outside the sets, but no empty source" with scenarios {
  with_one_verdict(() => {
    for path in ["theirs/__init__.py", "spare.txt"] { write_file(path, "") }
    expect_refusal(
      "ours theirs",
      "theirs/__init__.py",
      "it's in OURS or THEIRS, and isn't a report",
    )
    expect saved("ours theirs", "spare.txt") == printed("ours theirs")
  })
}

test "whatever a source holds, no option that writes a file changes it" (drawn: List<u8>)
    with scenarios {
  with_one_verdict(() => {
    // The last two only begin like a report and a review. A report goes on with "Ours: ".
    opening = each(
      "",
      "\n",
      "\u{feff}",
      "Passages: 0 copied, 0 cleared, 0 unreviewed\n",
      "dotplot review\n",
    )
    write_file("theirs/__init__.py", concat([opening, drawn.replace("Ours: ", "")]))
    make_link("theirs/__init__.py", "link")
    before = snapshot()
    for operands in ["ours theirs", "theirs ours", "ours theirs/b.c link"] {
      for option in ["--output", "--review"] {
        for path in ["theirs/__init__.py", "link"] {
          expect run_command("{operands} {option} {path}").exit_code == 1 and snapshot() == before
        }
      }
    }
  })
}

test "--output replaces a file that's no source or review, even through a link" with scenarios {
  with_one_verdict(() => {
    write_file("ours.c", mix)
    make_link("ours.c", "link")
    expect run_command("{reviewed} --output {each("ours.c", "link")}").exit_code == 0
    expect read_file("ours.c") == printed(reviewed)
  })
}

test "a report can be kept in a set, where it's read as --report would read it" with scenarios {
  with_one_verdict(() => {
    for _ in 0..2 {
      expected = printed(reviewed)
      expect saved(reviewed, "ours/report.txt") == expected
    }
  })
}

test "--output needs a path, as the help says" with scenarios {
  with_one_verdict(() => {
    expect run_command("--help").stdout.contains("--output PATH")
    for rest in ["", " --report"] {
      expect run_command("ours theirs --output{rest}").exit_code == 2
    }
  })
}

test "a disk that fills up partway leaves the last report" with scenarios {
  with_one_verdict(() => {
    _ = saved(reviewed)
    before = snapshot()
    room = each(0, 100)
    main_host().edit_disk(disk => disk.free_bytes = room)
    outcome = run_command("{nightly} --min-passage 60")
    expect outcome.exit_code == 1 and outcome.stderr.contains("out/report.txt")
    expect snapshot() == before
  })
}

test "a run that fails on the disk leaves the last report, until the final sync" with scenarios {
  with_one_verdict(() => {
    (last, next) = (saved(reviewed), printed("{reviewed} --min-passage 60"))
    var outcomes = List<(Int, Text?)>()
    for passing in 0..20 {
      write_file("out/report.txt", last)
      main_host().edit_disk(disk => disk.failing_changes = [passing])
      outcome = run_command("{nightly} --min-passage 60")
      main_host().edit_disk(disk => disk.failing_changes = [])
      outcomes.push((outcome.exit_code, read_file("out/report.txt")))
    }

    // The last step to fail is the folder's sync, which comes after the new report has its name.
    final = outcomes.find_last_where(((code, _)) => code != 0) else panic("none failed")
    expect outcomes[final] == (1, next) and final < outcomes.size - 1
    _ = outcomes.remove(final)
    expect outcomes.has((1, last))
    expect outcomes.all(outcome => outcome == (1, last) or outcome == (0, next))
  })
}

test "a kill, a power cut or a failing disk leaves the last report or the new" with scenarios {
  with_one_verdict(() => {
    if each(true, false) { _ = saved(reviewed) }

    // In a folder, a file that failed to read would rightly be left out, for a third whole report.
    files = "ours/a.c theirs/b.c theirs/c.c"
    check_all_or_nothing("{files} --review audit --output out/report.txt --min-passage 60")
  })
}

test "two runs at once leave the whole of one's report" with scenarios {
  with_one_verdict(() => check_concurrent(nightly, "{nightly} --min-passage 60"))
}
