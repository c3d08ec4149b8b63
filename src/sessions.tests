// Whole reviews: viewers and reports run as processes that share one disk.
import server/scenarios {
  HostProcess, becomes_true, main_host, read_file, read_file_bytes, remove_file, run_command,
  write_file,
}
import ./processes {
  frame_of, open, printed, quit_after, reviewed, screen, shows, with_copies, with_three_copies,
}
import ./samples { journal, mix }

// The first passage is j.h with k.h, and the others are a.c with b.c and with c.c.
fn with_three_passages(story: fn()) {
  with_copies(["theirs/b.c", "theirs/c.c"], () => {
    for path in ["ours/j.h", "theirs/k.h"] { write_file(path, journal) }
    story()
  })
}

// The numbers in a report's first four lines.
fn totals(arguments: Str = reviewed) -> Text {
  printed(arguments)
    .lines()[..4]
    .map(line => line.words().filter(word => word[0].is_digit()).join(" "))
    .join(", ")
}

fn review_all_three() {
  viewer = open()
  expect shows(viewer, "xncmquite old, é?\rnc", "0 unreviewed")
  expect ["17 of 18 lines shared", "26 of 27 lines shared"].all(
    text => screen(viewer).contains(text)
  )
  viewer.signal(:kill)
}

test "verdicts outlast a kill, and the report has their evidence" with scenarios {
  with_three_passages(() => {
    review_all_three()
    text = printed()
    expect text.starts_with("""
      Passages: 2 copied, 1 cleared, 0 unreviewed
      Ours: 9 of 18 lines copied
      Theirs: 18 of 27 lines copied
      Stale verdicts: 0

      """)
    expect text.contains("ours/a.c:1-9  theirs/b.c:1-9  Note: quite old, é?\n")
    expect text.count("v ↔ value") == 2 and not text.contains("journal")
    for at, line in mix.lines()[..8] {
      expect text.count("{at + 1} ~ {line}\n") == 2
      expect text.count("{at + 1} ~ {line.replace("value", "v")}\n") == 2
    }

    expect text.count("9 = }\n") == 4
  })
}

test "verdicts follow code that's laid out anew, moved and named in another way" with scenarios {
  with_three_passages(() => {
    review_all_three()
    write_file(
      "ours/a.c",
      "#include <stdio.h>\n\n{mix.replace("value", "v").replace("    ", "\t")}",
    )
    for path in ["ours/a.c", "ours/j.h", "theirs/b.c", "theirs/c.c", "theirs/k.h", "audit"] {
      write_file("moved/{path}", read_file_bytes(path) else panic("it was written"))
      remove_file(path)
    }

    arguments =
      "./moved/ours/ moved/theirs/k.h moved/theirs/c.c moved/theirs/b.c --review moved/audit"
    expect totals(arguments) == "2 1 0, 9 20, 18 27, 0"
    expect printed(arguments).count("ours/a.c:3-11") == 2
    expect totals("moved/theirs moved/ours --review moved/audit") == "2 1 0, 18 27, 9 20, 0"
  })
}

test "verdicts don't follow code into other files, even under the same operands" with scenarios {
  with_three_passages(() => {
    review_all_three()
    write_file("other/audit", read_file_bytes("audit") else panic("it was written"))
    expect totals("ours theirs --review other/audit") == "0 0 3, 0 18, 0 27, 3"
  })
}

test "an edit makes a verdict stale, until it's undone" with scenarios {
  with_three_passages(() => {
    review_all_three()
    write_file("theirs/c.c", mix.replace("13", "15"))
    expect totals() == "1 1 1, 9 18, 9 27, 1"
    viewer = open()
    expect shows(viewer, "nnx", "> cleared 57 symbols edited")
    quit_after(viewer, "")

    write_file("theirs/c.c", mix.replace("13", "17"))
    expect totals() == "1 1 1, 9 18, 9 27, 2"
    write_file("theirs/c.c", mix)
    expect totals() == "2 1 0, 9 18, 18 27, 1"
  })
}

test "the plot's border counts what's stale and what's left out, even at 40 columns"
    with scenarios {
  with_three_copies(() => {
    quit_after(open(), "Cy")
    write_file("ours/a.c", mix.replace("value", "w"))
    write_file("ours/z.bin", "\0")
    viewer = open()
    expect upper_border(viewer).contains(" 3 stale verdicts  1 left out: press s ")
    viewer.resize(40, 24)
    expect becomes_true(30s, () => upper_border(viewer).contains(" 3 stale 1 left out: press s "))
    quit_after(viewer, "")
  })
}

fn upper_border(viewer: HostProcess) -> Text { frame_of(viewer).text().lines()[3] }

const sample = embed "../sample/"
const sample_arguments = "sample/ours sample/theirs --review tmp/audit"

fn with_sample(story: fn()) {
  with_copies([], () => {
    for (name, contents) in sample { write_file("sample/{name}", contents) }
    main_host().edit_disk(disk => disk.folders["tmp"] = true)
    story()
  })
}

test "the example in README.md gives the totals that it shows" with scenarios {
  with_sample(() => {
    quit_after(open(sample_arguments), " cmAsk counsel\rnx")
    expect totals(sample_arguments) == "1 1 17, 24 104, 22 94, 0"
  })
}

// An earlier build marked every passage of the sample as copied, and printed this report.
const earlier_review: [u8] = embed "../test/earlier/audit"
const earlier_report: [u8] = embed "../test/earlier/report.txt"

test "a review that an earlier build saved gives the same report, byte for byte" with scenarios {
  with_sample(() => {
    write_file("tmp/audit", earlier_review)
    expect totals(sample_arguments) == "19 0 0, 77 104, 78 94, 0"
    expect printed(sample_arguments).bytes == earlier_report
  })
}

test "X clears the rest, and an option that drops their passages makes them stale" with scenarios {
  with_three_passages(() => {
    viewer = open()
    expect shows(viewer, "cX", "Mark 2 passages") and shows(viewer, "\x1b", "q quit")
    expect screen(viewer).contains("2 unreviewed") and shows(viewer, "X", "Mark 2 passages")
    quit_after(viewer, "y")
    expect totals() == "1 2 0, 8 18, 8 27, 0"
    expect totals("{reviewed} --min-passage 60") == "1 0 0, 8 18, 8 27, 2"
  })
}

test "two viewers keep each other's verdicts, and on one passage the later wins" with scenarios {
  with_three_passages(() => {
    (first, second) = (open(), open())
    expect shows(first, "x", "> cleared") and shows(second, "nc", "> copied")
    expect totals() == "1 1 1, 9 18, 9 27, 0"
    quit_after(first, "nx")
    quit_after(second, "")
    expect totals() == "0 2 1, 0 18, 0 27, 0"
  })
}

test "a note that's typed after a refused m leaves another's verdict and note" with scenarios {
  with_three_copies(() => {
    viewer = open()
    expect shows(viewer, "cmkept\rnm", "A note needs a verdict")
    expect shows(viewer, "per counsel\r", "q quit")
    expect screen(viewer).contains("> 58 symbols renamed a.c:1-9 c.c")
    quit_after(viewer, "")
    expect totals() == "1 0 2, 9 9, 9 27, 0" and printed().contains("b.c:1-9  Note: kept\n")
  })
}

test "a note after a refused m doesn't quit, or mark the passages that v moves to" with scenarios {
  with_three_copies(() => {
    viewer = open()
    expect shows(viewer, "vcmquite an exact copy", "A note needs a verdict")
    expect shows(viewer, "\x1b", "q quit") and totals() == "1 0 2, 9 9, 9 27, 0"
    quit_after(viewer, "x")
    expect totals() == "1 1 1, 9 9, 9 27, 0"
  })
}

test "Ctrl-C still quits after a refused m" with scenarios {
  with_three_copies(() => {
    viewer = open()
    expect shows(viewer, "m", "A note needs a verdict")
    viewer.type_text("\x03")
    expect viewer.wait_for_exit(30s) == 130
  })
}

test "one key marks both copies in a file, and one unmarks them" with scenarios {
  with_copies([], () => {
    write_file("theirs/b.c", "{mix}\n\n{mix}\n")
    quit_after(open(), "c")
    expect totals() == "2 0 0, 9 9, 18 19, 0"
    quit_after(open(), "u")
    expect totals() == "0 0 2, 0 9, 0 19, 0"
  })
}

test "a source isn't taken for a review, nor a review for a source" with scenarios {
  with_three_passages(() => {
    expect run_command("ours theirs --review ours/a.c", has_terminal: true).exit_code == 1
    expect read_file("ours/a.c") == mix.replace("value", "v")
    expect run_command("{reviewed} --report").exit_code == 1 and read_file_bytes("audit") is none

    quit_after(open("ours theirs --review ours/audit"), "c")
    next = open("ours theirs --review ours/audit")
    expect screen(next).contains("17 of 18 lines") and shows(next, "s", "ours/audit: the review")
    quit_after(next, "")
  })
}

// Has two viewers mark a passage each at the same moment, and says which then shows its verdict.
fn race(first: HostProcess, second: HostProcess) -> List<Bool> {
  for viewer in [first, second] { viewer.type_text("c") }
  scenarios.wait(30s)
  [first, second].map(viewer => screen(viewer).contains("> copied"))
}

// The first passage is cleared, and each viewer has selected one of the others.
fn two_viewers() -> (HostProcess, HostProcess) {
  (first, second) = (open(), open())
  expect shows(first, "xn", "> 58") and shows(second, "nn", "> 58 symbols renamed a.c:1-9 c.c")
  (first, second)
}

test "two viewers can save at once" with scenarios {
  with_three_passages(() => {
    (first, second) = two_viewers()
    expect simulate(only: [], () => race(first, second)) == [true, true]
    expect totals() == "2 1 0, 9 18, 18 27, 0"
  })
}

test "whatever fails as two viewers save, no verdict that was shown is lost" with scenarios {
  with_three_passages(() => {
    (first, second) = two_viewers()
    shown = simulate(() => race(first, second))
    scenarios.power_loss()
    copied = printed().cut_text("Cleared passages").0
    expect copied.contains(" 1 cleared")
    if shown[0] { expect copied.contains("theirs/b.c") }
    if shown[1] { expect copied.contains("theirs/c.c") }
  })
}
