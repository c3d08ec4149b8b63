import system { FakeDisk, FakeStdout }
import ./samples { audited, compare, filler, mix }

with Fs, Disk, FileInfo, FileControl = FakeDisk.new(), Stdout, Console = FakeStdout.new()

fn printed(all: Comparison, audit: Audit?, left_out: [LeftOut] = []) -> Text {
  print(all, audit, left_out, Operands { ours: "db", theirs: ["lib", "x.c"], review: "audit" })
  Stdout.out.utf8() else panic("a report is text")
}

fn all_copied(all: Comparison) -> Audit {
  var audit = audited(all)
  audit.record(:mark_unreviewed(audit.sightings, :copied))
  audit
}

test "the report has each section, in order" {
  limits = Thresholds { min_match: 6, min_passage: 12 }
  gone = compare([("z.c", "\n" + filler(4, 2))], [("x.c", filler(4, 2))], limits)
  var earlier = all_copied(gone)
  earlier.record(:set_note(earlier.sightings[0].subject, "removed"))

  all = compare(
    [
      ("a.c", "7\nx = f(1, 2) + 3;\n\t++g\n// why\ny[4] -= x * 5;\n"),
      ("b.c", filler(1, 2)),
      ("c.c", filler(2, 2)),
      ("d.c", filler(3, 3)),
    ],
    [
      ("p.c", "w = f(1, 2) + 3;\ny[4] -= x * 5;\n"),
      ("q.c", filler(1, 2)),
      ("r.c", filler(2, 2)),
      ("s.c", filler(3, 3)),
    ],
    limits,
  )
  var audit = all_copied(all)
  audit.record(:set_note(audit.sightings[0].subject, "ask"))
  audit.record(:mark(audit.sightings[2], :cleared))
  audit.record(:set_note(audit.sightings[2].subject, "ours first"))
  audit.record(:remove(audit.sightings[3].subject))
  report = printed(all, audit, [LeftOut { name: "a.o", reason: "binary" }])
  expect report == """
    Passages: 2 copied, 1 cleared, 1 unreviewed
    Ours: 5 of 12 lines copied
    Theirs: 5 of 9 lines copied
    Stale verdicts: 1

    What was compared
    -----------------
    OURS db
    THEIRS lib
    THEIRS x.c
    --review audit
    --min-passage 12
    --min-match 6
    --max-gap 60
    --boilerplate-files 8
    --max-copies 16

    Our files with copied lines
    ---------------------------
    d.c: 3 lines
    a.c: 2 lines

    Copied passages
    ---------------
    Signs: · boilerplate, = same, ~ renamed, ! unmatched

    21 symbols edited  a.c:2-5  p.c:1-2  Note: ask
      Ours
        2 ~ x = f(1, 2) + 3;
        3 !     ++g
        4   // why
        5 = y[4] -= x * 5;
      Theirs
        1 ~ w = f(1, 2) + 3;
        2 = y[4] -= x * 5;
      Match 1 of 2: x ↔ w
      Match 2 of 2: identical

    18 symbols identical  d.c:1-3  s.c:1-3
      Ours
        1 = put(3, 0)
        2 = put(3, 1)
        3 = put(3, 2)
      Theirs
        1 = put(3, 0)
        2 = put(3, 1)
        3 = put(3, 2)
      Match 1 of 1: identical

    Cleared passages
    ----------------
    12 symbols identical  b.c:1-2  q.c:1-2  Note: ours first

    Unreviewed passages
    -------------------
    12 symbols identical  c.c:1-2  r.c:1-2

    Stale verdicts
    --------------
    copied  z.c:2-3  x.c:1-2  Note: removed

    Files left out
    --------------
    a.o: binary

    """
}

test "copied boilerplate counts, and a line counts once" {
  all = samples.with_boilerplate(4, 4)
  report = printed(all, all_copied(all))
  expect report.starts_with("Passages: 16 copied, 0 cleared, 0 unreviewed\nOurs: 92 of 92 lines")
  expect report.contains("1 · put(7, 0)")
    and report.contains("ours/0.c: 32 lines\nours/1.c: 20 lines")
}

test "a file's signs are those of each passage that it's in" {
  all = compare([("a.c", mix)], [("b.c", mix.replace("value", "v")), ("c.c", mix)])
  report = printed(all, all_copied(all))
  expect report.count("2 ~     value ^= seed;") == 1 and report.count("2 =     value ^= seed;") == 2
}

test "lines aren't cut, and no control character is printed" {
  odd = "\x1b[2J\x07\t\r\u{85}\u{9b}\u{202e}\u{2028}\x7f"
  text = mix.replace("13;", "13; /* {odd} {"long ".repeat(20_000)}end */").replace("\n", "\r\n")
  all = compare([("{odd}\n.c", text)], [("b.c", mix)])
  var audit = all_copied(all)
  audit.record(:set_note(audit.sightings[0].subject, odd))
  report = printed(all, audit, [LeftOut { name: odd, reason: "already read as {odd}" }])
  expect report.count("long ") == 20_000
    and report.contains("end */\n")
    and not report.contains("\n.c")
  expect report.chars.all(char => char == '\n' or not char.is_unsafe_to_print())
}
